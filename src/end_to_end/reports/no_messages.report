Rehearsed 0 messages and 1 restart.

The files don't differ, apart from their names.

old: 0 written in full + 0 counted as repeats = 0 messages; 0 kept, 0 lost

new: 0 written in full + 0 counted as repeats = 0 messages; 0 kept, 0 lost

Lost by both: none
Lost only by the old logger: none
Lost only by the new policy: none
