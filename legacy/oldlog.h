/*
 * The old logger. It writes FOLDER/app.log, and keeps earlier files as app.log.1 (the newest),
 * app.log.2 and so on.
 *
 * - It starts a new file once the open one has reached max_size, when the day has changed, and
 *   for the first line after oldlog_open.
 * - It counts a message that equals the one before. The count is written, as "last message
 *   repeated N times", when a different message arrives or the logger is closed.
 * - It keeps `backups` closed files, however small they are.
 *
 * A function that fails returns -1 or NULL, with errno set.
 */
#ifndef OLDLOG_H
#define OLDLOG_H

#include <stddef.h>
#include <time.h>

enum oldlog_cause { OLDLOG_FIRST_LINE, OLDLOG_SIZE, OLDLOG_DAY, OLDLOG_RESTART };

/* Debugging hooks, which are called after each change to the folder. All must be set. */
struct oldlog_trace {
    void *context;
    void (*started)(void *context, enum oldlog_cause cause);
    void (*wrote)(void *context, const char *line, long long repeats); /* 0 for a message */
    void (*pruned)(void *context);
};

struct oldlog;

/* Makes the folder if it's missing. */
struct oldlog *oldlog_open(const char *folder, long long max_size, long long backups,
                           struct oldlog_trace trace);

int oldlog_write(struct oldlog *log, time_t now, const char *level, const char *text,
                 size_t text_size);

/* Writes any pending count and closes the file. */
int oldlog_close(struct oldlog *log, time_t now);

void oldlog_free(struct oldlog *log);

#endif
