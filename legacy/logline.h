/* The format of a log line: "2027-01-06 09:00:00 INFO  text\n", in UTC. */
#ifndef LOGLINE_H
#define LOGLINE_H

#include <stddef.h>
#include <time.h>

/*
 * Returns a line that the caller must free, or NULL with errno set.
 *
 * A control character in the text is written as # and three octal digits, as syslog does. So the
 * line has no zero byte inside it, and its only newline is the last byte.
 */
char *logline_format(time_t when, const char *label, const char *text, size_t text_size);

#endif
