#include "oldlog.h"

#include <errno.h>
#include <limits.h>
#include <stdio.h>
#include <stdlib.h>
#include <string.h>
#include <sys/stat.h>
#include <unistd.h>

#include "logline.h"

#define SECONDS_PER_DAY 86400
#define NAME_ROOM 32 /* Enough for "/app.log." and any number. */

struct oldlog {
    char folder[PATH_MAX - NAME_ROOM];
    long long max_size, backups;
    struct oldlog_trace trace;

    FILE *file; /* NULL until the first line */
    long long size, day;

    char *last_level, *last_text; /* NULL until the first message */
    size_t last_size;
    long long repeats;
};

static long long day_of(time_t when)
{
    return when / SECONDS_PER_DAY - (when % SECONDS_PER_DAY < 0);
}

/* Generation 0 is the open file. */
static char *path_of(const struct oldlog *log, long long generation, char path[PATH_MAX])
{
    if (generation == 0)
        snprintf(path, PATH_MAX, "%s/app.log", log->folder);
    else
        snprintf(path, PATH_MAX, "%s/app.log.%lld", log->folder, generation);
    return path;
}

static long long count_files(const struct oldlog *log)
{
    char path[PATH_MAX];
    long long count = 0;

    while (access(path_of(log, count, path), F_OK) == 0)
        count++;
    return errno == ENOENT ? count : -1;
}

static int close_file(struct oldlog *log)
{
    FILE *file = log->file;

    log->file = NULL;
    return file && fclose(file) != 0 ? -1 : 0;
}

static int rotate(struct oldlog *log, time_t now, enum oldlog_cause cause)
{
    char from[PATH_MAX], to[PATH_MAX];
    long long count, generation;

    if (close_file(log) < 0 || (count = count_files(log)) < 0)
        return -1;

    /* The oldest moves first, so that each rename's target is free. */
    for (generation = count; generation > 0; generation--)
        if (rename(path_of(log, generation - 1, from), path_of(log, generation, to)) < 0)
            return -1;

    log->file = fopen(path_of(log, 0, to), "wx");
    if (!log->file)
        return -1;
    log->size = 0;
    log->day = day_of(now);
    log->trace.started(log->trace.context, count == 0 ? OLDLOG_FIRST_LINE : cause);

    for (generation = count; generation > log->backups; generation--) {
        if (unlink(path_of(log, generation, to)) < 0)
            return -1;
        log->trace.pruned(log->trace.context);
    }
    return 0;
}

static int rotate_if_due(struct oldlog *log, time_t now)
{
    if (!log->file)
        return rotate(log, now, OLDLOG_RESTART);
    if (day_of(now) != log->day)
        return rotate(log, now, OLDLOG_DAY);
    if (log->size >= log->max_size)
        return rotate(log, now, OLDLOG_SIZE);
    return 0;
}

static int put_line(struct oldlog *log, time_t now, const char *level, const char *text,
                    size_t text_size, long long repeats)
{
    char *line = logline_format(now, level, text, text_size);
    int status = -1;

    if (line && rotate_if_due(log, now) == 0 && fputs(line, log->file) != EOF) {
        log->size += (long long)strlen(line);
        log->trace.wrote(log->trace.context, line, repeats);
        status = 0;
    }
    free(line);
    return status;
}

static int put_repeats(struct oldlog *log, time_t now)
{
    char text[64];
    long long repeats = log->repeats;

    if (repeats == 0)
        return 0;
    log->repeats = 0;
    sprintf(text, "last message repeated %lld time%s", repeats, repeats == 1 ? "" : "s");
    return put_line(log, now, log->last_level, text, strlen(text), repeats);
}

static int remember(struct oldlog *log, const char *level, const char *text, size_t text_size)
{
    char *level_copy = strdup(level), *text_copy = malloc(text_size + 1);

    if (!level_copy || !text_copy) {
        free(level_copy);
        free(text_copy);
        return -1;
    }
    free(log->last_level);
    free(log->last_text);
    log->last_level = level_copy;
    log->last_text = memcpy(text_copy, text, text_size);
    log->last_size = text_size;
    return 0;
}

struct oldlog *oldlog_open(const char *folder, long long max_size, long long backups,
                           struct oldlog_trace trace)
{
    struct oldlog *log;

    if (strlen(folder) >= sizeof log->folder) {
        errno = ENAMETOOLONG;
        return NULL;
    }
    if (mkdir(folder, 0777) < 0 && errno != EEXIST)
        return NULL;
    log = calloc(1, sizeof *log);
    if (!log)
        return NULL;
    strcpy(log->folder, folder);
    log->max_size = max_size;
    log->backups = backups;
    log->trace = trace;
    return log;
}

int oldlog_write(struct oldlog *log, time_t now, const char *level, const char *text,
                 size_t text_size)
{
    if (log->last_text && strcmp(level, log->last_level) == 0 && text_size == log->last_size &&
        memcmp(text, log->last_text, text_size) == 0) {
        log->repeats++;
        return 0;
    }
    if (put_repeats(log, now) < 0 || put_line(log, now, level, text, text_size, 0) < 0)
        return -1;
    return remember(log, level, text, text_size);
}

int oldlog_close(struct oldlog *log, time_t now)
{
    return put_repeats(log, now) < 0 ? -1 : close_file(log);
}

void oldlog_free(struct oldlog *log)
{
    close_file(log);
    free(log->last_level);
    free(log->last_text);
    free(log);
}
