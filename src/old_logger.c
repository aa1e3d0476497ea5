// The C side of old_logger.stet.
// files: legacy
// cc: -Ilegacy legacy/oldlog.c legacy/logline.c
#include <dirent.h>
#include <errno.h>
#include <signal.h>
#include <stdio.h>
#include <stdlib.h>
#include <string.h>
#include "oldlog.h"
#include "stet.h"

#define MICROSECONDS_PER_SECOND 1000000

struct Logger {
  struct oldlog *log;
  ChangeList changes;  // What the call in progress has done. Stet frees it when that call ends.
};

static void note_started(void *context, enum oldlog_cause cause) {
  static const Cause causes[] = {
      [OLDLOG_FIRST_LINE] = Cause_first_line,
      [OLDLOG_SIZE] = Cause_size,
      [OLDLOG_DAY] = Cause_day,
      [OLDLOG_RESTART] = Cause_restart,
  };
  Logger *self = context;
  stet_push(&self->changes, (Change){.kind = Change_started, .started = causes[cause]});
}

static void note_wrote(void *context, const char *line, long long repeats) {
  Logger *self = context;
  Written written = {.line = stet_string(line), .repeats = {repeats != 0, repeats}};
  stet_push(&self->changes, (Change){.kind = Change_wrote, .wrote = written});
}

static void note_pruned(void *context) {
  Logger *self = context;
  stet_push(&self->changes, (Change){.kind = Change_pruned});
}

static const char *join_path(const char *folder, const char *name) {
  char *path = stet_allocate(strlen(folder) + strlen(name) + sizeof "/");
  sprintf(path, "%s/%s", folder, name);
  return path;
}

static StetOutcome fail_with_errno(void) { return stet_fail("%s", strerror(errno)); }

static void old_logger_free_Logger(Logger *self) {
  oldlog_free(self->log);
  free(self);
}

static StetOutcome old_logger_Logger_open(Text out, Text subfolder, Settings settings,
                                          StetOutcome ok(Logger *result)) {
  // A write past `ulimit -f` then fails like any other, and doesn't kill the library's process.
  signal(SIGXFSZ, SIG_IGN);

  Logger *self = calloc(1, sizeof *self);
  if (!self) return fail_with_errno();

  struct oldlog_trace trace = {self, note_started, note_wrote, note_pruned};
  self->log = oldlog_open(join_path(out.data, subfolder.data), settings.max_bytes, settings.backups, trace);
  if (self->log) return ok(self);

  StetOutcome failure = fail_with_errno();
  free(self);
  return failure;
}

static StetOutcome old_logger_Logger_write(Logger *self, Moment at, Text label, Text text,
                                           StetOutcome ok(ChangeList result)) {
  self->changes = (ChangeList){0};
  int status = oldlog_write(self->log, at / MICROSECONDS_PER_SECOND, label.data, text.data, text.size);
  return status == 0 ? ok(self->changes) : fail_with_errno();
}

static StetOutcome old_logger_Logger_close(Logger *self, Moment at, StetOutcome ok(ChangeList result)) {
  self->changes = (ChangeList){0};
  int status = oldlog_close(self->log, at / MICROSECONDS_PER_SECOND);
  StetOutcome outcome = status == 0 ? ok(self->changes) : fail_with_errno();
  old_logger_free_Logger(self);
  return outcome;
}

// Returns 0, or the number of the error.
static int read_file(const char *path, Bytes *contents) {
  FILE *file = fopen(path, "rb");
  if (!file) return errno;

  uint8_t chunk[BUFSIZ];
  for (size_t size; (size = fread(chunk, 1, sizeof chunk, file)) > 0;) stet_append(contents, chunk, size);
  int error = ferror(file) ? errno : 0;
  fclose(file);
  return error;
}

static int is_file_name(const struct dirent *entry) {
  return strcmp(entry->d_name, ".") != 0 && strcmp(entry->d_name, "..") != 0;
}

static StetOutcome old_logger_read_folder(Text out, Text subfolder, StetOutcome ok(StoredFileList result)) {
  const char *folder = join_path(out.data, subfolder.data);
  struct dirent **entries;
  int count = scandir(folder, &entries, is_file_name, NULL);
  if (count < 0) return fail_with_errno();

  StoredFileList files = {0};
  int error = 0;
  for (int i = 0; i < count; i++) {
    StoredFile file = {.name = stet_string(entries[i]->d_name)};
    free(entries[i]);
    if (error == 0) error = read_file(join_path(folder, file.name.data), &file.contents);
    stet_push(&files, file);
  }
  free(entries);
  return error == 0 ? ok(files) : stet_fail("%s", strerror(error));
}
