// The C side of line_format.stet.
// files: legacy
// cc: -Ilegacy legacy/logline.c
#include <stdlib.h>
#include "logline.h"
#include "stet.h"

#define MICROSECONDS_PER_SECOND 1000000

static Text line_format_format(Moment at, Text label, Text text) {
  char *line = logline_format(at / MICROSECONDS_PER_SECOND, label.data, text.data, text.size);
  if (!line) abort();  // Any Moment fits a `struct tm`, so memory has run out.

  Text result = stet_string(line);
  free(line);
  return result;
}
