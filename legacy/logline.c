#include "logline.h"

#include <stdio.h>
#include <stdlib.h>
#include <string.h>

#define HEADER_ROOM 64 /* Enough for the time, the padding, the newline and the zero byte. */
#define ESCAPE_SIZE 4

char *logline_format(time_t when, const char *label, const char *text, size_t text_size)
{
    struct tm utc;
    char *line, *end;
    size_t i;

    if (!gmtime_r(&when, &utc))
        return NULL;
    line = malloc(HEADER_ROOM + strlen(label) + ESCAPE_SIZE * text_size);
    if (!line)
        return NULL;

    end = line + sprintf(line, "%04d-%02d-%02d %02d:%02d:%02d %-5s ", utc.tm_year + 1900,
                         utc.tm_mon + 1, utc.tm_mday, utc.tm_hour, utc.tm_min, utc.tm_sec, label);
    for (i = 0; i < text_size; i++) {
        unsigned char byte = (unsigned char)text[i];

        if (byte < 0x20 || byte == 0x7f)
            end += sprintf(end, "#%03o", byte);
        else
            *end++ = (char)byte;
    }
    strcpy(end, "\n");
    return line;
}
