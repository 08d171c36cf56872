#define _DEFAULT_SOURCE
#include "index_format.h"

#include <errno.h>
#include <inttypes.h>
#include <stdlib.h>
#include <string.h>
#include <sys/stat.h>
#include <unistd.h>

#include "fnv.h"

// The version is one digit, and the other three numbers 16. Each has a space or a newline after it.
enum { HEADER_SIZE = sizeof INDEX_MAGIC - 1 + 2 + 3 * 17 };

IndexPosition index_file_start(void) { return (IndexPosition){HEADER_SIZE, FNV_START, false}; }

static void format_header(IndexPosition end, char header[HEADER_SIZE + 1]) {
  int size = sprintf(header, INDEX_MAGIC "%c %016" PRIx64 " %016" PRIx64 " ",
                     end.has_removals ? '2' : '1', end.offset, end.checksum);
  sprintf(header + size, "%016" PRIx64 "\n", fnv_add(FNV_START, header, size));
}

// The header lies within one sector, which a disk writes whole.
static int write_header(int file, IndexPosition end) {
  char header[HEADER_SIZE + 1];
  format_header(end, header);
  ssize_t written = pwrite(file, header, HEADER_SIZE, 0);
  if (written < 0) return errno;
  if (written < HEADER_SIZE) return EIO;
  return fsync(file) == 0 ? 0 : errno;
}

int index_file_read_header(int file, IndexPosition *end) {
  char header[HEADER_SIZE + 1] = {0}, expected[HEADER_SIZE + 1], version;
  struct stat status;
  if (pread(file, header, HEADER_SIZE, 0) < 0 || fstat(file, &status) != 0) return errno;
  const char *format = INDEX_MAGIC "%c %16" SCNx64 " %16" SCNx64;
  if (sscanf(header, format, &version, &end->offset, &end->checksum) != 3) return INDEX_DAMAGED;

  end->has_removals = version == '2';
  format_header(*end, expected);
  if (memcmp(header, expected, HEADER_SIZE) != 0) return INDEX_DAMAGED;
  return HEADER_SIZE <= end->offset && end->offset <= (uint64_t)status.st_size ? 0 : INDEX_DAMAGED;
}

static void advance(IndexPosition *position, const char *bytes, size_t size) {
  position->offset += size;
  position->checksum = fnv_add(position->checksum, bytes, size);
}

// As index_file_read, but for every kind of line. *position is at the line's start during `visit`.
static int read_lines(FILE *stream, IndexPosition *position, IndexPosition end,
                      int (*visit)(void *context, const char *line), void *context) {
  // A seek reads a block, and most lookups have nothing to read.
  if (position->offset < end.offset && fseeko(stream, position->offset, SEEK_SET)) return errno;

  char *line = NULL;
  size_t capacity = 0;
  int error = 0;
  while (!error && position->offset < end.offset) {
    ssize_t size = getline(&line, &capacity, stream);
    if (size < 0) {
      error = feof(stream) ? INDEX_DAMAGED : errno;
      break;
    }

    IndexPosition next = *position;
    advance(&next, line, size);
    line[size - 1] = '\0';  // If this wasn't a newline, the checksum won't match.
    next.has_removals |= line[0] == REMOVAL_LINE[0];
    error = visit(context, line);
    if (!error) *position = next;
  }

  free(line);
  if (error) return error;
  bool is_intact = position->offset == end.offset && position->checksum == end.checksum;
  return is_intact ? 0 : INDEX_DAMAGED;
}

typedef struct {
  IndexVisitor *visit;
  void *context;
} DigestReader;

static int visit_digest(void *context, const char *line) {
  DigestReader *reader = context;
  if (line[0] == MARK_LINE[0]) return 0;
  bool is_removal = line[0] == REMOVAL_LINE[0];
  return reader->visit(reader->context, is_removal ? line + 1 : line, !is_removal);
}

int index_file_read(FILE *stream, IndexPosition *position, IndexPosition end, IndexVisitor *visit,
                    void *context) {
  return read_lines(stream, position, end, visit_digest, &(DigestReader){visit, context});
}

typedef struct {
  const IndexPosition *position;
  IndexMark *newest;
} MarkReader;

static int note_mark(void *context, const char *line) {
  MarkReader *reader = context;
  if (line[0] != MARK_LINE[0]) return 0;
  IndexMark *mark = reader->newest;
  mark->line = *reader->position;
  mark->is_used = sscanf(line, USED_MARK_LINE "%" SCNu64, &mark->number) == 1;
  if (!mark->is_used) sscanf(line, MARK_LINE "%" SCNu64, &mark->number);
  return 0;
}

int index_file_check(FILE *stream, IndexPosition *position, IndexPosition end, IndexMark *newest) {
  return read_lines(stream, position, end, note_mark, &(MarkReader){position, newest});
}

int index_file_write(FILE *stream, IndexPosition *end, const char *kind, const char *const *texts,
                     size_t count) {
  for (size_t i = 0; i < count; i++) {
    if (kind[0] && fputs(kind, stream) == EOF) return errno;
    if (fputs(texts[i], stream) == EOF || fputc('\n', stream) == EOF) return errno;
    advance(end, kind, strlen(kind));
    advance(end, texts[i], strlen(texts[i]));
    advance(end, "\n", 1);
    end->has_removals |= kind[0] == REMOVAL_LINE[0];
  }

  return 0;
}

const char *index_file_format_mark(uint64_t number, char digits[INDEX_MARK_SIZE]) {
  sprintf(digits, "%" PRIu64, number);
  return digits;
}

int index_file_commit(FILE *stream, IndexPosition end) {
  if (fflush(stream) != 0 || fsync(fileno(stream)) != 0) return errno;
  return write_header(fileno(stream), end);
}
