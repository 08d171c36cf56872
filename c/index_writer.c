#define _DEFAULT_SOURCE
#include "index_writer.h"

#include <errno.h>
#include <unistd.h>

static int check_lines(void *context, FILE *stream, IndexPosition end) {
  IndexWriter *writer = context;
  return index_file_check(stream, &writer->end, end, &writer->newest);
}

static int check_ahead(void *context, FILE *stream, IndexPosition end) {
  IndexWriter *writer = context;
  writer->checked = stream;  // It stays open, so that no other file can be taken for it.
  return check_lines(writer, stream, end);
}

// The check starts again if another file has taken the index's name.
static IndexPosition resume_check(void *context, FILE *stream) {
  IndexWriter *writer = context;
  if (!index_is_same_file(stream, writer->checked)) {
    writer->end = index_file_start();
    writer->newest = (IndexMark){0};
  }

  fclose(writer->checked);
  writer->checked = NULL;
  return writer->end;
}

int index_writer_open(const char *path, IndexWriter *writer) {
  *writer = (IndexWriter){.end = index_file_start()};
  IndexFollower follower = {check_ahead, resume_check, check_lines, writer};
  int error = index_catch_up(path, INDEX_TO_WRITE, follower, &writer->index);
  if (writer->checked) fclose(writer->checked);
  return error;
}

void index_writer_close(IndexWriter *writer) { index_close(&writer->index); }

static int go_to_end(IndexWriter *writer) {
  // Every append syncs the file's name, since whatever put it there may not have.
  if (fsync(writer->index.folder) != 0) return errno;
  // Drop whatever an append that crashed has left.
  if (ftruncate(fileno(writer->index.stream), writer->end.offset) != 0) return errno;
  return fseeko(writer->index.stream, writer->end.offset, SEEK_SET) == 0 ? 0 : errno;
}

static int append_and_close(IndexWriter *writer, const char *kind, const char *const *texts,
                            size_t count) {
  int error = go_to_end(writer);
  if (!error) error = index_file_write(writer->index.stream, &writer->end, kind, texts, count);
  if (!error) error = index_file_commit(writer->index.stream, writer->end);
  index_writer_close(writer);
  return error;
}

static int append(const char *path, const char *kind, const char *const *digests, size_t count) {
  IndexWriter writer;
  int error = index_writer_open(path, &writer);
  return error ? error : append_and_close(&writer, kind, digests, count);
}

int index_file_append(const char *path, const char *const *digests, size_t count) {
  return append(path, ADDITION_LINE, digests, count);
}

int index_file_remove(const char *path, const char *const *digests, size_t count) {
  return append(path, REMOVAL_LINE, digests, count);
}

int index_file_mark(const char *path, uint64_t *number) {
  IndexWriter writer;
  int error = index_writer_open(path, &writer);
  if (error) return error;

  *number = writer.newest.number + 1;
  char digits[INDEX_MARK_SIZE];
  const char *text = index_file_format_mark(*number, digits);
  return append_and_close(&writer, MARK_LINE, &text, 1);
}
