#define _DEFAULT_SOURCE
#include "draft_file.h"

#include <errno.h>
#include <fcntl.h>
#include <string.h>
#include <unistd.h>

// A draft that was cut off is empty, or starts with its header or with the gap that's left for it.
// Any other file with its name is someone else's, and may be their list of digests.
int draft_file_remove_old(int folder, const char *name) {
  int file = openat(folder, name, O_RDONLY | O_NOFOLLOW | O_NONBLOCK | O_CLOEXEC);
  if (file < 0) return errno == ENOENT ? 0 : errno == ELOOP ? INDEX_NOT_A_DRAFT : errno;
  char start[sizeof INDEX_MAGIC] = {0};
  int error = pread(file, start, sizeof start - 1, 0) < 0 ? errno : 0;
  close(file);
  if (error) return error;

  if (start[0] != '\0' && strcmp(start, INDEX_MAGIC) != 0) return INDEX_NOT_A_DRAFT;
  return unlinkat(folder, name, 0) == 0 ? 0 : errno;
}

int draft_file_create(DraftFile *draft, mode_t mode) {
  int file = openat(draft->folder, draft->name, O_WRONLY | O_CREAT | O_EXCL | O_CLOEXEC, mode);
  if (file < 0) return errno;

  draft->end = index_file_start();
  if (lseek(file, draft->end.offset, SEEK_SET) >= 0) draft->stream = fdopen(file, "w");
  if (draft->stream) return 0;
  int error = errno;
  close(file);
  return error;
}

int draft_file_write(DraftFile *draft, const char *kind, const char *const *texts, size_t count) {
  return index_file_write(draft->stream, &draft->end, kind, texts, count);
}

int draft_file_put_in_place(DraftFile *draft, int folder) {
  int error = index_file_commit(draft->stream, draft->end);
  if (error) return error;
  if (renameat(draft->folder, draft->name, folder, INDEX_FILE_NAME) != 0) return errno;
  return fsync(folder) == 0 ? 0 : errno;
}

void draft_file_close(DraftFile *draft) {
  if (draft->stream) {
    fclose(draft->stream);
    unlinkat(draft->folder, draft->name, 0);  // It's gone already if it was put in place.
  }

  close(draft->folder);
}
