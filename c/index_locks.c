#define _DEFAULT_SOURCE
#include "index_locks.h"

#include <errno.h>
#include <fcntl.h>
#include <sys/file.h>
#include <sys/stat.h>
#include <unistd.h>

enum {
  SHORT_REST = 64 * 1024,  // About a thousand lines, which take under a millisecond to read.
  LAST_ROUND = 3,
};

static int wait_for_lock(int file, IndexAccess access) {
  while (flock(file, access == INDEX_TO_READ ? LOCK_SH : LOCK_EX) != 0) {
    if (errno != EINTR) return errno;
  }

  return 0;
}

int index_lock_folder(const char *path, IndexAccess access, int *folder) {
  *folder = open(path, O_RDONLY | O_DIRECTORY | O_CLOEXEC);
  if (*folder < 0) return errno;
  int error = wait_for_lock(*folder, access);
  if (error) close(*folder);
  return error;
}

// Opens the file, locks it until *stream is closed, and reads where its body ends.
static int lock_file(int folder, IndexAccess access, FILE **stream, IndexPosition *end) {
  bool is_reader = access == INDEX_TO_READ;
  int file = openat(folder, INDEX_FILE_NAME, (is_reader ? O_RDONLY : O_RDWR) | O_CLOEXEC);
  if (file < 0) return errno == ENOENT ? INDEX_ABSENT : errno;
  int error = wait_for_lock(file, access);
  if (!error) error = index_file_read_header(file, end);
  if (!error && !(*stream = fdopen(file, is_reader ? "r" : "r+"))) error = errno;
  if (error) close(file);
  return error;
}

static int lock(const char *path, IndexAccess access, LockedIndex *index, IndexPosition *end) {
  int error = index_lock_folder(path, access, &index->folder);
  if (error) return error;
  error = lock_file(index->folder, access, &index->stream, end);
  if (error) close(index->folder);
  return error;
}

int index_unlock(LockedIndex *index) {
  if (flock(fileno(index->stream), LOCK_UN) != 0) return errno;
  return flock(index->folder, LOCK_UN) == 0 ? 0 : errno;
}

void index_close(LockedIndex *index) {
  fclose(index->stream);
  close(index->folder);
}

bool index_is_same_file(FILE *one, FILE *other) {
  struct stat a, b;
  if (fstat(fileno(one), &a) != 0 || fstat(fileno(other), &b) != 0) return false;
  return a.st_dev == b.st_dev && a.st_ino == b.st_ino;
}

// Gives up the index, and hands its file to the follower.
static int read_unlocked(LockedIndex *index, IndexPosition end, IndexFollower follower) {
  int error = index_unlock(index);
  if (error) {
    index_close(index);
    return error;
  }

  close(index->folder);
  return follower.read_ahead(follower.context, index->stream, end);
}

// Whether what's left may be read while others wait. After a few rounds it may, however long it is,
// or writers could always stay ahead.
static bool may_finish(IndexPosition position, IndexPosition end, unsigned round) {
  return end.offset <= position.offset + SHORT_REST || round >= LAST_ROUND;
}

int index_catch_up(const char *path, IndexAccess access, IndexFollower follower,
                   LockedIndex *index) {
  IndexPosition end;
  int error = lock(path, INDEX_TO_READ, index, &end);
  if (error) return error;

  for (unsigned round = 0;; round++) {
    error = read_unlocked(index, end, follower);
    if (!error) error = lock(path, access, index, &end);
    if (error) return error;

    if (!may_finish(follower.place_in(follower.context, index->stream), end, round)) continue;
    error = follower.read_rest(follower.context, index->stream, end);
    if (error != INDEX_TRY_AGAIN) break;
  }

  if (error) index_close(index);
  return error;
}
