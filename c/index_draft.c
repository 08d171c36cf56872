#define _DEFAULT_SOURCE
#include "index_draft.h"

#include <dirent.h>
#include <errno.h>
#include <fcntl.h>
#include <inttypes.h>
#include <stdlib.h>
#include <string.h>
#include <sys/file.h>
#include <sys/random.h>
#include <sys/stat.h>
#include <unistd.h>

#include "index_writer.h"

struct IndexDraft {
  int folder;  // Locked for as long as the draft lasts, unless it's a replacement.
  char name[sizeof INDEX_DRAFT_NAME + 17];
  FILE *stream;
  IndexPosition end;

  // Only a replacement has these.
  char *path;
  FILE *replaced;  // Kept open, so that no other file can be taken for it.
  uint64_t since;
};

// A draft that was cut off is empty, or starts with its header or with the gap that's left for it.
// Any other file with its name is someone else's, and may be their list of digests.
static int remove_old_draft(int folder, const char *name) {
  int file = openat(folder, name, O_RDONLY | O_NOFOLLOW | O_NONBLOCK | O_CLOEXEC);
  if (file < 0) return errno == ENOENT ? 0 : errno == ELOOP ? INDEX_NOT_A_DRAFT : errno;
  char start[sizeof INDEX_MAGIC] = {0};
  int error = pread(file, start, sizeof start - 1, 0) < 0 ? errno : 0;
  close(file);
  if (error) return error;

  if (start[0] != '\0' && strcmp(start, INDEX_MAGIC) != 0) return INDEX_NOT_A_DRAFT;
  return unlinkat(folder, name, 0) == 0 ? 0 : errno;
}

static int create_draft_file(IndexDraft *draft, mode_t mode) {
  int file = openat(draft->folder, draft->name, O_WRONLY | O_CREAT | O_EXCL | O_CLOEXEC, mode);
  if (file < 0) return errno;
  if (lseek(file, draft->end.offset, SEEK_SET) >= 0 && (draft->stream = fdopen(file, "w"))) return 0;
  int error = errno;
  close(file);
  return error;
}

static int open_first_draft(IndexDraft *draft) {
  struct stat status;
  if (fstatat(draft->folder, INDEX_FILE_NAME, &status, AT_SYMLINK_NOFOLLOW) == 0) return INDEX_EXISTS;
  int error = errno == ENOENT ? remove_old_draft(draft->folder, INDEX_DRAFT_NAME) : errno;
  return error ? error : create_draft_file(draft, 0666);
}

int index_draft_begin(const char *path, IndexDraft **draft) {
  IndexDraft begun = {.name = INDEX_DRAFT_NAME, .end = index_file_start()};
  if (!(*draft = malloc(sizeof **draft))) return ENOMEM;
  int error = index_lock_folder(path, INDEX_TO_WRITE, &begun.folder);
  if (!error && (error = open_first_draft(&begun))) close(begun.folder);
  if (error) free(*draft);
  else **draft = begun;
  return error;
}

static int check_mark(IndexMark newest, uint64_t since) {
  if (newest.number == 0 || newest.number != since) return INDEX_WRONG_MARK;
  return newest.is_used ? INDEX_USED_MARK : 0;
}

static bool is_replacement_name(const char *name) {
  if (strncmp(name, INDEX_DRAFT_NAME ".", sizeof INDEX_DRAFT_NAME) != 0) return false;
  const char *digits = name + sizeof INDEX_DRAFT_NAME;
  return strlen(digits) == 16 && strspn(digits, "0123456789abcdef") == 16;
}

static bool is_unlocked(int folder, const char *name) {
  int file = openat(folder, name, O_RDONLY | O_NOFOLLOW | O_NONBLOCK | O_CLOEXEC);
  if (file < 0) return false;
  bool got_lock = flock(file, LOCK_SH | LOCK_NB) == 0;
  close(file);
  return got_lock;
}

// Removes the drafts of replacements that were killed. One that can't be removed only takes up
// room, so that's no error. The caller holds the folder's lock, so no draft is yet to be locked.
static void remove_dead_replacements(int folder) {
  int listing = openat(folder, ".", O_RDONLY | O_DIRECTORY | O_CLOEXEC);
  if (listing < 0) return;
  DIR *entries = fdopendir(listing);
  if (!entries) {
    close(listing);
    return;
  }

  for (struct dirent *entry; (entry = readdir(entries));) {
    const char *name = entry->d_name;
    if (is_replacement_name(name) && is_unlocked(folder, name)) remove_old_draft(folder, name);
  }

  closedir(entries);
}

// Several replacements may run at once. So each has a name of its own, and keeps its file locked to
// show that it's alive.
static int open_replacement(IndexDraft *draft) {
  uint64_t random;
  struct stat old;
  if (getentropy(&random, sizeof random) != 0) return errno;
  if (fstat(fileno(draft->replaced), &old) != 0) return errno;
  sprintf(draft->name, INDEX_DRAFT_NAME ".%016" PRIx64, random);

  remove_dead_replacements(draft->folder);
  // It gets the old file's permissions, whatever the umask, or builds might be unable to add to it.
  mode_t mask = umask(0);
  int error = create_draft_file(draft, old.st_mode & 0777);
  umask(mask);
  if (error) return error;
  return flock(fileno(draft->stream), LOCK_EX | LOCK_NB) == 0 ? 0 : errno;
}

int index_draft_begin_replacement(const char *path, uint64_t since, IndexDraft **result) {
  IndexWriter old;
  int error = index_writer_open(path, &old);
  if (error) return error;
  IndexDraft *draft = calloc(1, sizeof *draft);
  if (!draft) {
    index_writer_close(&old);
    return ENOMEM;
  }

  // The draft takes over the folder and the old file, and lets go of their locks.
  *draft = (IndexDraft){.folder = old.index.folder, .end = index_file_start(), .path = strdup(path),
                        .replaced = old.index.stream, .since = since};
  error = draft->path ? check_mark(old.newest, since) : ENOMEM;
  if (!error) error = open_replacement(draft);
  if (!error) error = index_unlock(&old.index);
  if (error) index_draft_close(draft);
  else *result = draft;
  return error;
}

const char *index_draft_name(const IndexDraft *draft) { return draft->name; }

int index_draft_write(IndexDraft *draft, const char *const *digests, size_t count) {
  return index_file_write(draft->stream, &draft->end, ADDITION_LINE, digests, count);
}

// The caller holds the folder's lock.
static int put_in_place(IndexDraft *draft, int folder) {
  int error = index_file_commit(draft->stream, draft->end);
  if (error) return error;
  if (renameat(draft->folder, draft->name, folder, INDEX_FILE_NAME) != 0) return errno;
  return fsync(folder) == 0 ? 0 : errno;
}

static int write_used_mark(IndexDraft *draft) {
  char digits[INDEX_MARK_SIZE];
  const char *text = index_file_format_mark(draft->since, digits);
  return index_file_write(draft->stream, &draft->end, USED_MARK_LINE, &text, 1);
}

static int copy_change(void *context, const char *digest, bool is_stored) {
  IndexDraft *draft = context;
  return index_file_write(draft->stream, &draft->end, is_stored ? ADDITION_LINE : REMOVAL_LINE, &digest, 1);
}

static int check_permissions(FILE *draft, FILE *replaced) {
  struct stat new, old;
  if (fstat(fileno(draft), &new) != 0 || fstat(fileno(replaced), &old) != 0) return errno;
  bool does_group_matter = (old.st_mode & S_IRWXG) >> 3 != (old.st_mode & S_IRWXO);
  if (does_group_matter && new.st_gid != old.st_gid) return INDEX_WRONG_PERMISSIONS;
  return (new.st_mode & 0777) == (old.st_mode & 0777) ? 0 : INDEX_WRONG_PERMISSIONS;
}

// The changes go below the list, so they overrule it. The locks are held from before they're copied
// until the old file has lost its name, so none can come between.
static int publish_replacement(IndexDraft *draft) {
  // The list may be long, so it's synced before anyone has to wait.
  if (fflush(draft->stream) != 0 || fsync(fileno(draft->stream)) != 0) return errno;
  IndexWriter old;
  int error = index_writer_open(draft->path, &old);
  if (error) return error;

  error = check_mark(old.newest, draft->since);
  if (!error && !index_is_same_file(old.index.stream, draft->replaced)) error = INDEX_SWAPPED;
  if (!error) error = write_used_mark(draft);
  if (!error) error = index_file_read(old.index.stream, &old.newest.line, old.end, copy_change, draft);
  if (!error) error = check_permissions(draft->stream, old.index.stream);
  if (!error) error = put_in_place(draft, old.index.folder);
  if (!error) remove_dead_replacements(old.index.folder);
  index_writer_close(&old);
  return error;
}

int index_draft_publish(IndexDraft *draft) {
  return draft->replaced ? publish_replacement(draft) : put_in_place(draft, draft->folder);
}

void index_draft_close(IndexDraft *draft) {
  if (draft->stream) {
    fclose(draft->stream);
    unlinkat(draft->folder, draft->name, 0);  // It's gone already if it was published.
  }

  close(draft->folder);
  if (draft->replaced) fclose(draft->replaced);
  free(draft->path);
  free(draft);
}
