#define _DEFAULT_SOURCE
#include "replacement.h"

#include <dirent.h>
#include <errno.h>
#include <fcntl.h>
#include <inttypes.h>
#include <stdlib.h>
#include <string.h>
#include <sys/file.h>
#include <sys/random.h>
#include <sys/stat.h>
#include <unistd.h>

#include "index_writer.h"

// This and check_permissions are the first and last of the steps that src/permissions.stet lists.
static int create_with_same_mode(DraftFile *draft, FILE *replaced) {
  struct stat old;
  if (fstat(fileno(replaced), &old) != 0) return errno;

  mode_t mask = umask(0);  // It would take rights out of the mode.
  int error = draft_file_create(draft, old.st_mode & 0777);
  umask(mask);
  return error;
}

static int check_permissions(FILE *draft, FILE *replaced) {
  struct stat new, old;
  if (fstat(fileno(draft), &new) != 0 || fstat(fileno(replaced), &old) != 0) return errno;
  bool does_group_matter = (old.st_mode & S_IRWXG) >> 3 != (old.st_mode & S_IRWXO);
  if (does_group_matter && new.st_gid != old.st_gid) return INDEX_WRONG_PERMISSIONS;
  return (new.st_mode & 0777) == (old.st_mode & 0777) ? 0 : INDEX_WRONG_PERMISSIONS;
}

static bool is_replacement_name(const char *name) {
  if (strncmp(name, INDEX_DRAFT_NAME ".", sizeof INDEX_DRAFT_NAME) != 0) return false;
  const char *digits = name + sizeof INDEX_DRAFT_NAME;
  return strlen(digits) == 16 && strspn(digits, "0123456789abcdef") == 16;
}

static bool is_unlocked(int folder, const char *name) {
  int file = openat(folder, name, O_RDONLY | O_NOFOLLOW | O_NONBLOCK | O_CLOEXEC);
  if (file < 0) return false;
  bool got_lock = flock(file, LOCK_SH | LOCK_NB) == 0;
  close(file);
  return got_lock;
}

// Removes the drafts of replacements that were killed. One that can't be removed only takes up
// room, so that's no error. The caller holds the folder's lock, so no draft is yet to be locked.
static void remove_dead_replacements(int folder) {
  int listing = openat(folder, ".", O_RDONLY | O_DIRECTORY | O_CLOEXEC);
  if (listing < 0) return;
  DIR *entries = fdopendir(listing);
  if (!entries) {
    close(listing);
    return;
  }

  for (struct dirent *entry; (entry = readdir(entries));) {
    const char *name = entry->d_name;
    if (is_replacement_name(name) && is_unlocked(folder, name)) draft_file_remove_old(folder, name);
  }

  closedir(entries);
}

// Several replacements may run at once. So each has a name of its own, and keeps its file locked to
// show that it's alive.
static int create_file(DraftFile *draft, FILE *replaced) {
  uint64_t random;
  if (getentropy(&random, sizeof random) != 0) return errno;
  sprintf(draft->name, INDEX_DRAFT_NAME ".%016" PRIx64, random);

  remove_dead_replacements(draft->folder);
  int error = create_with_same_mode(draft, replaced);
  if (error) return error;
  return flock(fileno(draft->stream), LOCK_EX | LOCK_NB) == 0 ? 0 : errno;
}

static int check_mark(IndexMark newest, uint64_t since) {
  if (newest.number == 0 || newest.number != since) return INDEX_WRONG_MARK;
  return newest.is_used ? INDEX_USED_MARK : 0;
}

int replacement_begin(const char *path, uint64_t since, Replacement *replacement,
                      DraftFile *draft) {
  IndexWriter old;
  int error = index_writer_open(path, &old);
  if (error) return error;

  // These two take over the writer's folder and its file.
  *draft = (DraftFile){.folder = old.index.folder};
  *replacement = (Replacement){.path = strdup(path), .replaced = old.index.stream, .since = since};
  error = replacement->path ? check_mark(old.newest, since) : ENOMEM;
  if (!error) error = create_file(draft, replacement->replaced);
  if (!error) error = index_unlock(&old.index);
  if (error) {
    draft_file_close(draft);
    replacement_close(replacement);
  }

  return error;
}

static int copy_change(void *draft, const char *digest, bool is_stored) {
  return draft_file_write(draft, is_stored ? ADDITION_LINE : REMOVAL_LINE, &digest, 1);
}

// Writes the old file's newest mark as used, and then every change since it.
static int copy_since_mark(DraftFile *draft, IndexWriter *old) {
  char digits[INDEX_MARK_SIZE];
  const char *text = index_file_format_mark(old->newest.number, digits);
  int error = draft_file_write(draft, USED_MARK_LINE, &text, 1);
  if (error) return error;

  IndexPosition position = old->newest.line;
  return index_file_read(old->index.stream, &position, old->end, copy_change, draft);
}

// The changes go below the list, so they overrule it. The locks are held from before they're copied
// until the old file has lost its name, so none can come between.
int replacement_publish(Replacement *replacement, DraftFile *draft) {
  // The list may be long, so it's synced before anyone has to wait.
  if (fflush(draft->stream) != 0 || fsync(fileno(draft->stream)) != 0) return errno;
  IndexWriter old;
  int error = index_writer_open(replacement->path, &old);
  if (error) return error;

  error = check_mark(old.newest, replacement->since);
  if (!error && !index_is_same_file(old.index.stream, replacement->replaced)) error = INDEX_SWAPPED;
  if (!error) error = copy_since_mark(draft, &old);
  if (!error) error = check_permissions(draft->stream, old.index.stream);
  if (!error) error = draft_file_put_in_place(draft, old.index.folder);
  if (!error) remove_dead_replacements(old.index.folder);
  index_writer_close(&old);
  return error;
}

void replacement_close(Replacement *replacement) {
  fclose(replacement->replaced);
  free(replacement->path);
}
