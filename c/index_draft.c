#define _DEFAULT_SOURCE
#include "index_draft.h"

#include <errno.h>
#include <fcntl.h>
#include <stdlib.h>
#include <sys/stat.h>

#include "draft_file.h"
#include "index_locks.h"
#include "replacement.h"

struct IndexDraft {
  enum { FIRST_INDEX, REPLACEMENT } kind;
  DraftFile file;
  Replacement replacement;  // Only for a REPLACEMENT.
};

// The folder stays locked for as long as the draft lasts.
static int begin_first_index(const char *path, DraftFile *file) {
  *file = (DraftFile){.name = INDEX_DRAFT_NAME};
  int error = index_lock_folder(path, INDEX_TO_WRITE, &file->folder);
  if (error) return error;

  struct stat status;
  if (fstatat(file->folder, INDEX_FILE_NAME, &status, AT_SYMLINK_NOFOLLOW) == 0) {
    error = INDEX_EXISTS;
  } else if (errno != ENOENT) {
    error = errno;
  }

  if (!error) error = draft_file_remove_old(file->folder, file->name);
  if (!error) error = draft_file_create(file, 0666);
  if (error) draft_file_close(file);
  return error;
}

int index_draft_begin(const char *path, IndexDraft **result) {
  IndexDraft *draft = malloc(sizeof *draft);
  if (!draft) return ENOMEM;

  draft->kind = FIRST_INDEX;
  int error = begin_first_index(path, &draft->file);
  if (error) free(draft);
  else *result = draft;
  return error;
}

int index_draft_begin_replacement(const char *path, uint64_t since, IndexDraft **result) {
  IndexDraft *draft = malloc(sizeof *draft);
  if (!draft) return ENOMEM;

  draft->kind = REPLACEMENT;
  int error = replacement_begin(path, since, &draft->replacement, &draft->file);
  if (error) free(draft);
  else *result = draft;
  return error;
}

const char *index_draft_name(const IndexDraft *draft) { return draft->file.name; }

int index_draft_write(IndexDraft *draft, const char *const *digests, size_t count) {
  return draft_file_write(&draft->file, ADDITION_LINE, digests, count);
}

int index_draft_publish(IndexDraft *draft) {
  if (draft->kind == REPLACEMENT) return replacement_publish(&draft->replacement, &draft->file);
  return draft_file_put_in_place(&draft->file, draft->file.folder);
}

void index_draft_close(IndexDraft *draft) {
  draft_file_close(&draft->file);
  if (draft->kind == REPLACEMENT) replacement_close(&draft->replacement);
  free(draft);
}
