// What both kinds of draft have: a file in the index's format, under another name.
#pragma once
#include <sys/types.h>

#include "index_format.h"

typedef struct {
  int folder;
  char name[sizeof INDEX_DRAFT_NAME + 17];  // A replacement's ends with a dot and 16 digits.
  FILE *stream;                             // NULL until the file has been created.
  IndexPosition end;
} DraftFile;

// Removes what an earlier draft left under this name, if anything. Fails if it isn't a draft.
int draft_file_remove_old(int folder, const char *name);

// Creates the file, once the caller has set `folder` and `name`.
int draft_file_create(DraftFile *draft, mode_t mode);

int draft_file_write(DraftFile *draft, const char *kind, const char *const *texts, size_t count);

// Makes it the index of `folder`, durably. The caller holds that folder's lock.
int draft_file_put_in_place(DraftFile *draft, int folder);

// Closes the file and its folder, and removes the file unless it was put in place.
void draft_file_close(DraftFile *draft);
