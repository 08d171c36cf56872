// What a draft needs in order to replace an index that stays in use. index_draft.h has the rules.
#pragma once
#include "draft_file.h"

typedef struct {
  char *path;      // The index's folder.
  FILE *replaced;  // Kept open, so that no other file can be taken for it.
  uint64_t since;
} Replacement;

// Fills in *replacement and *draft, and keeps neither of the index's locks. Unless it fails, the
// caller has to close both.
int replacement_begin(const char *path, uint64_t since, Replacement *replacement, DraftFile *draft);

int replacement_publish(Replacement *replacement, DraftFile *draft);

void replacement_close(Replacement *replacement);
