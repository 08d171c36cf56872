// Writes a whole new file, as a folder's first index or to replace the one that it has.
#pragma once
#include "index_format.h"

// A new file, which gets its name only once it has all of its digests. After an error from any
// call on it, all that's left to do is to close it.
typedef struct IndexDraft IndexDraft;

// Fails if the folder has an index's file, even a damaged one, or if the draft's name,
// "digests.new", is taken by anything but an earlier draft. Appends and lookups wait until it's
// closed.
int index_draft_begin(const char *folder, IndexDraft **draft);

// Begins a draft that's to replace the folder's index, which stays in use meanwhile. Fails unless
// that's sound, and `since` is its newest mark and isn't used up. The draft gets the index's mode,
// for which the process's umask is cleared for a moment. The caller has to give it the group.
int index_draft_begin_replacement(const char *folder, uint64_t since, IndexDraft **draft);

// The name of the draft's file, in the index's folder.
const char *index_draft_name(const IndexDraft *draft);

int index_draft_write(IndexDraft *draft, const char *const *digests, size_t count);

// Makes the draft the folder's index, durably. A replacement checks the index and the mark again,
// and takes over every change since the mark. It fails unless the draft has the index's mode, and
// its group too if that has other rights than everyone else.
int index_draft_publish(IndexDraft *draft);

// Frees the draft, and removes its file unless it was published.
void index_draft_close(IndexDraft *draft);
