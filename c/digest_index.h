// Answers lookups from a copy of the index's file in memory. Several threads may share an index.
#pragma once
#include <stdbool.h>
#include <stddef.h>

typedef struct DigestIndex DigestIndex;

// Reads nothing yet, since the first lookup builds the index. Returns NULL if memory has run out.
DigestIndex *digest_index_open(const char *folder);

void digest_index_close(DigestIndex *index);

// Whether any lookup has got as far as opening the file, even one that then failed.
bool digest_index_has_opened_file(const DigestIndex *index);

// `digest` is valid only during the call.
typedef void DigestIndexReply(void *context, const char *digest, bool is_stored);

// Waits until the index has all that its file holds, including what's stored during the wait, and
// then calls `reply` for each digest, in order. If the index can't be completed, it gives no
// replies, and returns an error (index_error.h).
int digest_index_look_up(DigestIndex *index, const char *const *digests, size_t count,
                         DigestIndexReply *reply, void *context);
