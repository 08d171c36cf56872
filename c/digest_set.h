// A set of digests in memory. One that's all zeros is empty.
#pragma once
#include <stddef.h>

typedef struct {
  char *texts;  // The digests end to end, each followed by a zero byte.
  size_t texts_size, texts_capacity;
  struct DigestSlot *slots;  // A hash table with linear probing, at most three quarters full.
  size_t slot_count;         // 0 or a power of two.
  size_t digest_count;       // Including those that were removed.
} DigestSet;

// Returns 0 or ENOMEM.
int digest_set_add(DigestSet *set, const char *digest);

void digest_set_remove(DigestSet *set, const char *digest);

// Returns the set's own copy of the digest, which lasts until the set changes, or NULL.
const char *digest_set_find(const DigestSet *set, const char *digest);

// Empties the set and frees its memory.
void digest_set_clear(DigestSet *set);
