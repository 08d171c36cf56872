#include "digest_set.h"

#include <errno.h>
#include <stdbool.h>
#include <stdint.h>
#include <stdlib.h>
#include <string.h>

#include "fnv.h"

typedef struct DigestSlot {
  uint64_t hash;            // 0 if the slot is free.
  uint64_t start : 63;      // Where the digest is in `texts`.
  uint64_t is_removed : 1;  // It keeps its slot and its text, and has them again if it's added.
} DigestSlot;

static uint64_t hash_of(const char *digest) {
  uint64_t hash = fnv_add(FNV_START, digest, strlen(digest));
  // The low bits choose the slot, and FNV mixes those least. The top bit keeps the result from 0.
  return (hash ^ hash >> 32) | UINT64_C(1) << 63;
}

// Returns the slot that has the digest, or else the free one where it belongs.
static DigestSlot *slot_for(const DigestSet *set, const char *digest, uint64_t hash) {
  size_t mask = set->slot_count - 1;
  for (size_t at = hash & mask;; at = (at + 1) & mask) {
    DigestSlot *slot = &set->slots[at];
    if (slot->hash == 0) return slot;
    if (slot->hash == hash && strcmp(set->texts + slot->start, digest) == 0) return slot;
  }
}

static int reserve_slot(DigestSet *set) {
  if (set->digest_count < set->slot_count / 4 * 3) return 0;

  DigestSet grown = *set;
  grown.slot_count = set->slot_count ? set->slot_count * 2 : 16;
  grown.slots = calloc(grown.slot_count, sizeof *grown.slots);
  if (!grown.slots) return ENOMEM;
  for (size_t at = 0; at < set->slot_count; at++) {
    DigestSlot slot = set->slots[at];
    if (slot.hash != 0) *slot_for(&grown, set->texts + slot.start, slot.hash) = slot;
  }

  free(set->slots);
  *set = grown;
  return 0;
}

static int reserve_text(DigestSet *set, size_t size) {
  if (size <= set->texts_capacity - set->texts_size) return 0;

  size_t capacity = set->texts_capacity + set->texts_capacity / 2 + size;
  char *texts = realloc(set->texts, capacity);
  if (!texts) return ENOMEM;
  set->texts = texts;
  set->texts_capacity = capacity;
  return 0;
}

int digest_set_add(DigestSet *set, const char *digest) {
  size_t size = strlen(digest) + 1;
  if (reserve_slot(set) != 0 || reserve_text(set, size) != 0) return ENOMEM;

  uint64_t hash = hash_of(digest);
  DigestSlot *slot = slot_for(set, digest, hash);
  slot->is_removed = false;
  if (slot->hash != 0) return 0;

  *slot = (DigestSlot){.hash = hash, .start = set->texts_size};
  memcpy(set->texts + set->texts_size, digest, size);
  set->texts_size += size;
  set->digest_count++;
  return 0;
}

void digest_set_remove(DigestSet *set, const char *digest) {
  if (set->slot_count == 0) return;
  DigestSlot *slot = slot_for(set, digest, hash_of(digest));
  if (slot->hash != 0) slot->is_removed = true;
}

const char *digest_set_find(const DigestSet *set, const char *digest) {
  if (set->slot_count == 0) return NULL;
  DigestSlot *slot = slot_for(set, digest, hash_of(digest));
  return slot->hash != 0 && !slot->is_removed ? set->texts + slot->start : NULL;
}

void digest_set_clear(DigestSet *set) {
  free(set->texts);
  free(set->slots);
  *set = (DigestSet){0};
}
