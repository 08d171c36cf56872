// Opens the index's file to change it, and appends to it.
#pragma once
#include "index_locks.h"

// The index's file, checked up to its end, and kept from everyone else until it's closed.
typedef struct {
  LockedIndex index;
  IndexPosition end;
  IndexMark newest;
  FILE *checked;  // While it's being opened, the file that `end` and `newest` describe, or NULL.
} IndexWriter;

int index_writer_open(const char *folder, IndexWriter *writer);

void index_writer_close(IndexWriter *writer);

// Adds the digests durably. It never creates the file, since a new one would lack whatever a lost
// one had. It checks the whole body first, since no rebuild could read what's added to a damaged
// one. Several processes may append at once, and a repeat is written again.
int index_file_append(const char *folder, const char *const *digests, size_t count);

// Takes the digests out, in the same way. It writes a line even for one that isn't stored.
int index_file_remove(const char *folder, const char *const *digests, size_t count);

// Appends the index's next mark in the same way, and gives its number. The first is 1.
int index_file_mark(const char *folder, uint64_t *number);
