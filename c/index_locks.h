// How processes take turns with the index's file. Whoever reads the header or writes takes an flock
// on the folder, and then one on the file, since another folder may link to the same file.
#pragma once
#include "index_format.h"

// Readers share their locks, and a writer has them to itself.
typedef enum { INDEX_TO_READ, INDEX_TO_WRITE } IndexAccess;

// Opens the folder, and waits for its lock, which lasts until *folder is closed.
int index_lock_folder(const char *path, IndexAccess access, int *folder);

// The index's folder and its file, both open and locked.
typedef struct {
  int folder;
  FILE *stream;
} LockedIndex;

// Someone who reads the file in stages, as others append to it or replace it.
typedef struct {
  // Reads up to `end` while others go ahead. It takes over the stream, even if it fails.
  int (*read_ahead)(void *context, FILE *stream, IndexPosition end);
  // Says where it would go on from in this file, which may not be the one that it read.
  IndexPosition (*place_in)(void *context, FILE *stream);
  // Reads up to `end` while others wait. It can ask for another round with INDEX_TRY_AGAIN.
  int (*read_rest)(void *context, FILE *stream, IndexPosition end);
  void *context;
} IndexFollower;

// Has the follower read up to the file's end, and leaves the index locked unless there's an error.
// The body never changes, so all but the last of it is read without the locks.
int index_catch_up(const char *path, IndexAccess access, IndexFollower follower,
                   LockedIndex *index);

// Lets others go ahead, and leaves the folder and the file open.
int index_unlock(LockedIndex *index);

void index_close(LockedIndex *index);

bool index_is_same_file(FILE *one, FILE *other);
