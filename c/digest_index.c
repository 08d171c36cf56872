#define _DEFAULT_SOURCE
#include "digest_index.h"

#include <pthread.h>
#include <stdlib.h>
#include <string.h>

#include "digest_set.h"
#include "index_locks.h"

struct DigestIndex {
  char *folder;
  pthread_mutex_t lock;  // Held for a whole lookup, so that the others wait for a rebuild.
  DigestSet stored;      // What the lines before `loaded` leave stored.
  IndexPosition loaded;
  _Atomic bool has_opened_file;
};

DigestIndex *digest_index_open(const char *folder) {
  DigestIndex *index = malloc(sizeof *index);
  if (!index) return NULL;
  *index = (DigestIndex){.folder = strdup(folder), .loaded = index_file_start()};
  if (index->folder && pthread_mutex_init(&index->lock, NULL) == 0) return index;
  free(index->folder);
  free(index);
  return NULL;
}

void digest_index_close(DigestIndex *index) {
  digest_set_clear(&index->stored);
  pthread_mutex_destroy(&index->lock);
  free(index->folder);
  free(index);
}

static int remember(void *set, const char *digest, bool is_stored) {
  if (is_stored) return digest_set_add(set, digest);
  digest_set_remove(set, digest);
  return 0;
}

static void forget_all(DigestIndex *index) {
  digest_set_clear(&index->stored);
  index->loaded = index_file_start();
}

// After an error, nothing that was read can be trusted, so the index is left empty.
static int load(DigestIndex *index, FILE *stream, IndexPosition end) {
  int error = index_file_read(stream, &index->loaded, end, remember, &index->stored);
  if (error) forget_all(index);
  return error;
}

static int skip(void *context, const char *digest, bool is_stored) {
  (void)context, (void)digest, (void)is_stored;
  return 0;
}

// A file that has replaced the old one doesn't continue its checksum. Skimming the rest shows that
// much sooner than loading it would.
static int forget_if_replaced(DigestIndex *index, FILE *stream, IndexPosition end) {
  IndexPosition position = index->loaded;
  if (position.offset == index_file_start().offset) return 0;
  int error = index_file_read(stream, &position, end, skip, NULL);
  if (error != INDEX_DAMAGED) return error;
  forget_all(index);
  return 0;
}

// Reads whatever the index doesn't have yet: all of the file at first, and later what was appended.
static int load_ahead(void *context, FILE *stream, IndexPosition end) {
  DigestIndex *index = context;
  index->has_opened_file = true;
  int error = forget_if_replaced(index, stream, end);
  if (!error) error = load(index, stream, end);
  fclose(stream);
  return error;
}

// A copy of the file needn't be loaded again, so it's the checksum that shows a replacement.
static IndexPosition loaded_up_to(void *context, FILE *stream) {
  (void)stream;
  return ((DigestIndex *)context)->loaded;
}

// A file that was replaced meanwhile only looks damaged here. load_ahead will tell which it is.
static int load_rest(void *index, FILE *stream, IndexPosition end) {
  int error = load(index, stream, end);
  return error == INDEX_DAMAGED ? INDEX_TRY_AGAIN : error;
}

static int bring_up_to_date(DigestIndex *index) {
  LockedIndex locked;
  IndexFollower follower = {load_ahead, loaded_up_to, load_rest, index};
  int error = index_catch_up(index->folder, INDEX_TO_READ, follower, &locked);
  if (!error) index_close(&locked);
  return error;
}

bool digest_index_has_opened_file(const DigestIndex *index) { return index->has_opened_file; }

int digest_index_look_up(DigestIndex *index, const char *const *digests, size_t count,
                         DigestIndexReply *reply, void *context) {
  pthread_mutex_lock(&index->lock);
  int error = bring_up_to_date(index);
  for (size_t i = 0; !error && i < count; i++) {
    const char *entry = digest_set_find(&index->stored, digests[i]);
    reply(context, entry ? entry : digests[i], entry != NULL);
  }

  pthread_mutex_unlock(&index->lock);
  return error;
}
