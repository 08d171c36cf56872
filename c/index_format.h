// The index's file, which is named "digests" in the index's folder. It's text:
//
//   layer-index VERSION END BODY_CHECKSUM HEADER_CHECKSUM
//   sha256:...     This digest is stored.
//   -sha256:...    This one was removed.
//   #mark 3        The lines below came after this mark.
//   #used 3        The same, but the lines above are the list that replaced the index since it.
//
// The last line that names a digest decides. VERSION is 1, or 2 if the body has a removal. So a
// release that would skip that line, and call the layer shared, refuses the file.
//
// The header has a fixed size, and its numbers are in hex. The body runs from there to the offset
// END. An append syncs its lines before it moves END past them, so a crash leaves all of them or
// none, and whatever lies beyond END is ignored. Bytes before END never change.
//
// A lost or altered line would make a stored layer look missing, so a file that doesn't match its
// header is refused as a whole.
#pragma once
#include <stdbool.h>
#include <stddef.h>
#include <stdint.h>
#include <stdio.h>

#include "index_error.h"

#define INDEX_FILE_NAME "digests"
#define INDEX_DRAFT_NAME "digests.new"
#define INDEX_MAGIC "layer-index "

// What a line of the body starts with. A digest starts with a letter or a digit.
#define ADDITION_LINE ""
#define REMOVAL_LINE "-"
#define MARK_LINE "#mark "
#define USED_MARK_LINE "#used "

// A place in the file, with what a header would say of the body up to it.
typedef struct {
  uint64_t offset;
  uint64_t checksum;
  bool has_removals;
} IndexPosition;

IndexPosition index_file_start(void);

// Finds where the body ends. The caller holds the locks.
int index_file_read_header(int file, IndexPosition *end);

// Is told that a digest was added, or else removed. Returns 0 or an error.
typedef int IndexVisitor(void *context, const char *digest, bool is_stored);

// Passes each digest from *position up to `end` to `visit`, and moves *position past it. Stops if
// `visit` returns an error. The digests are known to be intact only once this has returned 0.
int index_file_read(FILE *stream, IndexPosition *position, IndexPosition end, IndexVisitor *visit,
                    void *context);

typedef struct {
  uint64_t number;  // 0 if there has been no mark.
  bool is_used;
  IndexPosition line;
} IndexMark;

// Reads in the same way, but only notes each mark in *newest.
int index_file_check(FILE *stream, IndexPosition *position, IndexPosition end, IndexMark *newest);

// Writes a line for each text, which starts with `kind`, and moves *end past it.
int index_file_write(FILE *stream, IndexPosition *end, const char *kind, const char *const *texts,
                     size_t count);

enum { INDEX_MARK_SIZE = 21 };

// Returns the text for a mark's line, which it puts in `digits`.
const char *index_file_format_mark(uint64_t number, char digits[INDEX_MARK_SIZE]);

// Makes the lines up to `end` part of the body, durably.
int index_file_commit(FILE *stream, IndexPosition end);
