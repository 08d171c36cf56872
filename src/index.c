// The C side of index.stet.
// files: c
// cc: -Ic c/index_file.c
#include "stet.h"

#include "index_file.h"

// A Digest has no zero byte or newline, so it's safe as a C string and as a line of the file.
static const char *const *c_strings(TextList digests) {
  const char **strings = stet_allocate(digests.size * sizeof *strings);
  for (size_t i = 0; i < digests.size; i++) strings[i] = digests.data[i].data;
  return strings;
}

static StetOutcome index_add(Text folder, TextList digests, StetOutcome ok(void)) {
  int error = index_file_append(folder.data, c_strings(digests), digests.size);
  return error ? stet_fail("%s", index_strerror(error)) : ok();
}
