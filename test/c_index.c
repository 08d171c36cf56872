// Lets c_index.py watch the calls that the index makes to the C library and to its set, and make any
// of them fail. The linker's --wrap sends them here.
#define _DEFAULT_SOURCE
#include <errno.h>
#include <stdio.h>
#include <sys/types.h>

// Is told the call's name, and its descriptor or -1. Returns an errno value, or 0 to let it run.
int (*before_call)(const char *name, int file);

#define WRAP(Result, name, parameters, arguments, file, failure) \
  Result __real_##name parameters;                               \
  Result __wrap_##name parameters {                              \
    int error = before_call ? before_call(#name, file) : 0;      \
    if (!error) return __real_##name arguments;                  \
    errno = error;                                               \
    return failure;                                              \
  }

// disk.py has a model of what a sync keeps, so the tests needn't wait for the real disk.
static int skip_sync(int file) { return (void)file, 0; }
#define __real_fsync skip_sync

WRAP(void *, calloc, (size_t count, size_t size), (count, size), -1, NULL)
WRAP(void *, realloc, (void *old, size_t size), (old, size), -1, NULL)
WRAP(int, digest_set_add, (void *set, const char *digest), (set, digest), -1, ENOMEM)
WRAP(int, flock, (int file, int kind), (file, kind), file, -1)
WRAP(int, fsync, (int file), (file), file, -1)
WRAP(int, ftruncate, (int file, off_t size), (file, size), file, -1)
WRAP(ssize_t, pread, (int file, void *to, size_t size, off_t at), (file, to, size, at), file, -1)
WRAP(ssize_t, pwrite, (int file, const void *from, size_t size, off_t at), (file, from, size, at), file, -1)
WRAP(int, renameat, (int a, const char *from, int b, const char *to), (a, from, b, to), -1, -1)
WRAP(int, fflush, (FILE *stream), (stream), -1, EOF)
WRAP(int, fputs, (const char *text, FILE *stream), (text, stream), -1, EOF)
WRAP(ssize_t, getline, (char **line, size_t *size, FILE *stream), (line, size, stream), -1, -1)
