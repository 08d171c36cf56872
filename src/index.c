// The C side of index.stet.
// files: c
// cc: -pthread -Ic c/digest_index.c c/digest_set.c c/draft_file.c c/index_draft.c c/index_error.c
// cc: c/index_format.c c/index_locks.c c/index_writer.c c/replacement.c
#include "stet.h"

#include <errno.h>
#include <signal.h>
#include <stdatomic.h>
#include <stdio.h>
#include <stdlib.h>

#include "digest_index.h"
#include "index_draft.h"
#include "index_writer.h"

// A Digest has no zero byte or newline, so it's safe as a C string and as a line of the file.
static const char *const *c_strings(TextList digests) {
  const char **strings = stet_allocate(digests.size * sizeof *strings);
  for (size_t i = 0; i < digests.size; i++) strings[i] = digests.data[i].data;
  return strings;
}

// This is a macro since each operation's `ok` has its own type, and is only called if there's no error.
// `error` is read twice, so pass a variable.
#define OUTCOME_OF(error, success) ((error) ? stet_fail("%s", index_strerror(error)) : (success))

static StetOutcome index_Draft_begin(Text folder, Purpose purpose, StetOutcome ok(Draft *result)) {
  IndexDraft *draft;
  int error = purpose.kind == Purpose_first_index
                  ? index_draft_begin(folder.data, &draft)
                  : index_draft_begin_replacement(folder.data, purpose.replacement, &draft);
  return OUTCOME_OF(error, ok((Draft *)draft));
}

static void index_free_Draft(Draft *self) { index_draft_close((IndexDraft *)self); }

static Text index_Draft_name(Draft *self) { return stet_string(index_draft_name((IndexDraft *)self)); }

static StetOutcome index_Draft_write(Draft *self, TextList digests, StetOutcome ok(void)) {
  int error = index_draft_write((IndexDraft *)self, c_strings(digests), digests.size);
  return OUTCOME_OF(error, ok());
}

static StetOutcome index_Draft_publish(Draft *self, StetOutcome ok(void)) {
  int error = index_draft_publish((IndexDraft *)self);
  index_free_Draft(self);
  return OUTCOME_OF(error, ok());
}

static StetOutcome index_apply(Text folder, Change change, TextList digests, StetOutcome ok(void)) {
  const char *const *strings = c_strings(digests);
  int error = change == Change_add ? index_file_append(folder.data, strings, digests.size)
                                   : index_file_remove(folder.data, strings, digests.size);
  return OUTCOME_OF(error, ok());
}

static StetOutcome index_mark(Text folder, StetOutcome ok(int64_t result)) {
  uint64_t number;
  int error = index_file_mark(folder.data, &number);
  return OUTCOME_OF(error, ok(number));
}

static atomic_bool was_suspended;

static void note_suspension(int signal) {
  (void)signal;
  was_suspended = true;
}

// A terminal suspends this process along with the differ, and builds would wait for any lock that it
// held then. So it finishes its lookup instead, and is idle until the differ is resumed.
static void catch_suspension(void) {
  struct sigaction action = {.sa_handler = note_suspension, .sa_flags = SA_RESTART};
  sigaction(SIGTSTP, &action, NULL);
  sigaction(SIGTTIN, &action, NULL);
  sigaction(SIGTTOU, &action, NULL);
}

static Index *index_Index_open(Text folder) {
  catch_suspension();
  DigestIndex *index = digest_index_open(folder.data);
  if (!index) abort();
  return (Index *)index;
}

static void index_free_Index(Index *self) { digest_index_close((DigestIndex *)self); }

static void push_answer(void *answers, const char *digest, bool is_stored) {
  stet_push((AnswerList *)answers, (Answer){.digest = stet_string(digest), .is_stored = is_stored});
}

// The sandbox lets this process read the folder that had the index's name when the process started.
// If another has been renamed into its place, only a new process can read that. So this one ends,
// and the differ asks again as after any crash. A new process that's denied at once reports it.
static void restart_if_denied(const DigestIndex *index, int error) {
  static atomic_bool has_looked_up;
  bool is_new = !atomic_exchange(&has_looked_up, true) && !digest_index_has_opened_file(index);
  if (error == EACCES && !is_new) {
    fputs("The index's folder may have been replaced, so the index is restarting.\n", stderr);
    _Exit(1);
  }
}

static StetOutcome index_Index_look_up(Index *self, TextList digests, StetOutcome ok(AnswerListOrNone result)) {
  AnswerList answers = {0};
  int error = digest_index_look_up((DigestIndex *)self, c_strings(digests), digests.size, push_answer, &answers);
  restart_if_denied((DigestIndex *)self, error);
  if (atomic_exchange(&was_suspended, false)) return ok((AnswerListOrNone){.is_some = false});
  // The sandbox follows a symbolic link just once, as the whole program starts.
  if (error == EACCES) return stet_fail("permission denied (if a link to the folder has moved, start the differ again)");
  return OUTCOME_OF(error, ok((AnswerListOrNone){.is_some = true, .value = answers}));
}
