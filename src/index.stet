// The C index of stored digests. index.c answers the port, with the module in c/.
import glue
import grants
import ./digests { Digest }

pub data Answer { digest: Digest, is_stored: Bool }

// A moment in an index's history. Its first mark is 1, and each later one is one more.
pub type Mark = Int where it >= 1

// What's done with a list of digests, and its word in a message.
pub table Change | past_tense: Str {
  add            | "added"
  remove         | "removed"
}

// The name of an index's file, in its folder.
pub const file_name = "digests"

pub foreign type Index

// What a draft is to become.
pub type Purpose = first_index | replacement(since: Mark)

// An index that's still being written. If it's dropped, it leaves nothing behind.
pub foreign type Draft

// Each operation that waits has a result type of its own, so each needs its own match.
pub port DigestIndex {
  // A first index fails if the folder has one, and changes and lookups wait for as long as its
  // draft lasts. A replacement fails unless its mark is the newest and isn't used up, and nothing
  // waits.
  Draft.begin(folder: grants.Writable, purpose: Purpose) within forever
    -> ok(Draft) | failed(glue.LibraryError)

  // The name of its file, in the index's folder.
  Draft.name(self) readonly -> Text

  // This takes no lock and makes no sync, so it isn't a wait.
  Draft.write(edit self, digests: [Digest]) fails glue.LibraryError

  // Makes the draft the folder's index, all at once. A replacement keeps every change since its
  // mark, and uses the mark up. It fails if the mark has been overtaken or used up meanwhile, or
  // if the draft lacks the index's mode, or a group whose rights differ from everyone else's.
  Draft.publish(take self) keeps within forever -> ok | failed(glue.LibraryError)

  // Adds or removes all of the digests, or none. Fails if the folder has no index.
  apply(folder: grants.Writable, change: Change, digests: [Digest]) keeps within forever
    -> ok | failed(glue.LibraryError)

  // Records the index's next mark. Fails if the folder has no index.
  mark(folder: grants.Writable) keeps within forever -> ok(Mark) | failed(glue.LibraryError)

  // Reads nothing. The first lookup builds the index from its file.
  Index.open(folder: grants.Readable) -> Index

  // Waits for the index to be complete, which can take minutes, or fails if it can't be. Gives none
  // if the differ has been suspended, as by Ctrl-Z, since answers could be old by the time it
  // resumes.
  Index.look_up(self, digests: [Digest]) readonly within forever
    -> ok(List<Answer>?) | failed(glue.LibraryError)
    guarded claim if result is :ok(some(answers)) {
      answers.size == digests.size and every at, answer in answers { answer.digest == digests[at] }
    }
}
