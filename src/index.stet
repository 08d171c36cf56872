// The C index of stored digests. index.c answers the port, with the module in c/.
import glue
import grants
import ./digests { Digest }

pub data Answer { digest: Digest, is_stored: Bool }

pub foreign type Index

pub port DigestIndex {
  // Adds all of the digests or none, and creates the index if the folder has none.
  add(folder: grants.Writable, digests: [Digest]) keeps within forever
    -> ok | failed(glue.LibraryError)

  // Reads nothing. The first lookup builds the index from its file.
  Index.open(folder: grants.Readable) -> Index

  // Waits for the index to be complete, which can take minutes, or fails if it can't be.
  Index.look_up(self, digests: [Digest]) readonly within forever
    -> ok(List<Answer>) | failed(glue.LibraryError)
    guarded claim if result is :ok(answers) {
      answers.size == digests.size and every at, answer in answers { answer.digest == digests[at] }
    }
}
