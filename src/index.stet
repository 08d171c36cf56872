// The C index of stored digests. index.c answers the port, with the module in c/.
import glue
import grants
import ./digests { Digest }

pub port DigestIndex {
  // Adds all of the digests or none, and creates the index if the folder has none.
  add(folder: grants.Writable, digests: [Digest]) keeps within forever
    -> ok | failed(glue.LibraryError)
}
