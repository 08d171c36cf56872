// Gives a replacement its index's permissions, or builds might be unable to add to it. The C code
// can't change a file's permissions from its sandbox, so that takes three steps:
//
// 1. c/replacement.c creates the draft with the index's mode.
// 2. `keep`, below, copies the index's mode, group and access list to it, and the owner if it may.
// 3. c/replacement.c refuses to publish it if the mode, or a group that matters, has changed since.
//    It looks at the last moment, with the index locked.
import cli
import file_details
import io
import ./commands { ReplaceOptions, index_error }
import ./index

// Copies the permissions to the draft before `fill_draft`, so that a refusal comes before the list
// is read, and again afterward, since they may have changed meanwhile.
pub fn keep<E>(options: ReplaceOptions, draft_name: Str, fill_draft: fn() fails E) {
  // If the index has just been lost or moved, `Draft.publish` will say so.
  files = Files.open(options.into.path(), draft_name) else return fill_draft()
  files.copy_permissions(options.into)
  fill_draft()
  files.copy_permissions(options.into)
}

type Files { index_file: io.File, draft_file: io.File }

// Returns none if either is missing.
fn Files.open(path: Path, draft_name: Str) -> Files? {
  {
    folder = io.Folder.open_to_edit(path)
    Files {
      index_file: io.open("{path}/{index.file_name}"),
      draft_file: folder.open_to_write(draft_name, create: false),
    }
  } catch io.Error { reason: :missing, .. } {
    none
  }
}

fn Files.copy_permissions(self, into: cli.File) {
  if not file_details.copy_permissions(@index_file, @draft_file) {
    fail index_error(into, "you can't give a new file the index's group, so nothing was replaced")
  }
}
