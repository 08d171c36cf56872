// Writes a new index from a list, for `create` or `replace`. No differ sees it until it has the
// whole list, since it would call the rest missing.
import error
import grants
import ./commands { Count, CreateOptions, ReplaceOptions }
import ./digest_lists { DigestList, digests_listed }
import ./digests { Digest }
import ./index { Draft, Mark, Purpose }
import ./permissions

// How many digests are held in memory.
pub const batch_size = 4096

// `folder` is the grant of `--into`.
pub fn write_first_index(folder: grants.Writable, options: CreateOptions) {
  claim before Draft.publish { has_whole_list(options.count) }

  // The list is opened first, so that its name can't lead to the new draft.
  var list = DigestList.open(options.file, if_refused: "nothing was added")
  var draft = begin(folder, :first_index)
  fill(edit draft, edit list, options.count)
  publish(draft)
}

pub fn write_replacement(folder: grants.Writable, options: ReplaceOptions, since: Mark) {
  claim before Draft.publish { has_whole_list(options.count) }

  var list = DigestList.open(options.file, if_refused: "nothing was replaced")
  var draft = begin(folder, :replacement(since))
  permissions.keep(options, draft.name(), () => fill(edit draft, edit list, options.count))
  publish(draft)
}

fn begin(folder: grants.Writable, purpose: Purpose) -> Draft {
  match Draft.begin(folder, purpose) {
    :ok(draft) => draft
    :failed(e) => fail e
    :timed_out | :canceled | :malformed => fail NoAnswer {}
  }
}

fn fill(edit draft: Draft, edit list: DigestList, count: Count?) {
  claim if succeeds { has_whole_list(count) }

  var batch = List<Digest>(), length = 0
  while list.next() is some(digest) {
    invariant length == digests_listed() and length == digests_written() + batch.size

    length += 1
    batch.push(digest)
    if batch.size == batch_size {
      draft.write(batch)
      batch.clear()
    }
  }

  check_length(length, count)
  draft.write(batch)
}

// A list can't show that it's whole, since a pipe whose writer has died looks finished.
fn check_length(length: Int, count: Count?) {
  match count {
    some(expected) => if length != expected {
      fail error.other(
        "the list's length is {length} but --count is {expected}, so no index was made"
      )
    }
    none => if length == 0 {
      fail error.other(
        "the list has no digests, so no index was made (an empty store takes --count 0)"
      )
    }
  }
}

fn publish(take draft: Draft) {
  match draft.publish() {
    :ok => {}
    :failed(e) => fail e
    :timed_out | :canceled | :malformed => fail NoAnswer {}
  }
}

// Whether a list has been read to its end, and the draft has taken as many digests as it has lines
// that aren't blank. That has to be as many as `--count` says, or at least one if there's no count.
spec fn has_whole_list(count: Count?) -> Bool {
  DigestList.next returned none
    and Draft.write never failed _
    and digests_written() == digests_listed()
    and if count is some(given) { digests_written() == given } else { digests_written() > 0 }
}

// How many digests have been given to a draft so far.
spec fn digests_written() -> Int { Draft.write.calls.sum(call => call.args.digests.size) }
