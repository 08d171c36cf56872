// Asks the index about layers. Anything short of a full answer is a failure, and never "missing".
import grants
import reopen
import tasks
import ./diffs { Diff }
import ./digests { Digest }
import ./index { Answer, Index }
import ./manifests { LayerSizes }

// A stack that crashes the index every time mustn't hold up the queue forever.
const max_attempts = 3

pub type Unanswered = index_error(Text) | kept_crashing | no_answer

Unanswered is Shown {
  fn text(self) -> Text {
    match self {
      :index_error(message) => message
      :kept_crashing => "the index crashed or answered wrongly {max_attempts} times in a row"
      :no_answer => "the index gave no answer"
    }
  }
}

// After a crash, the next use of the handle opens the index again, and waits for its rebuild. A
// crash in `open` itself would end the differ, so the long work is left to the lookups.
pub fn open(folder: grants.Readable) -> Index { reopen.after_crash(() => Index.open(folder)) }

pub fn compare(index: Index, sizes: LayerSizes) -> Diff {
  // A layer is called missing or shared only if the index said so in this call, naming its digest.
  claim if succeeds {
    any Index.look_up returned :ok(some(answers)) {
      (every digest, _ in result.missing { says(answers, digest, is_stored: false) })
        and every digest in result.shared { says(answers, digest, is_stored: true) }
    }
  }

  // No layer is left out.
  claim if succeeds {
    every digest, size in sizes {
      result.shared.has(digest) or result.missing.get(digest) == size
    }
  }

  // Nor is any layer made up, or both shared and missing.
  claim if succeeds {
    (every digest in result.shared { sizes.has(digest) and not result.missing.has(digest) })
      and every digest, size in result.missing { sizes.get(digest) == size }
  }

  // It gives up only if the index replied with no answers, or three attempts were all cut short.
  claim if fails {
    (any Index.look_up returned outcome { outcome is not :ok(_) })
      or (ask_once.calls.size >= 3
        and ask_once never returned _
        and every ask_once failed stop { stop is tasks.StopReport(_) })
  }

  answers = ask(index, sizes.keys())
  stored = answers.filter(answer => answer.is_stored).map(answer => answer.digest)
  Diff.of(sizes, Set.of(stored))
}

spec fn says(answers: [Answer], digest: Digest, is_stored: Bool) -> Bool {
  any answer in answers { answer.digest == digest and answer.is_stored == is_stored }
}

// Waits for the index to be built, and returns its error if it says that it can't be. Crashes
// aren't an error, since the next stack may fare better.
pub fn build_error(index: Index) -> Text? {
  _ = ask(index, []) catch e {
    return if e is :index_error(message) { message } else { none }
  }

  none
}

fn ask(index: Index, digests: [Digest]) -> List<Answer> {
  for _ in 0..max_attempts {
    return ask_once(index, digests) catch tasks.StopReport(_) { continue }
  }

  fail Unanswered.kept_crashing
}

// A crash of the index is a panic here, and so is an answer about the wrong digest. The runtime
// logs either, and this fails with a StopReport.
fn ask_once(index: Index, digests: [Digest]) -> List<Answer> {
  tasks.isolated(() => {
    loop {
      match index.look_up(digests) {
        :ok(some(answers)) => return answers
        :ok(none) => continue  // The differ was suspended meanwhile, which isn't a failed attempt.
        :failed(e) => fail Unanswered.index_error(e.message)
        :timed_out | :canceled | :malformed => fail Unanswered.no_answer
      }
    }
  })
}
