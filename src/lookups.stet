// Asks the index about a stack. Anything short of a full answer is a failure, and never "missing".
import ./diffs { Diff }
import ./digests { Digest }
import ./index { Answer, Index }
import ./manifests { Stack }

pub data Unanswered { reason: Text }

Unanswered is Shown {
  fn text(self) -> Text { @reason }
}

pub fn compare(index: Index, stack: Stack) -> Diff {
  // A layer is called missing or shared only if the index has just said so, naming that digest.
  claim if succeeds {
    last Index.look_up returned :ok(answers)
      and every digest, _ in result.missing { says(answers, digest, is_stored: false) }
      and every digest in result.shared { says(answers, digest, is_stored: true) }
  }

  // No layer is left out.
  claim if succeeds {
    every digest, size in stack.sizes {
      result.shared.has(digest) or result.missing.get(digest) == size
    }
  }

  answers = ask(index, stack.sizes.keys())
  stored = answers.filter(answer => answer.is_stored).map(answer => answer.digest)
  Diff.of(stack, Set.of(stored))
}

spec fn says(answers: [Answer], digest: Digest, is_stored: Bool) -> Bool {
  any answer in answers { answer.digest == digest and answer.is_stored == is_stored }
}

pub fn wait_until_built(index: Index) { _ = ask(index, []) }

fn ask(index: Index, digests: [Digest]) -> List<Answer> {
  match index.look_up(digests) {
    :ok(answers) => answers
    :failed(e) => fail Unanswered { reason: e.message }
    :timed_out | :canceled | :malformed => fail Unanswered { reason: "the index gave no answer" }
  }
}
