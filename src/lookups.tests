// These tests set the index's next answers. test/crashes.py crashes the real one.
import glue
import sim
import ./manifests
import ./samples { digest, manifest }

// Compares a stack with the real index, which has the first of its two layers.
fn compare_sample() -> Diff {
  samples.create_index(grants.writable("store"), [digest(1)])
  stack = manifests.parse(manifest("web", [(1, 10), (2, 20)]))
  compare(open(grants.readable("store")), stack.sizes)
}

fn answer_next(answers: [(Size, Bool)]) {
  Index.look_up.answer_next(:ok(answers.map(((number, is_stored)) => Answer {
    digest: digest(number),
    is_stored,
  })))
}

test "answers about the wrong digests are thrown away, and the index is asked again" {
  sim.allow_panics(1)
  match each(0..4) {
    0 => answer_next([(2, true), (1, false)])
    1 => answer_next([(3, true), (2, false)])
    2 => answer_next([])
    else => answer_next([(1, false), (2, false), (2, true)])
  }

  diff = compare_sample()
  expect diff.shared.keys() == [digest(1)] and diff.bytes_to_copy == 20
}

test "a lookup that's suspended is made again, however often" {
  for _ in 0..5 { Index.look_up.answer_next(:ok(none)) }
  expect compare_sample().bytes_to_copy == 20
}

test "the third attempt still counts" {
  sim.allow_panics(2)
  for _ in 0..2 { answer_next([]) }
  expect compare_sample().bytes_to_copy == 20
}

test "after three bad attempts the stack is unknown" {
  sim.allow_panics(3)
  for _ in 0..3 { answer_next([]) }
  expect compare_sample() fails Unanswered.kept_crashing
}

test "an error or a lost answer leaves the stack unknown" {
  Index.look_up.answer_next(
    each(:failed(glue.LibraryError { message: "no memory" }), :timed_out, :canceled, :malformed)
  )

  expect compare_sample() fails Unanswered
}
