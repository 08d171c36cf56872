// The `diff` command, which reports on each stack in a queue, and can then sum the queue up.
import grants
import io
import system
import ./commands { DiffOptions, index_error }
import ./diffs { Diff }
import ./index { Index }
import ./lookups
import ./manifests { Stack }
import ./queues { Queue }
import ./summaries { Summary }

fn warn(line_number: Int, problem: Str) {
  Log.line("layerdiff: line {line_number}: {system.unquoted_line(problem)}")
}

type Outcome = compared(Stack) | unknown(Stack) | refused

// The report is written at once, since the next manifest may be hours away.
fn diff_stack(index: Index, line_number: Int, line: [u8]) -> Outcome {
  // The line is read once, and it's that stack that's compared.
  claim manifests.parse.calls.size == 1 and manifests.parse(line) called
  claim lookups.compare.calls.size <= 1
  claim before lookups.compare(_, sizes) {
    any manifests.parse returned parsed { identical(parsed.sizes, sizes) }
  }

  // It gets one refusal, one report of its comparison, or one report that it's unknown.
  claim if succeeds {
    (manifests.parse failed _ and warn(line_number) called and io.printed() == [])
      or any manifests.parse returned stack {
        (any lookups.compare returned diff { io.printed() == diffs.report(stack.name, diff).bytes })
          or (lookups.compare failed _ and io.printed() == diffs.unknown_report(stack).bytes)
      }
  }

  claim if succeeds { (result is :compared(_)) == (lookups.compare returned _) }
  claim if succeeds { (result is :refused) == (manifests.parse failed _) }
  claim if succeeds and result is :compared(stack) | :unknown(stack) {
    any manifests.parse returned parsed { identical(parsed, stack) }
  }

  claim if succeeds {
    warn.calls.size == if result is :compared(_) { 0 } else { 1 }
  }

  claim fails == (io.write_stdout failed _)

  stack = manifests.parse(line) catch e {
    warn(line_number, "the manifest was refused: {e}")
    return :refused
  }

  diff = lookups.compare(index, stack.sizes) catch e {
    warn(line_number, "the stack is unknown: {e}")
    io.write_stdout(diffs.unknown_report(stack))
    return :unknown(stack)
  }

  io.write_stdout(diffs.report(stack.name, diff))
  :compared(stack)
}

// Returns whether every stack was compared. If there's a summary, each manifest is added to it.
fn diff_lines(index: Index, take queue: Queue, edit summary: Summary?) -> Bool {
  // Each manifest is dealt with once, before the next line is read, and nothing else is printed.
  claim before diff_stack(_, _, line) {
    last Queue.read_line returned some(latest) and latest == line
  }

  claim before Queue.read_line { diff_stack.calls.size == manifests_read() }
  claim if succeeds { diff_stack.calls.size == manifests_read() }
  claim never uses Stdout except [diff_stack]

  // Nothing is passed over but the rest of a line that has had its refusal.
  claim before Queue.drop_rest_of_line { last diff_stack returned :refused }

  // Only a failure to read or write stops it before the end of the queue.
  claim if succeeds { last Queue.read_line returned none }
  claim fails == (Queue.read_line failed _ or diff_stack failed _)

  claim if succeeds {
    result == not (diff_stack returned :unknown(_) or diff_stack returned :refused)
  }

  // Nothing is gathered unless a summary was asked for.
  claim (summary is none) == (old summary is none)

  // The summary counts each report and each refusal, and is given only stacks that were reported.
  claim if succeeds and old summary is some(start) and summary is some(end) {
    has_counted(start, end)
  }

  claim before Summary.add_stack(_, stack) {
    last diff_stack returned outcome
      and outcome is :compared(reported) | :unknown(reported)
      and identical(reported, stack)
  }

  // The copy job is never short of a layer, or of room for one.
  claim if succeeds and summary is some(end) {
    every diff_stack returned outcome { has_room(end, outcome) }
  }

  var is_complete = true
  while queue.read_line() is some(line) {
    invariant if old summary is some(start) and summary is some(now) { has_counted(start, now) }

    if line.trim().is_empty() { continue }
    outcome = diff_stack(index, queue.line_number, line)
    if outcome is not :compared(_) { is_complete = false }
    if edit summary is some(so_far) {
      match outcome {
        :compared(stack) | :unknown(stack) => so_far.add_stack(stack)
        :refused => so_far.add_refusal()
      }
    }

    // If this was half a manifest, the other half mustn't get a refusal of its own.
    if outcome is :refused { queue.drop_rest_of_line() }
  }

  is_complete
}

// Whether the counts have gone up by the reports and the refusals so far.
spec fn has_counted(start: Summary, now: Summary) -> Bool {
  refusals = diff_stack.calls.count(call => call.result is some(:refused))
  now.refused == start.refused + refusals
    and now.stacks == start.stacks + diff_stack.calls.size - refusals
}

spec fn has_room(summary: Summary, outcome: Outcome) -> Bool {
  match outcome {
    :compared(stack) | :unknown(stack) => every digest, size in stack.sizes {
      summary.sizes.get(digest) is some(largest) and largest >= size
    }
    :refused => true
  }
}

// How many lines that aren't blank have been read so far.
spec fn manifests_read() -> Int {
  Queue.read_line.calls.count(
    call => call.result is some(some(line)) and not line.trim().is_empty()
  )
}

// The store may have changed since the reports, so the index is asked about every layer again. With
// no layers there's nothing to copy, whatever has become of the index.
fn compare_summary(index: Index, summary: Summary) -> Diff {
  claim before lookups.compare(_, sizes) { identical(sizes, summary.sizes) }
  claim fails == (lookups.compare failed _)
  claim if succeeds {
    (summary.sizes.is_empty() and result.missing.is_empty())
      or any lookups.compare returned diff { identical(diff, result) }
  }

  if summary.sizes.is_empty() { return Diff.of(summary.sizes, stored: Set()) }
  lookups.compare(index, summary.sizes)
}

// Returns whether the summary has a total.
fn print_summary(index: Index, summary: Summary) -> Bool {
  // It makes one comparison, and prints just what that found.
  claim compare_summary.calls.size == 1
  claim before compare_summary(_, compared) { identical(compared, summary) }
  claim if succeeds {
    (any compare_summary returned diff { io.printed() == summaries.report(summary, diff).bytes })
      or (compare_summary failed _ and io.printed() == summaries.unknown_report(summary).bytes)
  }

  claim if succeeds { result == (compare_summary returned _) }
  claim fails == (io.write_stdout failed _)

  diff = compare_summary(index, summary) catch e {
    Log.line("layerdiff: the summary is unknown: {system.unquoted_line("{e}")}")
    io.write_stdout(summaries.unknown_report(summary))
    return false
  }

  io.write_stdout(summaries.report(summary, diff))
  true
}

// Returns whether every stack was compared, and the summary too if there is one.
pub fn diff_queue(options: DiffOptions) -> Bool {
  // It starts on the queue unless that can't be opened, or the index itself reports an error.
  claim diff_lines called or Queue.open failed _ or Index.look_up returned :failed(_)

  // A summary is gathered only if it's asked for, starts empty, and is printed as the queue left
  // it.
  claim before diff_lines(_, _, summary) {
    match summary {
      some(start) =>
        options.summary and start.stacks == 0 and start.refused == 0 and start.sizes.is_empty()
      none => not options.summary
    }
  }

  claim before print_summary(_, printed) {
    any diff_lines(_, _, summary) returned _ {
      summary is some(whole) and identical(whole, printed)
    }
  }

  claim if succeeds and options.summary { print_summary returned _ }

  queue = Queue.open(options.queue?.path())
  index = lookups.open(grants.readable(options.index.path()))

  // A mistyped folder should stop the run, and not use up the queue.
  if lookups.build_error(index) is some(reason) { fail index_error(options.index, reason) }

  var summary: Summary? = if options.summary { Summary() } else { none }
  is_complete = diff_lines(index, queue, edit summary)
  if summary is some(whole) and not print_summary(index, whole) { return false }
  is_complete
}
