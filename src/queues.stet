// Reads the lines of a queue that may grow meanwhile. An io.Reader wouldn't do for a file, since it
// stops at the size that the file had at the start.
import error
import io
import streams { LineReader }
import system { Stat, Stdin }
import unix { Terminal }

const byte_order_mark: [u8; 3] = [0xef, 0xbb, 0xbf]

// A file stays open, so that another that's renamed into its place isn't read.
type GrowingFile { file: io.File, position: Size = 0, largest_size: Int }

fn GrowingFile.next(edit self) -> List<u8>? {
  claim if succeeds { last io.File.next_at returned chunk and chunk == result }

  chunk = @file.next_at(edit @position)

  // This comes after the read, so that the place where a file was cut isn't taken for its end.
  size = @file.size()
  if size < max(@largest_size, @position) { fail @file.error(:busy) }
  @largest_size = size
  chunk
}

type Source =
  | file(GrowingFile)
  | redirected(size: Int)  // Opening this file uses up standard input, so that waits for a read.
  | stdin                  // This may be a file too, but one that can only be read in order.
  | stream(io.Reader)      // A pipe or a terminal, whose first end is final.

// Fails if what's printed would go into this queue, since it would be read back without end.
fn refuse_if_output(queue: Stat) {
  if queue.kind is not :file { return }
  if io.stat("/dev/stdout") is some(output) and output.is_same_file(queue) {
    fail error.other("the queue is also standard output, so it wasn't read")
  }

  if io.stat("/dev/stderr") is some(messages) and messages.is_same_file(queue) {
    fail error.other("the queue is also standard error, so it wasn't read")
  }
}

fn Source.open(path: Path?) -> Source {
  if path is some(name) {
    file = io.open(name)
    stat = file.stat()
    refuse_if_output(stat)
    if stat.kind is not :file { return :stream(file.into_reader()) }
    return :file(GrowingFile { file, largest_size: stat.size })
  }

  // `stat_file` would miss a file that's partly read, or open for writing too.
  if io.stat("/dev/stdin") is some(stat) { refuse_if_output(stat) }
  if Stdin.stat_file() is :ok(stat) { return :redirected(stat.size) }
  if Terminal.is_terminal(:input) { :stream(io.stdin()) } else { :stdin }
}

// Returns the next chunk, or none if there's nothing more just now.
fn Source.next(edit self) -> List<u8>? {
  claim if succeeds and result is none {
    GrowingFile.next returned none
      or io.read_stdin_chunk returned none
      or io.Reader.next returned none
  }

  if self is :redirected(size) {
    self = match io.open_stdin() {
      some(file) => :file(GrowingFile { file, largest_size: size })
      none => :stdin
    }
  }

  match edit self {
    :file(file) => file.next()
    :redirected(_) | :stdin => io.read_stdin_chunk()
    :stream(reader) => reader.next()
  }
}

pub type Queue {
  source: Source,
  unread: List<u8> = [],
  lines: LineReader = LineReader.new(system.no_limit),
  pub readonly line_number: Int = 0,
  is_line_finished: Bool = true,
  dropped_line: Int = 0,
}

// Takes standard input if there's no path. It reads nothing yet, and refuses a regular file that's
// also standard output or standard error.
pub fn Queue.open(path: Path?) -> Queue { Queue { source: Source.open(path) } }

// Returns the next line without its ending, or none if a fresh look finds nothing more. A last line
// needs no newline. If more of it comes afterward, that's returned next, with the same number.
pub fn Queue.read_line(edit self) -> List<u8>? {
  claim if succeeds and result is none { last Source.next returned none }

  loop {
    line = try @read_to_line_end()
    if @line_number != @dropped_line { return line }
  }
}

// Has `read_line` skip whatever is still to come of its latest line.
pub fn Queue.drop_rest_of_line(edit self) { @dropped_line = @line_number }

fn Queue.read_to_line_end(edit self) -> List<u8>? {
  claim if succeeds and result is none { last Source.next returned none }

  while not @lines.next_from_buffer(edit @unread, ended: false) {
    if @source.next() is some(chunk) {
      @unread.append(chunk)
    } else if @lines.next_from_buffer(edit @unread, ended: true) {
      break
    } else {
      return none
    }
  }

  line = @lines.line()
  text = copy if @line_number == 0 { line.strip_prefix(byte_order_mark) else line } else { line }
  if @is_line_finished { @line_number += 1 }
  @is_line_finished = @lines.line_with_ending().ends_with("\n")

  // A LineReader takes nothing more once it's been told of the end.
  if not @is_line_finished { @lines = LineReader.new(system.no_limit) }
  text
}
