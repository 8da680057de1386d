// Reads a trace in pieces that end at an LF, or else where the trace does.
import io
import system { FileTime }

const byte_order_mark = "\u{feff}"

// A longer line takes a second read if it runs past the end of a piece.
const usual_line_size = 256

// Writing to a file changes these, and renaming or removing it doesn't.
pub data Version { size: Int, modified: FileTime }

// With no file, this looks at standard input. Only a regular file has a version.
pub fn version_of(file: io.File?) -> Version? {
  stat = if file is some(opened) { opened.stat() } else { try stat_of_stdin() }
  if stat.kind is :file { Version { size: stat.size, modified: stat.modified } } else { none }
}

// Standard input may be a file that `io.open_stdin` won't give, because it's partly read or is open
// for writing too. A pipe still has to work on a system that hides this name.
fn stat_of_stdin() -> io.Stat? {
  io.stat("/dev/stdin") catch _ { none }
}

// Passes on the lines as soon as they arrive, until `add` returns false.
pub fn each_piece(take reader: io.Reader, add: fn([u8]) -> Bool) {
  var searched: Size = 0, is_first = true
  loop {
    has_ended = reader.fill(searched + 1) <= searched
    buffered = reader.buffered()
    end = if has_ended {
      buffered.size
    } else if buffered[searched..].find_last('\n') is some(at) {
      searched + at + 1
    } else {
      searched = buffered.size
      continue
    }

    piece = if is_first { without_mark(buffered[..end]) } else { buffered[..end] }
    if not add(piece) or has_ended { return }

    searched = buffered.size - end
    is_first = false
    reader.skip(end)
  }
}

// Reads the lines that start from `start` up to `end` in a file of `size` bytes, and returns where
// they are in `buffer`. So cores can share out a file without knowing where its lines are.
pub fn read_lines(
  file: io.File,
  size: Size,
  start: Size,
  end: Size,
  edit buffer: List<u8>,
) -> (Size, Size) {
  require start < size, start < end

  // A line belongs to the range if the newline before it is among these bytes.
  at = max(start - 1, 0)
  own = min(end, size) - 1 - at
  var filled = min(own + usual_line_size, size - at)
  read_into(file, at, 0, filled, edit buffer)
  from = if start == 0 {
    filled - without_mark(buffer[..filled]).size
  } else {
    1 + (buffer[..own].find('\n') else return (0, 0))
  }

  var searched = own
  loop {
    if buffer[searched..filled].find('\n') is some(last) { return (from, searched + last + 1) }
    if at + filled == size { return (from, filled) }

    (searched, filled) = (filled, min(2 * filled, size - at))
    read_into(file, at, searched, filled, edit buffer)
  }
}

// The buffer's first byte is the file's at `at`. A file that has shrunk is `:busy`, as for a
// Reader.
fn read_into(file: io.File, at: Size, from: Size, to: Size, edit buffer: List<u8>) {
  if buffer.size < to { buffer.grow_to(to, 0) }
  if file.read_at(at + from, edit buffer[from..to]) < to - from { fail file.error(:busy) }
}

fn without_mark(text: [u8]) -> [u8] { text.strip_prefix(byte_order_mark) else text }
