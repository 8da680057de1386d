// Reads a trace in pieces, each of which is whole lines.
import io

const byte_order_mark = "\u{feff}"

// Passes on the lines as soon as they arrive, until `add` returns false.
pub fn each_piece(take reader: io.Reader, add: fn([u8]) -> Bool) {
  var searched: Size = 0, is_first = true
  loop {
    has_ended = reader.fill(searched + 1) <= searched
    buffered = reader.buffered()
    end = if has_ended {
      buffered.size
    } else if buffered[searched..].find_last('\n') is some(at) {
      searched + at + 1
    } else {
      searched = buffered.size
      continue
    }

    piece = if is_first { without_mark(buffered[..end]) } else { buffered[..end] }
    if not add(piece) or has_ended { return }

    searched = buffered.size - end
    is_first = false
    reader.skip(end)
  }
}

fn without_mark(text: [u8]) -> [u8] { text.strip_prefix(byte_order_mark) else text }
