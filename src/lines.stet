// Reads a file a line at a time, as `io.Reader.each_line` does, but in a way that proofs can
// follow.

must only panic explicitly

import io
import system

const byte_order_mark = "\u{feff}"

// A file's lines, without their LFs or a byte-order mark. If it ends with an LF, the last is empty.
pub spec fn lines_in(contents: [u8]) -> List<List<u8>> {
  (contents.strip_prefix([0xEF, 0xBB, 0xBF]) else contents).parts('\n')
}

// Whether the input's next line is the one after the first `count` lines of the file.
pub spec fn is_after(input: io.Reader, count: Int, contents: [u8]) -> Bool {
  input.position() <= contents.size
    and 0 <= count < lines_in(contents).size
    and lines_in(contents)[count..] == contents[input.position()..].parts('\n')
}

// Opens the file at its first line.
pub fn open(path: Path) -> io.Reader {
  claim if succeeds {
    result.name == path.display() and result.end == system.no_limit and io.Reader.fill never failed
  }

  claim every contents: List<u8> {
    if succeeds and io.holds(path.display(), contents) { is_after(result, 0, contents) }
  }

  var input = io.reader(path)
  _ = input.fill(byte_order_mark.size)
  if input.buffered().starts_with(byte_order_mark) { input.skip(byte_order_mark.size) }
  input
}

// Buffers the next line with its LF, if it has one, and returns its size without that.
pub fn buffer_line(edit input: io.Reader) -> Size {
  claim input.name == old input.name and input.end == old input.end
  claim input.position() == (old input).position()
  claim if succeeds {
    result <= input.buffered().size and io.Reader.fill never failed
  }

  claim every contents: List<u8> {
    if succeeds
        and input.end == system.no_limit
        and io.holds(input.name, contents)
        and input.position() <= contents.size {
      rest = contents[input.position()..]
      result == rest.find_or_end('\n')
        and input.buffered()[..result] == rest[..result]
        and (result == input.buffered().size) == (result == rest.size)
    }
  }

  var size: Size = 0
  while input.fill(size + 1) > size {
    invariant size <= input.buffered().size
    invariant every i in 0..size { input.buffered()[i] != '\n' }

    size += input.buffered()[size..].find_or_end('\n')
    if size < input.buffered().size { break }
  }

  size
}
