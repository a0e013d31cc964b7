// Reads a file of short lines, any of which may have any amount of white space around it.

must only panic explicitly

import io
import system

const byte_order_mark = "\u{feff}"

// A file's lines, without their LFs or a byte-order mark. If it ends with an LF, the last is empty.
pub spec fn lines_in(contents: [u8]) -> List<List<u8>> {
  (contents.strip_prefix([0xEF, 0xBB, 0xBF]) else contents).parts('\n')
}

// Whether the input's next line is the one after the first `count` lines of the file.
pub spec fn is_after(input: io.Reader, count: Int, contents: [u8]) -> Bool {
  input.position() <= contents.size
    and 0 <= count < lines_in(contents).size
    and lines_in(contents)[count..] == contents[input.position()..].parts('\n')
}

// Returns a reader that's at the file's first line.
pub fn start(file: io.File) -> io.Reader {
  claim if succeeds {
    result.name == file.name and result.end == system.no_limit and io.Reader.fill never failed
  }

  claim every contents: List<u8> {
    if succeeds and io.holds(file.name, contents) { is_after(result, 0, contents) }
  }

  var input = file.reader()
  _ = input.fill(byte_order_mark.size)
  if input.buffered().starts_with(byte_order_mark) { input.skip(byte_order_mark.size) }
  input
}

// Reads a line into `text`, and stops before its LF. White space around the line is dropped as
// needed to keep it to `max_size` bytes. Returns false as soon as that can't be done.
pub fn read_short_line(edit input: io.Reader, edit text: List<u8>, max_size: Size) -> Bool {
  claim input.name == old input.name and input.end == old input.end
  claim text.size <= max_size
  claim if succeeds { io.Reader.fill never failed }
  claim every contents: List<u8> {
    if succeeds and is_reading(old input, contents) {
      rest = contents[(old input).position()..]
      line = rest[..rest.find_or_end('\n')]
      result == (line.trim().size <= max_size)
        and if result {
          text.trim() == line.trim()
            and input.position() == (old input).position() + line.size
            and input.buffered().is_empty() == (line.size == rest.size)
        }
    }
  }

  text.clear()
  spec first = input.position()
  while input.fill(1) > 0 {
    invariant input.name == old input.name and input.end == old input.end
    invariant io.Reader.fill never failed
    invariant text.size <= max_size and first <= input.position()
    invariant every contents: List<u8> {
      if is_reading(old input, contents) {
        input.position() <= contents.size
          and (every i in first..input.position() { contents[i] != '\n' })
          and is_shortened_line(text, contents[first..input.position()], max_size)
      }
    }

    byte = input.buffered()[0]
    if byte == '\n' { break }
    if text.size == max_size {
      if not byte.is_space() { return false }
    } else if not (text.is_empty() and byte.is_space()) {
      text.push(byte)
    }

    input.skip(1)
  }

  true
}

// Whether `text` is the first `max_size` bytes after the line's indent, and the rest is white
// space.
spec fn is_shortened_line(text: [u8], line: [u8], max_size: Int) -> Bool {
  indent = indent_of(line)
  text.size == min(max_size, line.size - indent)
    and text == line[indent..indent + text.size]
    and every i in indent + text.size..line.size { line[i].is_space() }
}

spec fn indent_of(line: [u8]) -> Int { line.find_where(byte => not byte.is_space()) else line.size }

spec fn is_reading(input: io.Reader, contents: [u8]) -> Bool {
  input.end == system.no_limit
    and io.holds(input.name, contents)
    and input.position() <= contents.size
}
