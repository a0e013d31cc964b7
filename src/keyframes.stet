// The editor's original keyframes: how they're read from a text file with one label on each line,
// and how they become a track of stored times, each measured from its section's start.

must only panic explicitly

import io
import system
import ./lines { lines_in }
import ./packed { Run, Track }
import ./sections
import ./stored_time { StoredTime }
import ./timecode { Frame, Label, Problem, Rate }

// `line` is the keyframe's line in the file, counting from 1.
pub data Keyframe { line: Int, label: Label }

pub data BadLine { line: Int, problem: Problem }

// Whether a line is blank, or is one label with only white space around it.
spec fn is_good_line(rate: Rate, text: [u8]) -> Bool {
  text.trim().is_empty() or timecode.is_label(rate, text.trim())
}

// Whether there's one keyframe for each line that isn't blank, in order, with its number and label.
spec fn come_from(keyframes: [Keyframe], rate: Rate, texts: [List<u8>]) -> Bool {
  text = texts.last() else return keyframes.is_empty()
  earlier = texts[..texts.size - 1]
  if text.trim().is_empty() { return come_from(keyframes, rate, earlier) }
  keyframes.last() is some(keyframe)
    and is_on_line(keyframe, rate, texts.size, text)
    and come_from(keyframes[..keyframes.size - 1], rate, earlier)
}

spec fn is_on_line(keyframe: Keyframe, rate: Rate, line: Int, text: [u8]) -> Bool {
  keyframe.line == line
    and keyframe.label.rate == rate
    and keyframe.label.bytes()[..] == text.trim()
}

// Returns none for a blank line.
fn parse_line(rate: Rate, line: Int, text: [u8]) -> Keyframe? {
  claim succeeds == is_good_line(rate, text)
  claim if fails BadLine(bad) { bad.line == line }

  // Only a blank line is passed over, and a keyframe is all that its line says.
  claim if succeeds { (result is none) == text.trim().is_empty() }
  claim if succeeds and result is some(keyframe) { is_on_line(keyframe, rate, line, text) }

  trimmed = text.trim()
  if trimmed.is_empty() { return none }
  label = Label.parse(rate, trimmed) catch problem { fail BadLine { line, problem } }
  Keyframe { line, label }
}

pub fn read_file(path: Path, rate: Rate) -> List<Keyframe> {
  claim never uses files except [io.open, io.File.stat, io.File.reader, io.Reader.fill]

  // However long a line is, no more than a label and its LF has to be in the buffer, or is kept.
  claim before io.Reader.fill(_, wanted) { wanted <= 12 }
  claim before lines.read_short_line(_, _, max_size) { max_size <= 12 }

  claim if succeeds {
    every keyframe in result { keyframe.label.rate == rate }
  }

  // A read that fails is never taken for the end of the file.
  claim if succeeds { io.Reader.fill never failed }

  // A file is accepted only if every line is good, and then no keyframe is lost, added or changed.
  claim every contents: List<u8> {
    if succeeds and io.holds(path.display(), contents) {
      come_from(result, rate, lines_in(contents))
        and every text in lines_in(contents) { is_good_line(rate, text) }
    }
  }

  // Unless it can't be read, a file is refused only at its first bad line.
  claim every contents: List<u8> {
    if fails BadLine(bad) and io.holds(path.display(), contents) {
      lines_in(contents).find_where(text => not is_good_line(rate, text)) == bad.line - 1
    }
  }

  // It's only said to be unreadable if the system says so, or it changed meanwhile.
  claim if fails io.Error(_) {
    io.open(path) failed _
      or io.File.stat failed _
      or io.Reader.fill failed _
      or any io.File.stat returned first {
        any io.File.stat returned second { first != second }
      }
  }

  file = io.open(path)
  at_start = file.stat()
  var input = lines.start(file), found = List<Keyframe>(), line = 0, text = List<u8>()
  loop {
    invariant input.name == path.display() and input.end == system.no_limit
    invariant io.Reader.fill never failed
    invariant every contents: List<u8> {
      if io.holds(path.display(), contents) {
        lines.is_after(input, line, contents)
          and come_from(found, rate, lines_in(contents)[..line])
          and every i in 0..line { is_good_line(rate, lines_in(contents)[i]) }
      }
    }

    line += 1
    if not lines.read_short_line(edit input, edit text, timecode.label_size) {
      fail BadLine { line, problem: :malformed }
    }

    if parse_line(rate, line, text) is some(keyframe) { found.push(keyframe) }
    if input.buffered().is_empty() { break }
    input.skip(1)
  }

  // A file that's saved in place meanwhile may have been read as part old and part new.
  if at_start.kind == :file and file.stat() != at_start { fail file.error(:changed) }
  found
}

pub fn frames_of(keyframes: [Keyframe]) -> List<Frame> {
  claim result.size == keyframes.size
  claim every i, keyframe in keyframes { result[i] == keyframe.label.frame() }

  keyframes.map(keyframe => keyframe.label.frame())
}

// Whether the track has each keyframe's start and its time from there, in order, and no other.
pub spec fn are_stored_in(keyframes: [Keyframe], starts: [Frame], track: Track) -> Bool {
  track.times.size == keyframes.size and every i, keyframe in keyframes {
    is_stored_as(keyframe, track.rate, starts, packed.start_in(track.runs, i), track.times[i])
  }
}

spec fn is_stored_as(
  keyframe: Keyframe,
  rate: Rate,
  starts: [Frame],
  start: Frame,
  time: StoredTime,
) -> Bool {
  sections.belongs_to(keyframe.label.frame(), start, starts)
    and time == StoredTime.of_frame(rate, keyframe.label.frame() - start)
}

// The starts may repeat and come in any order.
pub fn to_track(rate: Rate, keyframes: [Keyframe], starts: [Frame]) -> Track {
  proved require every keyframe in keyframes { keyframe.label.rate == rate }
  claim result.rate == rate and are_stored_in(keyframes, starts, result)

  sorted_starts = starts.sorted()
  var times = List<StoredTime>(), runs = List<Run>()
  for position, keyframe in keyframes {
    invariant times.size == position and packed.runs_fit(runs, rate, position)
    invariant every i in 0..position {
      is_stored_as(keyframes[i], rate, starts, packed.start_in(runs, i), times[i])
    }

    frame = keyframe.label.frame()
    start = sections.start_for(frame, sorted_starts)
    if start != (runs.last()?.start else 0) { runs.push(Run { first: position, start }) }
    times.push(StoredTime.of_frame(rate, frame - start))
  }

  Track { rate, times, runs }
}
