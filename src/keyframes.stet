// The editor's original keyframes, which come from a text file with one label on each line.

must only panic explicitly

import ./packed { Track }
import ./stored_time { StoredTime }
import ./timecode { Label, Problem, Rate }

// `line` is the keyframe's line in the file, counting from 1.
pub data Keyframe { line: Int, label: Label }

pub data BadLine { line: Int, problem: Problem }

// Whether a line is blank, or is one label with only white space around it.
spec fn is_good_line(rate: Rate, text: [u8]) -> Bool {
  text.trim().is_empty() or timecode.is_label(rate, text.trim())
}

// Returns none for a blank line.
pub fn parse_line(rate: Rate, line: Int, text: [u8]) -> Keyframe? {
  claim succeeds == is_good_line(rate, text)
  claim if fails BadLine(bad) { bad.line == line }

  // Only a blank line is passed over, and a keyframe is all that its line says.
  claim if succeeds { (result is none) == text.trim().is_empty() }
  claim if succeeds and result is some(keyframe) {
    keyframe.line == line
      and keyframe.label.rate == rate
      and keyframe.label.bytes()[..] == text.trim()
  }

  trimmed = text.trim()
  if trimmed.is_empty() { return none }
  label = Label.parse(rate, trimmed) catch problem { fail BadLine { line, problem } }
  Keyframe { line, label }
}

pub fn to_track(rate: Rate, keyframes: [Keyframe]) -> Track {
  Track {
    rate,
    times: keyframes.map(keyframe => StoredTime.of_frame(rate, keyframe.label.frame())),
  }
}
