// The editor's original keyframes, which come from a text file with one label on each line.

must only panic explicitly

import ./packed { Track }
import ./stored_time { StoredTime }
import ./timecode { Label, Problem, Rate }

// `line` is the keyframe's line in the file, counting from 1.
pub data Keyframe { line: Int, label: Label }

pub data BadLine { line: Int, problem: Problem }

// Returns none for a blank line.
pub fn parse_line(rate: Rate, line: Int, text: [u8]) -> Keyframe? {
  trimmed = text.trim()
  if trimmed.is_empty() { return none }
  label = Label.parse(rate, trimmed) catch problem { fail BadLine { line, problem } }
  Keyframe { line, label }
}

pub fn to_track(rate: Rate, keyframes: [Keyframe]) -> Track {
  Track {
    rate,
    times: keyframes.map(keyframe => StoredTime.of_frame(rate, keyframe.label.frame())),
  }
}
