// The wording of an audit's results.

must only panic explicitly

import ./keyframes { Keyframe }
import ./timecode { Label }

// Appends a line such as "line 3: 01:00:01;01 -> 01:00:02;00 (+29 frames)".
pub fn add_move(edit out: List<u8>, original: Keyframe, new_label: Label?) {
  out.extend("line ")
  out.extend_number(original.line, 10)
  out.extend(": ")
  out.extend(original.label.bytes())
  out.extend(" -> ")
  label = new_label else {
    out.extend("infinity (too late for a 16-bit float)\n")
    return
  }

  shift = label.frame() - original.label.frame()
  out.extend(label.bytes())
  out.extend(if shift < 0 { " (-" } else { " (+" })
  out.extend_number(shift.abs(), 10)
  out.extend(if shift.abs() == 1 { " frame)\n" } else { " frames)\n" })
}

pub fn summary(moved: Size, total: Size) -> Text {
  "{moved.with_commas()} of {total.with_noun("keyframe", "keyframes")} changed frame"
}

expect summary(1000, 2000) == "1,000 of 2,000 keyframes changed frame"
