// Words and prints the results of an audit or a plan.

must only panic explicitly

import io
import ./audit { Landing, Move }
import ./keyframes { Keyframe }
import ./timecode { Frame, Rate }

// A line such as "line 3: 01:00:01;01 -> 01:00:02;00 (+29 frames)".
pub spec fn line_for(original: Keyframe, landing: Landing) -> [u8] {
  start = "line ".bytes + signed_decimal(original.line) + ": " + original.label.bytes()[..] + " -> "
  match landing {
    :on(label) => start + label.bytes()[..] + shift_text(label.frame() - original.label.frame())
    :past_day(frame) =>
      start + "past the end of the day" + shift_text(frame - original.label.frame())
    :infinity => start + "infinity (too late for a 16-bit float)\n"
  }
}

spec fn shift_text(shift: Int) -> [u8] {
  sign = if shift < 0 { " (-".bytes } else { " (+".bytes }
  unit = if shift == 1 or shift == -1 { " frame)\n".bytes } else { " frames)\n".bytes }
  sign + signed_decimal(shift.abs()) + unit
}

// A line for each move, in order.
pub spec fn listing(originals: [Keyframe], moves: [Move]) -> [u8] {
  moves.flat_map(move => if originals.get(move.position) is some(original) {
    line_for(original, move.landing)
  } else {
    []
  })
}

pub fn print_listing(originals: [Keyframe], moves: [Move]) {
  proved require every move in moves { move.position < originals.size }
  claim if succeeds { io.printed() == listing(originals, moves) }

  io.with_stdout(add => {
    var line = List<u8>()
    for move in moves {
      line.clear()
      add_move(edit line, originals[move.position], move.landing)
      add(line)
    }
  })
}

fn add_move(edit out: List<u8>, original: Keyframe, landing: Landing) {
  claim out == old out + line_for(original, landing)

  out.extend("line ")
  out.extend_number(original.line, 10)
  out.extend(": ")
  out.extend(original.label.bytes())
  out.extend(" -> ")
  match landing {
    :on(label) => {
      out.extend(label.bytes())
      add_shift(edit out, original.label.frame(), label.frame())
    }
    :past_day(frame) => {
      out.extend("past the end of the day")
      add_shift(edit out, original.label.frame(), frame)
    }
    :infinity => out.extend("infinity (too late for a 16-bit float)\n")
  }
}

inline fn add_shift(edit out: List<u8>, from: Size, to: Size) {
  claim out == old out + shift_text(to - from)

  shift = to - from
  out.extend(if shift < 0 { " (-" } else { " (+" })
  out.extend_number(shift.abs(), 10)
  out.extend(if shift.abs() == 1 { " frame)\n" } else { " frames)\n" })
}

// The label of each start, one to a line.
pub spec fn start_lines(rate: Rate, starts: [Frame]) -> [u8] {
  starts.flat_map(start => if start < rate.frames_per_day() {
    rate.label(start).bytes()[..] + "\n"
  } else {
    []
  })
}

pub fn print_starts(rate: Rate, starts: [Frame]) {
  proved require every start in starts { start < rate.frames_per_day() }
  claim if succeeds { io.printed() == start_lines(rate, starts) }

  io.with_stdout(
    add => for start in starts {
      add(rate.label(start).bytes())
      add("\n")
    }
  )
}

pub fn summary(moved: Size, total: Size, rate: Rate) -> Text {
  count = total.with_noun("keyframe", "keyframes")
  "{moved.with_commas()} of {count} changed frame at {rate} fps"
}

expect summary(1000, 2000, :fps_59_94) == "1,000 of 2,000 keyframes changed frame at 59.94 fps"
