// A show is cut into sections, and each keyframe's time is measured from its section's start.

must only panic explicitly

import ./stored_time { StoredTime }
import ./timecode { Frame, Rate }

// Whether `start` is the latest of the starts that's at or before the frame, or 0 if there's none.
pub spec fn belongs_to(frame: Int, start: Int, starts: [Frame]) -> Bool {
  start <= frame
    and (start == 0 or any one in starts { one == start })
    and every other in starts { other <= start or frame < other }
}

pub fn start_for(frame: Frame, starts: [Frame]) -> Frame {
  proved require starts.is_sorted()
  claim belongs_to(frame, result, starts)

  begun = starts.partition_point(start => start <= frame)
  if begun == 0 { 0 } else { starts[begun - 1] }
}

// Whether a keyframe that's this many frames after its start is read back on its own frame.
pub fn survives_rounding(rate: Rate, offset: Frame) -> Bool {
  StoredTime.of_frame(rate, offset).frame(rate) == offset
}

// A planned start is less than two seconds before the keyframe that needed it, at either rate.
const max_lead = 120

const leads: List<Frame> = List.filled_by(max_lead, lead => lead)

fn survives_at_both_rates(offset: Frame) -> Bool {
  survives_rounding(:fps_29_97, offset) and survives_rounding(:fps_59_94, offset)
}

// The prover can't follow a rounding, so the build works this out.
const surviving_leads = leads.filter(survives_at_both_rates)

proof fn no_move_near_start(rate: Rate) {
  claim every offset in 0..max_lead { survives_rounding(rate, offset) }

  // This brings in what the build found.
  prove every offset in 0..max_lead { surviving_leads.has(offset) }
  prove surviving_leads == leads.filter(survives_at_both_rates)
  prove every offset in surviving_leads { survives_at_both_rates(offset) }
}

// Returns starts from which none of these frames moves. There may be fewer that would do.
pub fn plan(rate: Rate, frames: [Frame], whole_seconds: Bool = false) -> List<Frame> {
  proved require if whole_seconds {
    every frame in frames { frame < rate.frames_per_day() }
  }

  // No keyframe moves.
  claim every frame in frames { stays_on_frame(rate, frame, result) }

  // Starts come earliest first, and each is there for a keyframe that would have moved without it.
  claim every i, start in result {
    previous = if i == 0 { 0 } else { result[i - 1] }
    any frame in frames { needs(rate, frame, previous, start, whole_seconds) }
  }

  var starts = List<Frame>(), current: Frame = 0
  in_order = frames.sorted()
  proof no_move_near_start(rate)
  for done, frame in in_order {
    invariant current == (starts.last() else 0)
    invariant every start in starts { start <= current }
    invariant every i in 0..done { stays_on_frame(rate, in_order[i], starts) }

    if not survives_rounding(rate, frame - current) {
      current = if whole_seconds { rate.label(frame).whole_second().frame() } else { frame }
      starts.push(current)
    }
  }

  starts
}

// Whether a keyframe is read back on its own frame when it's packed with these starts.
pub spec fn stays_on_frame(rate: Rate, frame: Frame, starts: [Frame]) -> Bool {
  every start: Frame {
    if belongs_to(frame, start, starts) { survives_rounding(rate, frame - start) }
  }
}

// Whether a keyframe would move if it were stored from `previous`, and `start` is the one for it.
spec fn needs(
  rate: Rate,
  frame: Frame,
  previous: Frame,
  start: Frame,
  whole_seconds: Bool,
) -> Bool {
  offset = frame - previous
  previous < start <= frame
    and StoredTime.of_frame(rate, offset).frame(rate) != offset
    and if whole_seconds {
      frame < rate.frames_per_day() and start == rate.label(frame).whole_second().frame()
    } else {
      start == frame
    }
}
