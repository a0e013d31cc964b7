// A show is cut into sections, and each keyframe's time is measured from its section's start.

must only panic explicitly

import ./stored_time { StoredTime }
import ./timecode { Frame, Rate }

// Whether `start` is the latest of the starts that's at or before the frame, or 0 if there's none.
pub spec fn belongs_to(frame: Int, start: Int, starts: [Frame]) -> Bool {
  start <= frame
    and (start == 0 or any one in starts { one == start })
    and every other in starts { other <= start or frame < other }
}

pub fn start_for(frame: Frame, starts: [Frame]) -> Frame {
  proved require starts.is_sorted()
  claim belongs_to(frame, result, starts)

  begun = starts.partition_point(start => start <= frame)
  if begun == 0 { 0 } else { starts[begun - 1] }
}

// Whether a keyframe that's this many frames after its start is read back on its own frame.
pub fn keeps_frame(rate: Rate, offset: Frame) -> Bool {
  StoredTime.of_frame(rate, offset).frame(rate) == offset
}

// Returns starts from which every one of these frames is kept. There may be fewer that would do.
pub fn plan(rate: Rate, frames: [Frame]) -> List<Frame> {
  // No keyframe moves.
  claim every frame in frames {
    every start: Frame {
      if belongs_to(frame, start, result) { keeps_frame(rate, frame - start) }
    }
  }

  // Each start is a keyframe that would have moved from the start before it.
  claim every start in result { frames.has(start) }
  claim every i, start in result {
    previous = if i == 0 { 0 } else { result[i - 1] }
    previous < start and not keeps_frame(rate, start - previous)
  }

  var starts = List<Frame>(), current: Frame = 0
  for frame in frames.sorted() {
    if not keeps_frame(rate, frame - current) {
      starts.push(frame)
      current = frame
    }
  }

  starts
}
