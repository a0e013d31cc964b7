// A show is cut into sections, and each keyframe's time is measured from its section's start.

must only panic explicitly

import ./timecode { Frame }

// Whether `start` is the latest of the starts that's at or before the frame, or 0 if there's none.
pub spec fn belongs_to(frame: Int, start: Int, starts: [Frame]) -> Bool {
  start <= frame
    and (start == 0 or any one in starts { one == start })
    and every other in starts { other <= start or frame < other }
}

pub fn start_for(frame: Frame, starts: [Frame]) -> Frame {
  proved require starts.is_sorted()
  claim belongs_to(frame, result, starts)

  begun = starts.partition_point(start => start <= frame)
  if begun == 0 { 0 } else { starts[begun - 1] }
}
