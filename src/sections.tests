// The plain version, with no sorting: the next start is the earliest keyframe that would move. On
// whole seconds, it steps back from that keyframe, a frame at a time, to a label with ;00.
fn plain_plan(rate: Rate, frames: [Frame], whole_seconds: Bool = false) -> List<Frame> {
  var starts = List<Frame>(), current = 0
  loop {
    moving = frames.filter(frame => {
      frame > current and StoredTime.of_frame(rate, frame - current).frame(rate) != frame - current
    })

    current = moving.min() else return starts
    while whole_seconds and rate.label(current).frames != 0 { current -= 1 }
    starts.push(current)
  }
}

test "a keyframe belongs to the latest start that's at or before it, or to midnight" {
  expect [0, 9, 10, 11, 19, 20, 5_178_815].map(frame => start_for(frame, [10, 10, 20]))
    == [0, 0, 10, 10, 10, 20, 20]
  expect start_for(7, []) == 0
}

test "a keyframe that keeps its frame needs no start, however far it is from one" {
  expect plan(:fps_29_97, [107_892, 30, 1_963_157]).is_empty()
  expect plan(:fps_29_97, []).is_empty()
}

test "a keyframe that would move, even to infinity, becomes a start once" {
  expect plan(:fps_29_97, [2_589_407, 107_893, 107_894, 107_893]) == [107_893, 2_589_407]
}

// Most keyframes are within a few minutes of each other, where some move and some don't.
test "the plan agrees with a plain one" (rate: Rate, near: List<u16>, anywhere: List<Frame>) {
  frames: List<Frame> = near.map(offset => 107_892 + Int(offset) % 8000) + anywhere
  expect plan(rate, frames) == plain_plan(rate, frames)
}

// Some keyframes are within a few seconds of the top of a minute, where labels are skipped.
test "the plan on whole seconds agrees with a plain one" (
  rate: Rate,
  near: List<u16>,
  on_minutes: List<(u8, u8)>,
  anywhere: List<Frame>,
) {
  minute = rate.frames_per_day() / (24 * 60)
  frames: List<Frame> = near.map(offset => 107_892 + Int(offset) % 8000)
    + on_minutes.map(((minutes, offset)) => (Int(minutes) + 1) * minute + Int(offset) - 60)
    + anywhere.map(frame => frame % rate.frames_per_day())
  expect plan(rate, frames, whole_seconds: true) == plain_plan(rate, frames, whole_seconds: true)
}
