import ./audit

fn keyframes_on(rate: Rate, frames: [Frame]) -> List<Keyframe> {
  frames.map(frame => Keyframe { line: 1, label: rate.label(frame) })
}

// Frames in the few minutes after an hour, so that starts and keyframes often meet.
fn after_an_hour(offsets: [u8]) -> List<Frame> { offsets.map(offset => 107_892 + 37 * Int(offset)) }

test "keyframes in time order take 2 bytes each, with 16 for a start and 48 besides" (
  rate: Rate,
  frames: List<u8>,
  starts: List<u8>,
) {
  track = to_track(rate, keyframes_on(rate, after_an_hour(frames).sorted()), after_an_hour(starts))
  expect packed.encode(track).size <= 2 * frames.size + 16 * Set.of(starts).size + 48
}

test "in any order, planned starts survive the packed file and move nothing" (
  rate: Rate,
  offsets: List<u8>,
) {
  frames = after_an_hour(offsets) + [0, rate.frames_per_day() - 1, 30]
  keyframes = keyframes_on(rate, frames)
  file = packed.encode(to_track(rate, keyframes, sections.plan(rate, frames)))
  expect audit.find_moves(keyframes, packed.decode(file)).is_empty()
}
