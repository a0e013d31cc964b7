import ./keyframes
import ./packed { Run }
import ./stored_time { StoredTime }

fn label(text: Str) -> Label { Label.parse(:fps_29_97, text) }

// Audits the original labels against a track that was packed from `stored`.
fn moves_between(originals: [Str], stored: [Str]) -> List<Move> {
  find_moves(keyframes_at(originals), keyframes.to_track(:fps_29_97, keyframes_at(stored), []))
}

fn keyframes_at(labels: [Str]) -> List<Keyframe> {
  labels.map(text => Keyframe { line: 1, label: label(text) })
}

test "only the keyframes that change frame are listed" {
  labels = ["01:00:01;01", "00:00:01;00", "19:00:00;00", "01:00:00;00", "01:00:01;01"]
  expect moves_between(labels, labels) == [
    Move { position: 0, landing: :on(label("01:00:02;00")) },
    Move { position: 2, landing: :infinity },
    Move { position: 4, landing: :on(label("01:00:02;00")) },
  ]
}

test "a keyframe at the end of a minute moves to a label that isn't skipped" {
  // 1,260.03 s is stored as 1,260 s, and 1,739.97 s as 1,740 s, where minute 29 begins.
  labels = ["00:20:59;29", "00:28:59;29"]
  expect moves_between(labels, labels) == [
    Move { position: 0, landing: :on(label("00:20:59;28")) },
    Move { position: 1, landing: :on(label("00:29:00;02")) },
  ]
}

test "the time comes from the track, even if it was packed from another label" {
  expect moves_between(["00:00:01;00"], ["00:00:02;00"])
    == [Move { position: 0, landing: :on(label("00:00:02;00")) }]
}

test "no keyframes, no moves" { expect moves_between([], []).is_empty() }

// Audits one keyframe that was stored `offset` frames after `start`.
fn landing_of(original: Str, start: Str, offset: timecode.Frame) -> Landing? {
  track = Track {
    rate: :fps_29_97,
    times: [StoredTime.of_frame(:fps_29_97, offset)],
    runs: [Run { first: 0, start: label(start).frame() }],
  }

  find_moves(keyframes_at([original]), track).first()?.landing
}

test "a time is read back from its start" {
  expect landing_of("01:00:01;01", "01:00:00;00", 31) is none
  expect landing_of("01:10:00;05", "01:00:00;00", 17_987) == :on(label("01:10:00;00"))
  expect landing_of("20:00:00;00", "01:00:00;00", 2_049_948) == :infinity
}

test "a time may land on the day's last frame, or past it, and doesn't wrap" {
  expect landing_of("00:00:00;00", "23:59:59;28", 1) == :on(label("23:59:59;29"))
  expect landing_of("00:00:00;00", "23:59:59;28", 2) == :past_day(2_589_408)
  expect landing_of("00:00:00;00", "23:59:59;29", 1_963_636) == :past_day(2_589_407 + 1_963_157)
}

test "each time is read from the start of its own run" {
  second = StoredTime.of_frame(:fps_29_97, 30)
  hour = label("01:00:00;00").frame()
  track = Track {
    rate: :fps_29_97,
    times: List.filled(5, second),
    runs: [
      Run { first: 1, start: hour },
      Run { first: 3, start: 0 },
      Run { first: 4, start: hour },
    ],
  }

  labels = ["00:00:01;00", "01:00:01;00", "01:00:01;00", "00:00:01;00", "01:00:01;00"]
  expect find_moves(keyframes_at(labels), track).is_empty()
}
