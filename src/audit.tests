import ./keyframes

fn label(text: Str) -> Label { Label.parse(:fps_29_97, text) }

// Audits the original labels against a track that was packed from `stored`.
fn moves_between(originals: [Str], stored: [Str]) -> List<Move> {
  find_moves(keyframes_at(originals), keyframes.to_track(:fps_29_97, keyframes_at(stored)))
}

fn keyframes_at(labels: [Str]) -> List<Keyframe> {
  labels.map(text => Keyframe { line: 1, label: label(text) })
}

test "only the keyframes that change frame are listed" {
  labels = ["01:00:01;01", "00:00:01;00", "19:00:00;00", "01:00:00;00", "01:00:01;01"]
  expect moves_between(labels, labels) == [
    Move { position: 0, new_label: label("01:00:02;00") },
    Move { position: 2, new_label: none },
    Move { position: 4, new_label: label("01:00:02;00") },
  ]
}

test "a keyframe at the end of a minute moves to a label that isn't skipped" {
  // 1,260.03 s is stored as 1,260 s, and 1,739.97 s as 1,740 s, where minute 29 begins.
  labels = ["00:20:59;29", "00:28:59;29"]
  expect moves_between(labels, labels) == [
    Move { position: 0, new_label: label("00:20:59;28") },
    Move { position: 1, new_label: label("00:29:00;02") },
  ]
}

test "the time comes from the track, even if it was packed from another label" {
  expect moves_between(["00:00:01;00"], ["00:00:02;00"])
    == [Move { position: 0, new_label: label("00:00:02;00") }]
}

test "no keyframes, no moves" { expect moves_between([], []).is_empty() }
