test "a keyframe belongs to the latest start that's at or before it, or to midnight" {
  expect [0, 9, 10, 11, 19, 20, 5_178_815].map(frame => start_for(frame, [10, 10, 20]))
    == [0, 0, 10, 10, 10, 20, 20]
  expect start_for(7, []) == 0
}
