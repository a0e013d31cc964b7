test "well-known frame numbers" {
  expect Label(:fps_29_97, 0, 0, 0, 0).frame() == 0
  expect Label(:fps_29_97, 0, 0, 59, 29).frame() == 1799
  expect Label(:fps_29_97, 0, 1, 0, 2).frame() == 1800
  expect Label(:fps_29_97, 0, 10, 0, 0).frame() == 17_982
  expect Label(:fps_29_97, 1, 0, 0, 0).frame() == 107_892
  expect Label(:fps_29_97, 23, 59, 59, 29).frame() == 2_589_407
  expect Label(:fps_59_94, 0, 1, 0, 4).frame() == 3600
  expect Label(:fps_59_94, 1, 0, 0, 0).frame() == 215_784
  expect Label(:fps_59_94, 23, 59, 59, 59).frame() == 5_178_815
}

test "a field that's out of range is rejected" {
  expect Label(:fps_29_97, 24, 0, 0, 0) fails :out_of_range
  expect Label(:fps_29_97, 0, 60, 0, 0) fails :out_of_range
  expect Label(:fps_29_97, 0, 0, 60, 0) fails :out_of_range
  expect Label(:fps_29_97, 0, 0, 0, 30) fails :out_of_range
  expect Label(:fps_59_94, 0, 0, 0, 60) fails :out_of_range
}

test "a label is read and written as HH:MM:SS;FF" {
  label = Label(:fps_29_97, 12, 34, 56, 7)
  expect Label.parse(:fps_29_97, "12:34:56;07") == label
  expect label.bytes()[..] == "12:34:56;07".bytes
}

test "text of any other form is rejected" {
  text = each("", "0:00:00;00", "00:00:00;000", "00;00;00;00", "00:00:00.00", "00:0a:00;00")
  expect Label.parse(:fps_29_97, text) fails :malformed
  expect Label.parse(:fps_29_97, "+1:00:00;00") fails :malformed
  expect Label.parse(:fps_29_97, "01:00:00:00") fails :non_drop
}

test "which labels are skipped depends on the rate" {
  expect Label.parse(:fps_29_97, "00:01:00;01") fails :skipped
  expect Label.parse(:fps_29_97, "00:01:00;03").frame() == 1801
  expect Label.parse(:fps_59_94, "00:01:00;03") fails :skipped
}

// The plain version: tick through a day as a timecode generator does, and count the frames.
test "every label of a day matches a plain count" {
  (rate, per_second, dropped) = each((Rate.fps_29_97, 30, 2), (Rate.fps_59_94, 60, 4))
  var count = 0
  for second in 0..24 * 3600 {
    (hours, minutes, seconds) = (u8(second / 3600), u8(second / 60 % 60), u8(second % 60))
    for frames in 0..per_second {
      if second % 60 == 0 and second % 600 != 0 and frames < dropped {
        expect Label(rate, hours, minutes, seconds, u8(frames)) fails :skipped
        continue
      }

      label = Label(rate, hours, minutes, seconds, u8(frames))
      expect label.frame() == count and rate.label(count) == label
      count += 1
    }
  }

  expect count == rate.frames_per_day()
}

test "a label's whole second is never later, and never one that's skipped" {
  rate = each(Rate.all)
  (text, rounded) = each(
    ("01:01:11;04", "01:01:11;00"),
    ("01:01:11;29", "01:01:11;00"),
    ("01:01:11;00", "01:01:11;00"),
    ("01:10:00;05", "01:10:00;00"),
    ("00:00:00;29", "00:00:00;00"),
    ("01:01:00;04", "01:00:59;00"),
    ("23:59:00;29", "23:58:59;00"),
  )

  expect Label.parse(rate, text).whole_second() == Label.parse(rate, rounded)
}
