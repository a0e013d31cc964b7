import ./timecode { Label }

fn line_of(original: Str, landing: Landing) -> Text {
  var line = List<u8>()
  add_move(edit line, Keyframe { line: 6, label: Label.parse(:fps_29_97, original) }, landing)
  line.utf8_lossy()
}

test "a frame past the end of the day is listed with its shift" {
  expect line_of("23:59:59;29", :past_day(2_589_408))
    == "line 6: 23:59:59;29 -> past the end of the day (+1 frame)\n"
  expect line_of("00:00:00;00", :past_day(2_589_408))
    == "line 6: 00:00:00;00 -> past the end of the day (+2589408 frames)\n"
}
