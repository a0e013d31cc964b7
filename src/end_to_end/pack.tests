// What `pack` stores, with starts and without.

import server/scenarios { CommandResult, read_file_bytes, run_command, write_file }
import ../main {
  expect_refusal, file_of, pack_and_audit, packed_bits, show, show_bits, skips, with_tool,
}

test "pack stores each label's time, in order" with scenarios {
  with_tool(() => {
    expect run_command("pack show.txt -o show.hfk") == CommandResult {}
    expect packed_bits("show.hfk") == show_bits
  })
}

test "a label that repeats is packed and listed each time" with scenarios {
  with_tool(() => {
    expect pack_and_audit("00:10:00;05\n00:10:00;05\n").stdout.lines() == [
      "line 1: 00:10:00;05 -> 00:10:00;00 (-5 frames)",
      "line 2: 00:10:00;05 -> 00:10:00;00 (-5 frames)",
    ]
    expect packed_bits("labels.hfk") == [0x60B0, 0x60B0]
  })
}

test "times are stored from their starts, and keep them when labels are edited" with scenarios {
  labels = file_of("01:00:01;01 00:10:00;05 01:10:00;05 01:20:00;00")
    + file_of("01:19:59;29 23:59:59;29 20:00:00;00 01:20:30;07")
  edited = file_of("01:20:01;01 00:10:00;00 01:10:00;00 01:20:00;00")
    + file_of("01:20:00;00 00:00:00;00 20:00:00;00 01:20:30;07")
  starts = "23:00:00;00\n01:20:00;00\n\n01:00:00;00\n22:00:00;00\n01:20:00;00\n"
  with_tool(() => {
    audited = pack_and_audit(labels, starts: starts)
    expect audited.exit_code == 1
      and audited.stdout.lines() == [
        "line 2: 00:10:00;05 -> 00:10:00;00 (-5 frames)",
        "line 3: 01:10:00;05 -> 01:10:00;00 (-5 frames)",
        "line 5: 01:19:59;29 -> 01:20:00;00 (+1 frame)",
        "line 6: 23:59:59;29 -> past the end of the day (+1 frame)",
        "line 7: 20:00:00;00 -> infinity (too late for a 16-bit float)",
      ]

    write_file("edited.txt", edited)
    after_edit = run_command("audit labels.hfk edited.txt")
    expect after_edit.exit_code == 1
      and after_edit.stdout.lines() == [
        "line 1: 01:20:01;01 -> 01:00:01;01 (-35964 frames)",
        "line 6: 00:00:00;00 -> past the end of the day (+2589408 frames)",
        "line 7: 20:00:00;00 -> infinity (too late for a 16-bit float)",
      ]
  })
}

test "infinity begins 65,520 seconds after the start" with scenarios {
  with_tool(() => {
    _ = pack_and_audit(file_of("19:12:00;02 19:12:00;03"), starts: "01:00:00;00")
    expect packed_bits("labels.hfk") == [0x7BFF, 0x7C00]
  })
}

test "starts that no keyframe is measured from leave the file as it is without" with scenarios {
  starts = each("", "\u{feff} \r\n\n", "00:00:00;00\n", "19:00:00;01\n")
  with_tool(() => {
    expect run_command("pack show.txt -o show.hfk") == CommandResult {}
    _ = pack_and_audit(show, starts: starts)
    expect read_file_bytes("labels.hfk") is some(file) and file == read_file_bytes("show.hfk")
  })
}

test "starts are read as labels are, at the same rate" with scenarios {
  with_tool(() => {
    _ = pack_and_audit("01:00:01;59", "--rate 59.94", starts: "\u{feff} 01:00:00;59\t\r\n")
    expect packed_bits("labels.hfk") == [0x3C01]

    write_file("show.txt", "01:01:10;03\n")
    write_file("starts.txt", "01:00:00;00\n01:01:00;02\n")
    write_file("notes.txt", "keep me\n")
    expect_refusal(
      "pack show.txt -o notes.txt --rate 59.94 --starts starts.txt",
      "starts.txt:2: {skips}",
    )
  })
}
