// The starts that `plan` prints, with `--whole-seconds` and without.

import server/scenarios { CommandResult, run_command, write_file }
import ../main {
  expect_refusal, file_of, missing, out_of_range, pack_and_audit, run_changing_nothing, show, skips,
  with_tool,
}

// Checks that these starts move no keyframe, and that they're the plan on whole seconds.
fn expect_round_plan(labels: Str, starts: Str, options: Str = "") {
  audited = pack_and_audit(labels, options, starts)
  expect audited.exit_code == 0 and audited.stdout == ""
  expect run_command("plan --whole-seconds labels.txt {options}")
    == CommandResult { stdout: starts }
}

test "plan prints the starts that are needed, earliest first, and changes no file" with scenarios {
  labels = file_of("19:30:00;00 01:01:11;04 01:00:01;01 01:00:00;00 01:01:11;03")
    + file_of("00:00:30;00 01:00:01;01 01:00:45;10 19:30:10;03")
  with_tool(() => {
    write_file("labels.txt", labels)
    expect run_changing_nothing("plan labels.txt")
      == CommandResult { stdout: file_of("01:00:01;01 01:01:11;04 19:30:00;00") }
  })
}

test "a show that's packed with its plan has no moves" with scenarios {
  labels = file_of("10:00:40;03 10:00:00;01 10:00:20;59 10:00:40;02")
    + file_of("10:00:40;01 10:01:00;04 10:02:00;04 10:00:00;01")
  starts = file_of("10:00:00;01 10:00:40;01")
  with_tool(() => {
    expect pack_and_audit(labels, "--rate 59.94", starts)
      == CommandResult { stderr: "0 of 8 keyframes changed frame at 59.94 fps\n" }
    expect run_command("plan labels.txt --rate 59.94") == CommandResult { stdout: starts }
  })
}

test "plan prints nothing if no start is needed, or the labels are at fault" with scenarios {
  with_tool(() => {
    write_file("labels.txt", each("", "00:00:00;00\n01:00:00;00\n"))
    expect run_command("plan labels.txt") == CommandResult {}

    write_file("bad.txt", "{show}00:01:00;00\n")
    expect_refusal("plan bad.txt", "bad.txt:5: {skips}")
    expect_refusal("plan x", "x: {missing}")
  })
}

test "--whole-seconds rounds each start down, and no keyframe moves" with scenarios {
  labels = file_of("19:30:07;29 01:01:11;04 01:00:01;01 01:00:00;00 01:01:11;03")
    + file_of("00:00:30;00 01:00:01;01 01:00:45;10 01:10:00;05 01:25:13;00")
  starts = file_of("01:00:01;00 01:01:11;00 01:10:00;00 01:25:13;00 19:30:07;00")
  with_tool(() => {
    expect_round_plan(labels, starts)
    expect run_command("plan labels.txt --whole-seconds") == CommandResult { stdout: starts }
    expect run_command("plan labels.txt") == CommandResult {
      stdout: file_of("01:00:01;01 01:01:11;04 01:10:00;05 01:25:13;00 19:30:07;29"),
    }

    expect_round_plan(
      file_of("10:00:42;01 23:59:59;59 10:00:10;59"),
      file_of("10:00:10;00 10:00:42;00 23:59:59;00"),
      "--rate 59.94",
    )
  })
}

test "later keyframes are judged from the whole second, and may need no start" with scenarios {
  with_tool(() => {
    expect_round_plan(file_of("01:00:10;29 01:01:15;00"), file_of("01:00:10;00"))
    expect_round_plan(file_of("00:00:30;17 01:00:00;00 00:00:00;00"), "")
    expect_round_plan("", "")
  })
}

test "a whole second that drop-frame counting skips gives way to the one before" with scenarios {
  with_tool(() => {
    expect_round_plan(
      file_of("01:01:00;02 02:09:00;29 03:01:01;01 04:10:00;05 23:59:00;15"),
      file_of("01:00:59;00 02:08:59;00 03:01:01;00 04:10:00;00 23:58:59;00"),
    )

    expect_round_plan(
      file_of("01:01:00;04 02:09:00;59"),
      file_of("01:00:59;00 02:08:59;00"),
      "--rate 59.94",
    )
  })
}

test "--whole-seconds prints nothing if the labels are at fault" with scenarios {
  with_tool(() => {
    write_file("show.txt", file_of("01:00:01;01 01:00:05;30"))
    expect_refusal("plan show.txt --whole-seconds", "show.txt:2: {out_of_range}")
  })
}
