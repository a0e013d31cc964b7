// How options are taken, and how a command ends if its output is closed.

import server/scenarios { CommandResult, read_file_bytes, run_command, start_command, write_file }
import ../main { file_of, run_changing_nothing, with_tool }

table Repeat  | arguments: Str                                     | option: Str {
  two_starts  | "pack show.txt -o a.hfk --starts s1 --starts s2"   | "--starts"
  same_starts | "pack --starts=s1 show.txt -o a.hfk --starts s1"   | "--starts"
  two_outs    | "pack show.txt -o a.hfk -o b.hfk"                  | "--out"
  both_names  | "pack show.txt --out=a.hfk -oa.hfk"                | "--out"
  pack_rates  | "pack show.txt -o a.hfk --rate 59.94 --rate=29.97" | "--rate"
  plan_rates  | "plan show.txt --rate 59.94 --rate 59.94"          | "--rate"
}

test "only plan has --whole-seconds, which takes no value" with scenarios {
  arguments = each("pack show.txt -o new.hfk", "audit show.hfk show.txt")
  with_tool(() => {
    expect run_command("pack show.txt -o show.hfk") == CommandResult {}
    unknown = run_command("{arguments} --unknown")
    expect run_command("{arguments} --whole-seconds") == CommandResult {
      exit_code: 2,
      stderr: unknown.stderr.replace("--unknown", "--whole-seconds"),
    }

    expect read_file_bytes("new.hfk") is none

    with_value = run_command("plan show.txt --whole-seconds=true")
    expect with_value.exit_code == 2 and with_value.stdout == ""
    expect run_command("plan --help").stdout.contains("--whole-seconds")
  })
}

test "an option that takes a value is refused by name if it's given twice" with scenarios {
  repeat = each(Repeat.all)
  with_tool(() => {
    write_file("show.txt", file_of("01:00:01;01 01:00:45;10 01:10:00;05 19:00:00;00"))
    write_file("s1", file_of("01:00:01;01 01:10:00;05"))
    write_file("s2", file_of("19:00:00;00"))
    outcome = run_changing_nothing(repeat.arguments)
    expect outcome.exit_code == 2 and outcome.stdout == ""
    expect outcome.stderr.contains("{repeat.option} was given twice")
  })
}

test "--whole-seconds has no value to lose, so it may be given twice" with scenarios {
  with_tool(() => {
    expect run_command("plan show.txt --whole-seconds --whole-seconds")
      == CommandResult { stdout: file_of("00:10:00;00 01:00:01;00 19:00:00;00") }
  })
}

test "a reader that goes away ends the audit or the plan with 141" with scenarios {
  arguments = each("audit show.hfk show.txt", "plan show.txt")
  with_tool(() => {
    expect run_command("pack show.txt -o show.hfk") == CommandResult {}
    process = start_command(arguments)
    process.close_output()
    expect process.wait_for_exit(1m) == 141
  })
}
