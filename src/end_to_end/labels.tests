// How a file of labels is read, by any command.

import sim
import tasks
import server/scenarios { CommandResult, read_file_bytes, run_command, write_file }
import ../main {
  expect_refusal, out_of_range, pack_and_audit, packed_bits, refusal, show, skips, with_tool,
}
import ../timecode

const malformed = "expected a label of the form HH:MM:SS;FF"

table BadText | text: Str                  | problem: timecode.Problem {
  non_drop    | "01:00:00:00"              | :non_drop
  cut_short   | "00:00:01;0"               | :malformed
  extra_digit | "00:00:01;000"             | :malformed
  split       | "00:00:01; 00"             | :malformed
  two_labels  | "00:00:01;00 00:01:00;00"  | :malformed
  lone_cr     | "00:00:01;00\r00:00:02;00" | :malformed
  late_mark   | "\u{feff}00:00:01;00"      | :malformed
  comment     | "# 00:00:01;00"            | :malformed
  hour_24     | "24:00:00;00"              | :out_of_range
  skipped     | "00:01:00;01"              | :skipped
}

// A command's result, and the packed file that it leaves.
data Outcome { command: CommandResult, packed: List<u8>? }

fn outcome_of(arguments: Str) -> Outcome {
  Outcome { command: run_command(arguments), packed: read_file_bytes("labels.hfk") }
}

// Writes labels.txt, and a packed file of 500 other keyframes.
fn reset_files(labels: Str) {
  write_file("labels.txt", "00:00:02;00\n".repeat(500))
  expect run_command("pack labels.txt -o labels.hfk") == CommandResult {}
  write_file("labels.txt", labels)
}

test "blank lines, spaces, CR LF and a byte-order mark are ignored" with scenarios {
  with_tool(() => {
    write_file("loose.txt", "\u{feff}00:00:01;00\r\n\r\n \t\n  00:00:00;00\t\n00:00:01;00")
    expect run_command("pack loose.txt -o loose.hfk") == CommandResult {}
    expect packed_bits("loose.hfk") == [0x3C01, 0, 0x3C01]
  })
}

// The first read takes 4,096 bytes, so it ends before, inside or after the first label or its CR
// LF.
test "a line is read whole, wherever a read ends" with scenarios {
  padding = each(4082, 4083, 4084, 4085, 4086, 4090, 4095, 4096, 200_000)
  with_tool(() => {
    expect pack_and_audit("{" ".repeat(padding)}00:10:00;05\r\n00:10:00;01").stdout.lines() == [
      "line 1: 00:10:00;05 -> 00:10:00;00 (-5 frames)",
      "line 2: 00:10:00;01 -> 00:10:00;00 (-1 frame)",
    ]
  })
}

test "--rate chooses how labels are counted" with scenarios {
  with_tool(() => {
    write_file("fast.txt", "00:00:00;30\n")
    expect_refusal("pack fast.txt -o fast.hfk", "fast.txt:1: {out_of_range}")
    expect run_command("pack fast.txt -o fast.hfk --rate 59.94") == CommandResult {}
    expect packed_bits("fast.hfk") == [0x3801]

    unknown = run_command("pack fast.txt -o fast.hfk --rate 25")
    expect unknown.exit_code == 2 and unknown.stderr.contains("must be 29.97 or 59.94")
  })
}

test "any amount of white space may follow a label, but nothing else" with scenarios {
  padding = " \t".repeat(each(0, 1, 100_000))
  with_tool(() => {
    expect pack_and_audit("00:00:01;00{padding}\n{padding}").exit_code == 0
    expect packed_bits("labels.hfk") == [0x3C01]

    write_file("bad.txt", "00:00:01;00{padding}x")
    expect_refusal("pack bad.txt -o bad.hfk", "bad.txt:1: {malformed}")
  })
}

test "part of a byte-order mark is a bad line" with scenarios {
  mark = "\u{feff}".bytes[..each(1, 2)]
  with_tool(() => {
    write_file("bad.txt", mark)
    expect_refusal("pack bad.txt -o bad.hfk", "bad.txt:1: {malformed}")
  })
}

test "a skipped label is rejected by its line, and nothing is written" with scenarios {
  with_tool(() => {
    write_file("bad.txt", "00:10:00;00\n\n00:11:00;00\n")
    expect_refusal("pack bad.txt -o bad.hfk", "bad.txt:3: {skips}")
  })
}

// The other lines match show.hfk, so an audit that passed over the bad one would list something.
test "a line that isn't one label stops pack and audit, even as the last line" with scenarios {
  bad = each(BadText.all)
  ending = each("", "\n", "\nanother bad line\n")
  with_tool(() => {
    expect run_command("pack show.txt -o show.hfk") == CommandResult {}

    write_file("bad.txt", "{show}{bad.text}{ending}")
    expect_refusal("audit show.hfk bad.txt", "bad.txt:5: {bad.problem.message}")
    expect_refusal("pack bad.txt -o show.hfk", "bad.txt:5: {bad.problem.message}")
  })
}

// The labels take two reads, and the first ends inside a line.
test "labels that are rewritten during a command are all old, all new or refused" with scenarios {
  arguments =
    each("pack labels.txt -o labels.hfk", "audit labels.hfk labels.txt", "plan labels.txt")
  old_labels = "00:00:01;00\n".repeat(500)
  new_labels = "00:10:00;00\n".repeat(each(0, 400, 500, 600))
  operation = each(1..=30)
  with_tool(() => {
    reset_files(old_labels)
    with_old = outcome_of(arguments)
    reset_files(new_labels)
    with_new = outcome_of(arguments)
    reset_files(old_labels)
    untouched = read_file_bytes("labels.hfk")

    (outcome, rewrite) = sim.pause_at_file_operation(
      operation,
      1m,
      () => outcome_of(arguments),
      _ => {
        _ = tasks.sleep(1s)  // A file's time shows a change only once the clock has moved on.
        write_file("labels.txt", new_labels)
      },
    )

    if operation == 30 { expect rewrite is none }  // So no operation was left out.
    if rewrite is none { expect outcome == with_old }
    if outcome != with_old and outcome != with_new {
      expect outcome.packed == untouched
      expect [
        refusal("labels.txt: it's busy"),
        refusal("labels.txt: it has changed since it was read"),
      ].has(outcome.command)
    }
  })
}
