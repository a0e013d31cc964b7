// These tests run the real main on a simulated machine.
import server/scenarios {
  CommandResult, check_all_or_nothing, check_concurrent, read_file, read_file_bytes, run_command,
  start_command, write_file,
}

const show = "00:00:01;00\n00:10:00;05\n01:00:01;01\n19:00:00;00\n"

fn with_tool(scene: fn()) {
  scenarios.run(main, autostart: false, files: [("show.txt", show)], scene)
}

fn refusal(message: Str) -> CommandResult {
  CommandResult { exit_code: 2, stderr: "keyaudit: {message}\n" }
}

fn packed_bits(path: Str) -> List<u16> {
  packed.decode(read_file_bytes(path) else panic("no packed file")).times.map(time => time.bits)
}

test "pack stores each label's time, in order" with scenarios {
  with_tool(() => {
    expect run_command("pack show.txt -o show.hfk") == CommandResult {}
    expect packed_bits("show.hfk") == [0x3C01, 0x60B0, 0x6B09, 0x7C00]
  })
}

test "blank lines, spaces, CR LF and a byte-order mark are ignored" with scenarios {
  with_tool(() => {
    write_file("loose.txt", "\u{feff}00:00:01;00\r\n\r\n \t\n  00:00:00;00\t\n00:00:01;00")
    expect run_command("pack loose.txt -o loose.hfk") == CommandResult {}
    expect packed_bits("loose.hfk") == [0x3C01, 0, 0x3C01]
  })
}

test "a skipped label is rejected by its line, and nothing is written" with scenarios {
  with_tool(() => {
    write_file("bad.txt", "00:10:00;00\n\n00:11:00;00\n")
    expect run_command("pack bad.txt -o bad.hfk")
      == refusal("bad.txt:3: drop-frame counting skips this label")
    expect read_file_bytes("bad.hfk") is none
  })
}

test "--rate chooses how labels are counted" with scenarios {
  with_tool(() => {
    write_file("fast.txt", "00:00:00;30\n")
    expect run_command("pack fast.txt -o fast.hfk")
      == refusal("fast.txt:1: the hours, minutes, seconds or frames are out of range")
    expect run_command("pack fast.txt -o fast.hfk --rate 59.94") == CommandResult {}
    expect packed_bits("fast.hfk") == [0x3801]

    unknown = run_command("pack fast.txt -o fast.hfk --rate 25")
    expect unknown.exit_code == 2 and unknown.stderr.contains("must be 29.97 or 59.94")
  })
}

test "pack needs labels to read, and won't write over them" with scenarios {
  with_tool(() => {
    expect run_command("pack x -o x.hfk") == refusal("x: no such file or folder")
    expect run_command("pack show.txt -o ./show.txt") == refusal("--out would overwrite the labels")
    expect read_file("show.txt") == show
  })
}

fn pack_and_audit(labels: Str, options: Str = "") -> CommandResult {
  write_file("labels.txt", labels)
  expect run_command("pack labels.txt -o labels.hfk {options}") == CommandResult {}
  run_command("audit labels.hfk labels.txt")
}

test "audit lists the old and new labels, and exits with 1" with scenarios {
  listed = """
    line 2: 00:10:00;05 -> 00:10:00;00 (-5 frames)
    line 3: 01:00:01;01 -> 01:00:02;00 (+29 frames)
    line 4: 19:00:00;00 -> infinity (too late for a 16-bit float)

    """
  with_tool(() => {
    expect pack_and_audit(show)
      == CommandResult { exit_code: 1, stdout: listed, stderr: "3 of 4 keyframes changed frame\n" }
  })
}

test "audit exits with 0 if nothing moved" with scenarios {
  with_tool(() => {
    expect pack_and_audit("00:01:00;02\n")
      == CommandResult { stderr: "0 of 1 keyframe changed frame\n" }
    expect pack_and_audit("") == CommandResult { stderr: "0 of 0 keyframes changed frame\n" }
  })
}

test "audit takes its rate from the packed file, and counts blank lines" with scenarios {
  with_tool(() => {
    labels = "\n00:00:00;59\n\n00:01:00;04\n00:01:00;05\n00:01:40;46\n00:01:40;47\n"
    expect pack_and_audit(labels, "--rate 59.94").stdout.lines() == [
      "line 5: 00:01:00;05 -> 00:01:00;04 (-1 frame)",
      "line 6: 00:01:40;46 -> 00:01:40;47 (+1 frame)",
    ]
  })
}

test "audit lists nothing if either file is at fault" with scenarios {
  with_tool(() => {
    expect run_command("pack show.txt -o show.hfk") == CommandResult {}
    expect run_command("audit x show.txt") == refusal("x: no such file or folder")
    expect run_command("audit show.txt show.hfk")
      == refusal("show.txt: this isn't a packed keyframe file")

    write_file("skipped.txt", show.replace("19:00", "19:01"))
    expect run_command("audit show.hfk skipped.txt")
      == refusal("skipped.txt:4: drop-frame counting skips this label")

    write_file("short.txt", "00:10:00;05\n")
    expect run_command("audit show.hfk short.txt")
      == refusal("short.txt has 1 keyframe, but show.hfk has 4")
    write_file("long.txt", "{show}00:10:00;05\n")
    expect run_command("audit show.hfk long.txt")
      == refusal("long.txt has 5 keyframes, but show.hfk has 4")

    var damaged = read_file_bytes("show.hfk") else panic("no packed file")
    damaged[14] ^= 1
    write_file("show.hfk", damaged)
    expect run_command("audit show.hfk show.txt")
      == refusal("show.hfk: the file is damaged: its checksum doesn't match")
  })
}

test "a reader that goes away ends the audit with 141" with scenarios {
  with_tool(() => {
    expect run_command("pack show.txt -o show.hfk") == CommandResult {}
    process = start_command("audit show.hfk show.txt")
    process.close_output()
    expect process.wait_for_exit(1m) == 141
  })
}

test "whatever fails, the packed file is the old one or the new one" with scenarios {
  with_tool(() => {
    expect run_command("pack show.txt -o show.hfk --rate 59.94") == CommandResult {}
    check_all_or_nothing("pack show.txt -o show.hfk")
  })
}

table Concurrent | arguments: Str {
  pack           | "pack show.txt -o show.hfk"
  pack_fast      | "pack show.txt -o show.hfk --rate 59.94"
  audit          | "audit show.hfk show.txt"
}

test "two commands at once act as if one ran after the other" (
  first: Concurrent,
  second: Concurrent,
) with scenarios {
  with_tool(() => check_concurrent(first.arguments, second.arguments))
}
