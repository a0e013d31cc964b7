// These tests run the real main on a simulated machine.
import server/scenarios {
  CommandResult, check_all_or_nothing, check_concurrent, read_file, read_file_bytes, run_command,
  write_file,
}

const show = "00:00:01;00\n00:10:00;05\n01:00:01;01\n19:00:00;00\n"

fn with_tool(scene: fn()) {
  scenarios.run(main, autostart: false, files: [("show.txt", show)], scene)
}

fn refusal(message: Str) -> CommandResult {
  CommandResult { exit_code: 2, stderr: "keyaudit: {message}\n" }
}

fn packed_bits(path: Str) -> List<u16> {
  packed.decode(read_file_bytes(path) else panic("no packed file")).times.map(time => time.bits)
}

test "pack stores each label's time, in order" with scenarios {
  with_tool(() => {
    expect run_command("pack show.txt -o show.hfk") == CommandResult {}
    expect packed_bits("show.hfk") == [0x3C01, 0x60B0, 0x6B09, 0x7C00]
  })
}

test "blank lines, spaces, CR LF and a byte-order mark are ignored" with scenarios {
  with_tool(() => {
    write_file("loose.txt", "\u{feff}00:00:01;00\r\n\r\n \t\n  00:00:00;00\t\n00:00:01;00")
    expect run_command("pack loose.txt -o loose.hfk") == CommandResult {}
    expect packed_bits("loose.hfk") == [0x3C01, 0, 0x3C01]
  })
}

test "a skipped label is rejected by its line, and nothing is written" with scenarios {
  with_tool(() => {
    write_file("bad.txt", "00:10:00;00\n\n00:11:00;00\n")
    expect run_command("pack bad.txt -o bad.hfk")
      == refusal("bad.txt:3: drop-frame counting skips this label")
    expect read_file_bytes("bad.hfk") is none
  })
}

test "--rate chooses how labels are counted" with scenarios {
  with_tool(() => {
    write_file("fast.txt", "00:00:00;30\n")
    expect run_command("pack fast.txt -o fast.hfk")
      == refusal("fast.txt:1: the hours, minutes, seconds or frames are out of range")
    expect run_command("pack fast.txt -o fast.hfk --rate 59.94") == CommandResult {}
    expect packed_bits("fast.hfk") == [0x3801]

    unknown = run_command("pack fast.txt -o fast.hfk --rate 25")
    expect unknown.exit_code == 2 and unknown.stderr.contains("must be 29.97 or 59.94")
  })
}

test "pack needs labels to read, and won't write over them" with scenarios {
  with_tool(() => {
    expect run_command("pack x -o x.hfk") == refusal("x: no such file or folder")
    expect run_command("pack show.txt -o ./show.txt") == refusal("--out would overwrite the labels")
    expect read_file("show.txt") == show
  })
}

test "whatever fails, the packed file is the old one or the new one" with scenarios {
  with_tool(() => {
    expect run_command("pack show.txt -o show.hfk --rate 59.94") == CommandResult {}
    check_all_or_nothing("pack show.txt -o show.hfk")
  })
}

table Concurrent | arguments: Str {
  pack           | "pack show.txt -o show.hfk"
  pack_fast      | "pack show.txt -o show.hfk --rate 59.94"
}

test "two commands at once act as if one ran after the other" (
  first: Concurrent,
  second: Concurrent,
) with scenarios {
  with_tool(() => check_concurrent(first.arguments, second.arguments))
}
