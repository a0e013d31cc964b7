// What `audit` lists and counts, and which files it refuses.

import server/scenarios { CommandResult, read_file_bytes, run_command, write_file }
import ../main {
  expect_refusal, file_of, missing, pack_and_audit, packed_bits, show, skips, with_tool,
}

table RateChoice | option: Str    | fps: Str {
  forgotten      | ""             | "29.97"
  slow           | "--rate 29.97" | "29.97"
  fast           | "--rate 59.94" | "59.94"
}

// The model's labels, worked by hand: each one's frame, its stored time, and where that lands.
table Sample | label: Str    | frame: Int | bits: u16 | landing: Sample? {
  one_second | "00:00:01;00" | 30         | 0x3C01    | :one_second
  ten        | "00:10:00;00" | 17_982     | 0x60B0    | :ten
  after_ten  | "00:10:00;01" | 17_983     | 0x60B0    | :ten
  too_late   | "19:00:00;00" | 2_049_948  | 0x7C00    | none
}

table Layout | before: Str | after: Str {
  plain      | ""          | "\n"
  windows    | ""          | "\r\n"
  padded     | " \t"       | "\t \n"
  spaced     | "\n \r\n"   | "\n"
}

// A keyframe that was packed from `stored`, and is audited against `original`.
data Row { stored: Sample, original: Sample, layout: Layout }
type Rows = List<Row> where it.size <= 12

fn plain_change(row: Row) -> Text? {
  landing = row.stored.landing else return "infinity (too late for a 16-bit float)"
  shift = landing.frame - row.original.frame
  if shift == 0 { return none }
  sign = if shift > 0 { "+" } else { "" }
  "{landing.label} ({sign}{shift} {if shift.abs() == 1 { "frame" } else { "frames" }})"
}

test "audit lists the old and new labels, and exits with 1" with scenarios {
  listed = """
    line 2: 00:10:00;05 -> 00:10:00;00 (-5 frames)
    line 3: 01:00:01;01 -> 01:00:02;00 (+29 frames)
    line 4: 19:00:00;00 -> infinity (too late for a 16-bit float)

    """
  with_tool(() => {
    expect pack_and_audit(show) == CommandResult {
      exit_code: 1,
      stdout: listed,
      stderr: "3 of 4 keyframes changed frame at 29.97 fps\n",
    }
  })
}

test "audit lists an untidy file's keyframes by line, even repeats" with scenarios {
  labels = "\u{feff} 00:28:59;29\t\r\n\r\n18:12:00;02\r\n \r\n18:12:00;03\r\n"
    + "00:00:01;00\r\n00:28:59;29"
  listed = """
    line 1: 00:28:59;29 -> 00:29:00;02 (+1 frame)
    line 3: 18:12:00;02 -> 18:11:44;01 (-479 frames)
    line 5: 18:12:00;03 -> infinity (too late for a 16-bit float)
    line 7: 00:28:59;29 -> 00:29:00;02 (+1 frame)

    """
  with_tool(() => {
    expect pack_and_audit(labels) == CommandResult {
      exit_code: 1,
      stdout: listed,
      stderr: "4 of 5 keyframes changed frame at 29.97 fps\n",
    }

    write_file("short.txt", "01:00:01;01\n")
    expect_refusal("audit labels.hfk short.txt", "short.txt has 1 keyframe, but labels.hfk has 5")
  })
}

test "audit exits with 0 if nothing moved" with scenarios {
  with_tool(() => {
    expect pack_and_audit("00:01:00;02\n")
      == CommandResult { stderr: "0 of 1 keyframe changed frame at 29.97 fps\n" }
    expect pack_and_audit("")
      == CommandResult { stderr: "0 of 0 keyframes changed frame at 29.97 fps\n" }
  })
}

test "audit takes its rate from the packed file, and counts blank lines" with scenarios {
  with_tool(() => {
    labels = "\n00:00:00;59\n\n00:01:00;04\n00:01:00;05\n00:01:40;46\n00:01:40;47\n"
    expect pack_and_audit(labels, "--rate 59.94").stdout.lines() == [
      "line 5: 00:01:00;05 -> 00:01:00;04 (-1 frame)",
      "line 6: 00:01:40;46 -> 00:01:40;47 (+1 frame)",
    ]
  })
}

test "audit goes by the stored times, even if the labels were edited since" with scenarios {
  with_tool(() => {
    write_file("then.txt", "00:00:02;00\n00:10:00;05\n")
    expect run_command("pack then.txt -o then.hfk") == CommandResult {}

    write_file("now.txt", "00:00:01;00\n00:10:00;00\n")
    expect run_command("audit then.hfk now.txt") == CommandResult {
      exit_code: 1,
      stdout: "line 1: 00:00:01;00 -> 00:00:02;00 (+30 frames)\n",
      stderr: "1 of 2 keyframes changed frame at 29.97 fps\n",
    }
  })
}

test "pack and audit agree with a plain model" (rows: Rows, has_mark: Bool) with scenarios {
  var stored: Text = if has_mark { "\u{feff}" } else { "" }
  var originals = copy stored, listed = "", moved = 0
  for row in rows {
    stored.add("{row.layout.before}{row.stored.label}{row.layout.after}")
    originals.add("{row.layout.before}{row.original.label}{row.layout.after}")
    if plain_change(row) is some(change) {
      listed.add("line {originals.count("\n")}: {row.original.label} -> {change}\n")
      moved += 1
    }
  }

  with_tool(() => {
    write_file("stored.txt", stored)
    expect run_command("pack stored.txt -o stored.hfk") == CommandResult {}
    expect packed_bits("stored.hfk") == rows.map(row => row.stored.bits)

    write_file("originals.txt", originals)
    total = rows.size.with_noun("keyframe", "keyframes")
    expect run_command("audit stored.hfk originals.txt") == CommandResult {
      exit_code: if moved == 0 { 0 } else { 1 },
      stdout: listed,
      stderr: "{moved} of {total} changed frame at 29.97 fps\n",
    }
  })
}

test "the closing count shows that an audit was clean at a rate that wasn't meant" with scenarios {
  labels = file_of("00:00:40;01 00:00:40;02 00:00:41;10 00:00:50;20")
  listed = """
    line 2: 00:00:40;02 -> 00:00:40;01 (-1 frame)
    line 3: 00:00:41;10 -> 00:00:41;11 (+1 frame)
    line 4: 00:00:50;20 -> 00:00:50;19 (-1 frame)

    """
  with_tool(() => {
    expect pack_and_audit(labels)
      == CommandResult { stderr: "0 of 4 keyframes changed frame at 29.97 fps\n" }
    expect pack_and_audit(labels, "--rate 59.94") == CommandResult {
      exit_code: 1,
      stdout: listed,
      stderr: "3 of 4 keyframes changed frame at 59.94 fps\n",
    }
  })
}

// These labels are good at both rates, so only the closing count can show which was used.
test "every audit ends with its count and the rate that was packed" (
  samples: List<Sample>,
  choice: RateChoice,
  has_starts: Bool,
) with scenarios {
  labels = samples.map(sample => sample.label).join("\n")
  starts = if has_starts { "--starts labels.txt" } else { "" }
  with_tool(() => {
    audited = pack_and_audit(labels, "{choice.option} {starts}")
    moved = audited.stdout.count("\n").with_commas()
    total = samples.size.with_noun("keyframe", "keyframes")
    expect audited.stderr == "{moved} of {total} changed frame at {choice.fps} fps\n"
  })
}

test "audit lists nothing if either file is at fault" with scenarios {
  with_tool(() => {
    expect run_command("pack show.txt -o show.hfk") == CommandResult {}
    expect_refusal("audit x show.txt", "x: {missing}")
    expect_refusal("audit show.txt show.hfk", "show.txt: this isn't a packed keyframe file")

    write_file("skipped.txt", show.replace("19:00", "19:01"))
    expect_refusal("audit show.hfk skipped.txt", "skipped.txt:4: {skips}")

    write_file("short.txt", "00:10:00;05\n")
    expect_refusal("audit show.hfk short.txt", "short.txt has 1 keyframe, but show.hfk has 4")
    write_file("long.txt", "{show}00:10:00;05\n")
    expect_refusal("audit show.hfk long.txt", "long.txt has 5 keyframes, but show.hfk has 4")

    var damaged = read_file_bytes("show.hfk") else panic("no packed file")
    damaged[14] ^= 1
    write_file("show.hfk", damaged)
    expect_refusal(
      "audit show.hfk show.txt",
      "show.hfk: the file is damaged: its checksum doesn't match",
    )
  })
}

test "a packed file is refused for the first thing that's wrong with it" with scenarios {
  version = "the file is of a version that this program can't read"
  rate = "the file's frame rate is neither 29.97 nor 59.94"
  size = "the file is cut short, or its size doesn't match its count of keyframes"
  checksum = "the file is damaged: its checksum doesn't match"
  (file, message) = each(
    (concat(["HFKF", [3, 25], [0; 12]]), version),
    (concat(["HFKF", [3, 25], [0; 11]]), size),  // It's smaller than any packed file.
    (concat(["HFKF", [2, 25]]), rate),
    (concat(["HFKF", [1, 25, 4], [0; 19]]), rate),
    (concat(["HFKF", [1, 30, 1], [0; 7], [0x09, 0x6B], [0; 4]]), checksum),
  )

  with_tool(() => {
    write_file("bad.hfk", file)
    expect_refusal("audit bad.hfk show.txt", "bad.hfk: {message}")
  })
}
