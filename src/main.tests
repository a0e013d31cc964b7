// These tests run the real main on a simulated machine.
import file_details
import sim
import tasks
import server/scenarios {
  CommandResult, check_all_or_nothing, check_concurrent, main_host, read_file, read_file_bytes,
  run_command, start_command, write_file,
}

const show = "00:00:01;00\n00:10:00;05\n01:00:01;01\n19:00:00;00\n"
const show_bits: List<u16> = [0x3C01, 0x60B0, 0x6B09, 0x7C00]
const two_labels = "00:00:01;00\n00:10:00;05\n"

const skips = "drop-frame counting skips this label"
const malformed = "expected a label of the form HH:MM:SS;FF"
const not_drop_frame = "this label isn't drop-frame, which has a semicolon before the frames"
const out_of_range = "the hours, minutes, seconds or frames are out of range"
const missing = "no such file or folder"
const invalid = "the path or the operation is invalid"
const not_replaced = "won't replace a file that isn't a packed keyframe file"

// Runs the scene on a machine that has the program, and `show` in show.txt.
fn with_tool(scene: fn()) {
  scenarios.run(main, autostart: false, files: [("show.txt", show)], scene)
}

// A file with these labels, one to a line.
fn file_of(labels: Str) -> Text { "{labels.replace(" ", "\n")}\n" }

fn packed_bits(path: Str) -> List<u16> {
  packed.decode(read_file_bytes(path) else panic("no packed file")).times.map(time => time.bits)
}

// Runs a command that mustn't add, change or remove any file.
fn run_changing_nothing(arguments: Str) -> CommandResult {
  before = main_host().edit_disk(disk => copy disk.files)
  outcome = run_command(arguments)
  expect main_host().edit_disk(disk => copy disk.files) == before
  outcome
}

fn refusal(message: Str) -> CommandResult {
  CommandResult { exit_code: 2, stderr: "keyaudit: {message}\n" }
}

fn expect_refusal(arguments: Str, message: Str) {
  expect run_changing_nothing(arguments) == refusal(message)
}

// Writes labels.txt and any starts.txt, packs them to labels.hfk, and audits that.
fn pack_and_audit(labels: Str, options: Str = "", starts: Str? = none) -> CommandResult {
  write_file("labels.txt", labels)
  var command = "pack labels.txt -o labels.hfk {options}"
  if starts is some(text) {
    write_file("starts.txt", text)
    command.add(" --starts starts.txt")
  }

  expect run_command(command) == CommandResult {}
  run_command("audit labels.hfk labels.txt")
}

// Checks that these starts move no keyframe, and that they're the plan on whole seconds.
fn expect_round_plan(labels: Str, starts: Str, options: Str = "") {
  audited = pack_and_audit(labels, options, starts)
  expect audited.exit_code == 0 and audited.stdout == ""
  expect run_command("plan --whole-seconds labels.txt {options}")
    == CommandResult { stdout: starts }
}

test "pack stores each label's time, in order" with scenarios {
  with_tool(() => {
    expect run_command("pack show.txt -o show.hfk") == CommandResult {}
    expect packed_bits("show.hfk") == show_bits
  })
}

test "blank lines, spaces, CR LF and a byte-order mark are ignored" with scenarios {
  with_tool(() => {
    write_file("loose.txt", "\u{feff}00:00:01;00\r\n\r\n \t\n  00:00:00;00\t\n00:00:01;00")
    expect run_command("pack loose.txt -o loose.hfk") == CommandResult {}
    expect packed_bits("loose.hfk") == [0x3C01, 0, 0x3C01]
  })
}

// The first read takes 4,096 bytes, so it ends before, inside or after the first label or its CR
// LF.
test "a line is read whole, wherever a read ends" with scenarios {
  padding = each(4082, 4083, 4084, 4085, 4086, 4090, 4095, 4096, 200_000)
  with_tool(() => {
    expect pack_and_audit("{" ".repeat(padding)}00:10:00;05\r\n00:10:00;01").stdout.lines() == [
      "line 1: 00:10:00;05 -> 00:10:00;00 (-5 frames)",
      "line 2: 00:10:00;01 -> 00:10:00;00 (-1 frame)",
    ]
  })
}

test "any amount of white space may follow a label, but nothing else" with scenarios {
  padding = " \t".repeat(each(0, 1, 100_000))
  with_tool(() => {
    expect pack_and_audit("00:00:01;00{padding}\n{padding}").exit_code == 0
    expect packed_bits("labels.hfk") == [0x3C01]

    write_file("bad.txt", "00:00:01;00{padding}x")
    expect_refusal("pack bad.txt -o bad.hfk", "bad.txt:1: {malformed}")
  })
}

test "part of a byte-order mark is a bad line" with scenarios {
  mark = "\u{feff}".bytes[..each(1, 2)]
  with_tool(() => {
    write_file("bad.txt", mark)
    expect_refusal("pack bad.txt -o bad.hfk", "bad.txt:1: {malformed}")
  })
}

test "a skipped label is rejected by its line, and nothing is written" with scenarios {
  with_tool(() => {
    write_file("bad.txt", "00:10:00;00\n\n00:11:00;00\n")
    expect_refusal("pack bad.txt -o bad.hfk", "bad.txt:3: {skips}")
  })
}

table BadText | text: Str                  | problem: timecode.Problem {
  non_drop    | "01:00:00:00"              | :non_drop
  cut_short   | "00:00:01;0"               | :malformed
  extra_digit | "00:00:01;000"             | :malformed
  split       | "00:00:01; 00"             | :malformed
  two_labels  | "00:00:01;00 00:01:00;00"  | :malformed
  lone_cr     | "00:00:01;00\r00:00:02;00" | :malformed
  late_mark   | "\u{feff}00:00:01;00"      | :malformed
  comment     | "# 00:00:01;00"            | :malformed
  hour_24     | "24:00:00;00"              | :out_of_range
  skipped     | "00:01:00;01"              | :skipped
}

// The other lines match show.hfk, so an audit that passed over the bad one would list something.
test "a line that isn't one label stops pack and audit, even as the last line" with scenarios {
  bad = each(BadText.all)
  ending = each("", "\n", "\nanother bad line\n")
  with_tool(() => {
    expect run_command("pack show.txt -o show.hfk") == CommandResult {}

    write_file("bad.txt", "{show}{bad.text}{ending}")
    expect_refusal("audit show.hfk bad.txt", "bad.txt:5: {bad.problem.message}")
    expect_refusal("pack bad.txt -o show.hfk", "bad.txt:5: {bad.problem.message}")
  })
}

test "--rate chooses how labels are counted" with scenarios {
  with_tool(() => {
    write_file("fast.txt", "00:00:00;30\n")
    expect_refusal("pack fast.txt -o fast.hfk", "fast.txt:1: {out_of_range}")
    expect run_command("pack fast.txt -o fast.hfk --rate 59.94") == CommandResult {}
    expect packed_bits("fast.hfk") == [0x3801]

    unknown = run_command("pack fast.txt -o fast.hfk --rate 25")
    expect unknown.exit_code == 2 and unknown.stderr.contains("must be 29.97 or 59.94")
  })
}

test "pack needs labels to read, and won't write over them" with scenarios {
  with_tool(() => {
    expect_refusal("pack x -o x.hfk", "x: {missing}")
    expect_refusal("pack show.txt -o ./show.txt", "--out would overwrite the labels")
  })
}

test "pack won't replace another file of labels, but replaces an empty file" with scenarios {
  with_tool(() => {
    write_file("a.txt", two_labels)
    write_file("b.txt", "01:00:01;01\n")
    expect_refusal("pack a.txt -o b.txt", "b.txt: {not_replaced}")

    write_file("empty.out", "")
    expect run_command("pack b.txt -o empty.out") == CommandResult {}
    expect run_command("audit empty.out b.txt") == CommandResult {
      exit_code: 1,
      stdout: "line 1: 01:00:01;01 -> 01:00:02;00 (+29 frames)\n",
      stderr: "1 of 1 keyframe changed frame at 29.97 fps\n",
    }
  })
}

test "pack mends a damaged file that starts with HFKF, but not a shorter one" with scenarios {
  with_tool(() => {
    write_file("a.txt", two_labels)
    write_file("damaged.hfk", "HFKF")
    expect run_command("pack a.txt -o damaged.hfk") == CommandResult {}
    expect run_command("audit damaged.hfk a.txt") == CommandResult {
      exit_code: 1,
      stdout: "line 2: 00:10:00;05 -> 00:10:00;00 (-5 frames)\n",
      stderr: "1 of 2 keyframes changed frame at 29.97 fps\n",
    }

    write_file("short.hfk", "HFK")
    expect_refusal("pack a.txt -o short.hfk", "short.hfk: {not_replaced}")
  })
}

test "a fault in the labels is reported before an output that can't be replaced" with scenarios {
  with_tool(() => {
    write_file("a.txt", "00:00:01;00\n00:01:00;00\n")
    write_file("b.txt", "01:00:01;01\n")
    expect_refusal("pack a.txt -o a.txt", "--out would overwrite the labels")
    expect_refusal("pack a.txt -o b.txt", "a.txt:2: {skips}")
    expect_refusal("pack x -o b.txt", "x: {missing}")
  })
}

// An output starts with some or all of "HFKF", and then has any bytes at all.
type MagicBytes = Int where 0 <= it <= 4

table OutName | text: Str {
  packed      | "out.hfk"
  labels      | "./b.txt"
  movie       | "Café show.mov"
}

test "whatever its name, a file is replaced just if it's empty or starts with HFKF" (
  name: OutName,
  magic_bytes: MagicBytes,
  rest: List<u8>,
) with scenarios {
  contents = concat(["HFKF".bytes[..magic_bytes], rest])
  with_tool(() => {
    write_file(name.text, contents)
    outcome = run_command("pack show.txt -o '{name.text}'")
    if contents.is_empty() or contents.starts_with("HFKF") {
      expect outcome == CommandResult {}
      expect packed_bits(name.text) == show_bits
    } else {
      expect outcome == refusal("{name.text}: {not_replaced}")
      expect read_file_bytes(name.text) == contents
    }
  })
}

test "an output that can't be read is left alone, unless it's empty" with scenarios {
  contents = each("", "HFKF", two_labels)
  with_tool(() => {
    write_file("out", contents)
    main_host().run_function(() => file_details.chmod("out", 0o200))
    outcome = run_command("pack show.txt -o out")
    if contents.is_empty() {
      expect outcome == CommandResult {}
      expect packed_bits("out") == show_bits
    } else {
      expect outcome == refusal("out: access is denied")
      expect read_file("out") == contents
    }
  })
}

test "whichever file operation fails, another file of labels is left alone" with scenarios {
  operation = each(0..=25)
  with_tool(() => {
    write_file("b.txt", two_labels)
    main_host().edit_disk(disk => { disk.failing_calls = [operation] })
    outcome = run_changing_nothing("pack show.txt -o b.txt")
    expect outcome.exit_code == 2 and outcome.stdout == ""

    // So none was left out.
    if operation == 25 { expect outcome == refusal("b.txt: {not_replaced}") }
  })
}

test "audit lists the old and new labels, and exits with 1" with scenarios {
  listed = """
    line 2: 00:10:00;05 -> 00:10:00;00 (-5 frames)
    line 3: 01:00:01;01 -> 01:00:02;00 (+29 frames)
    line 4: 19:00:00;00 -> infinity (too late for a 16-bit float)

    """
  with_tool(() => {
    expect pack_and_audit(show) == CommandResult {
      exit_code: 1,
      stdout: listed,
      stderr: "3 of 4 keyframes changed frame at 29.97 fps\n",
    }
  })
}

test "audit lists an untidy file's keyframes by line, even repeats" with scenarios {
  labels = "\u{feff} 00:28:59;29\t\r\n\r\n18:12:00;02\r\n \r\n18:12:00;03\r\n"
    + "00:00:01;00\r\n00:28:59;29"
  listed = """
    line 1: 00:28:59;29 -> 00:29:00;02 (+1 frame)
    line 3: 18:12:00;02 -> 18:11:44;01 (-479 frames)
    line 5: 18:12:00;03 -> infinity (too late for a 16-bit float)
    line 7: 00:28:59;29 -> 00:29:00;02 (+1 frame)

    """
  with_tool(() => {
    expect pack_and_audit(labels) == CommandResult {
      exit_code: 1,
      stdout: listed,
      stderr: "4 of 5 keyframes changed frame at 29.97 fps\n",
    }

    write_file("short.txt", "01:00:01;01\n")
    expect_refusal("audit labels.hfk short.txt", "short.txt has 1 keyframe, but labels.hfk has 5")
  })
}

test "audit exits with 0 if nothing moved" with scenarios {
  with_tool(() => {
    expect pack_and_audit("00:01:00;02\n")
      == CommandResult { stderr: "0 of 1 keyframe changed frame at 29.97 fps\n" }
    expect pack_and_audit("")
      == CommandResult { stderr: "0 of 0 keyframes changed frame at 29.97 fps\n" }
  })
}

test "audit takes its rate from the packed file, and counts blank lines" with scenarios {
  with_tool(() => {
    labels = "\n00:00:00;59\n\n00:01:00;04\n00:01:00;05\n00:01:40;46\n00:01:40;47\n"
    expect pack_and_audit(labels, "--rate 59.94").stdout.lines() == [
      "line 5: 00:01:00;05 -> 00:01:00;04 (-1 frame)",
      "line 6: 00:01:40;46 -> 00:01:40;47 (+1 frame)",
    ]
  })
}

test "the closing count shows that an audit was clean at a rate that wasn't meant" with scenarios {
  labels = file_of("00:00:40;01 00:00:40;02 00:00:41;10 00:00:50;20")
  listed = """
    line 2: 00:00:40;02 -> 00:00:40;01 (-1 frame)
    line 3: 00:00:41;10 -> 00:00:41;11 (+1 frame)
    line 4: 00:00:50;20 -> 00:00:50;19 (-1 frame)

    """
  with_tool(() => {
    expect pack_and_audit(labels)
      == CommandResult { stderr: "0 of 4 keyframes changed frame at 29.97 fps\n" }
    expect pack_and_audit(labels, "--rate 59.94") == CommandResult {
      exit_code: 1,
      stdout: listed,
      stderr: "3 of 4 keyframes changed frame at 59.94 fps\n",
    }
  })
}

table RateChoice | option: Str    | fps: Str {
  forgotten      | ""             | "29.97"
  slow           | "--rate 29.97" | "29.97"
  fast           | "--rate 59.94" | "59.94"
}

// These labels are good at both rates, so only the closing count can show which was used.
test "every audit ends with its count and the rate that was packed" (
  samples: List<Sample>,
  choice: RateChoice,
  has_starts: Bool,
) with scenarios {
  labels = samples.map(sample => sample.label).join("\n")
  starts = if has_starts { "--starts labels.txt" } else { "" }
  with_tool(() => {
    audited = pack_and_audit(labels, "{choice.option} {starts}")
    moved = audited.stdout.count("\n").with_commas()
    total = samples.size.with_noun("keyframe", "keyframes")
    expect audited.stderr == "{moved} of {total} changed frame at {choice.fps} fps\n"
  })
}

test "a label that repeats is packed and listed each time" with scenarios {
  with_tool(() => {
    expect pack_and_audit("00:10:00;05\n00:10:00;05\n").stdout.lines() == [
      "line 1: 00:10:00;05 -> 00:10:00;00 (-5 frames)",
      "line 2: 00:10:00;05 -> 00:10:00;00 (-5 frames)",
    ]
    expect packed_bits("labels.hfk") == [0x60B0, 0x60B0]
  })
}

test "audit goes by the stored times, even if the labels were edited since" with scenarios {
  with_tool(() => {
    write_file("then.txt", "00:00:02;00\n00:10:00;05\n")
    expect run_command("pack then.txt -o then.hfk") == CommandResult {}

    write_file("now.txt", "00:00:01;00\n00:10:00;00\n")
    expect run_command("audit then.hfk now.txt") == CommandResult {
      exit_code: 1,
      stdout: "line 1: 00:00:01;00 -> 00:00:02;00 (+30 frames)\n",
      stderr: "1 of 2 keyframes changed frame at 29.97 fps\n",
    }
  })
}

// The model's labels, worked by hand: each one's frame, its stored time, and where that lands.
table Sample | label: Str    | frame: Int | bits: u16 | landing: Sample? {
  one_second | "00:00:01;00" | 30         | 0x3C01    | :one_second
  ten        | "00:10:00;00" | 17_982     | 0x60B0    | :ten
  after_ten  | "00:10:00;01" | 17_983     | 0x60B0    | :ten
  too_late   | "19:00:00;00" | 2_049_948  | 0x7C00    | none
}

table Layout | before: Str | after: Str {
  plain      | ""          | "\n"
  windows    | ""          | "\r\n"
  padded     | " \t"       | "\t \n"
  spaced     | "\n \r\n"   | "\n"
}

// A keyframe that was packed from `stored`, and is audited against `original`.
data Row { stored: Sample, original: Sample, layout: Layout }
type Rows = List<Row> where it.size <= 12

fn plain_change(row: Row) -> Text? {
  landing = row.stored.landing else return "infinity (too late for a 16-bit float)"
  shift = landing.frame - row.original.frame
  if shift == 0 { return none }
  sign = if shift > 0 { "+" } else { "" }
  "{landing.label} ({sign}{shift} {if shift.abs() == 1 { "frame" } else { "frames" }})"
}

test "pack and audit agree with a plain model" (rows: Rows, has_mark: Bool) with scenarios {
  var stored: Text = if has_mark { "\u{feff}" } else { "" }
  var originals = copy stored, listed = "", moved = 0
  for row in rows {
    stored.add("{row.layout.before}{row.stored.label}{row.layout.after}")
    originals.add("{row.layout.before}{row.original.label}{row.layout.after}")
    if plain_change(row) is some(change) {
      listed.add("line {originals.count("\n")}: {row.original.label} -> {change}\n")
      moved += 1
    }
  }

  with_tool(() => {
    write_file("stored.txt", stored)
    expect run_command("pack stored.txt -o stored.hfk") == CommandResult {}
    expect packed_bits("stored.hfk") == rows.map(row => row.stored.bits)

    write_file("originals.txt", originals)
    total = rows.size.with_noun("keyframe", "keyframes")
    expect run_command("audit stored.hfk originals.txt") == CommandResult {
      exit_code: if moved == 0 { 0 } else { 1 },
      stdout: listed,
      stderr: "{moved} of {total} changed frame at 29.97 fps\n",
    }
  })
}

test "times are stored from their starts, and keep them when labels are edited" with scenarios {
  labels = file_of("01:00:01;01 00:10:00;05 01:10:00;05 01:20:00;00")
    + file_of("01:19:59;29 23:59:59;29 20:00:00;00 01:20:30;07")
  edited = file_of("01:20:01;01 00:10:00;00 01:10:00;00 01:20:00;00")
    + file_of("01:20:00;00 00:00:00;00 20:00:00;00 01:20:30;07")
  starts = "23:00:00;00\n01:20:00;00\n\n01:00:00;00\n22:00:00;00\n01:20:00;00\n"
  with_tool(() => {
    audited = pack_and_audit(labels, starts: starts)
    expect audited.exit_code == 1
      and audited.stdout.lines() == [
        "line 2: 00:10:00;05 -> 00:10:00;00 (-5 frames)",
        "line 3: 01:10:00;05 -> 01:10:00;00 (-5 frames)",
        "line 5: 01:19:59;29 -> 01:20:00;00 (+1 frame)",
        "line 6: 23:59:59;29 -> past the end of the day (+1 frame)",
        "line 7: 20:00:00;00 -> infinity (too late for a 16-bit float)",
      ]

    write_file("edited.txt", edited)
    after_edit = run_command("audit labels.hfk edited.txt")
    expect after_edit.exit_code == 1
      and after_edit.stdout.lines() == [
        "line 1: 01:20:01;01 -> 01:00:01;01 (-35964 frames)",
        "line 6: 00:00:00;00 -> past the end of the day (+2589408 frames)",
        "line 7: 20:00:00;00 -> infinity (too late for a 16-bit float)",
      ]
  })
}

test "infinity begins 65,520 seconds after the start" with scenarios {
  with_tool(() => {
    _ = pack_and_audit(file_of("19:12:00;02 19:12:00;03"), starts: "01:00:00;00")
    expect packed_bits("labels.hfk") == [0x7BFF, 0x7C00]
  })
}

test "starts that no keyframe is measured from leave the file as it is without" with scenarios {
  starts = each("", "\u{feff} \r\n\n", "00:00:00;00\n", "19:00:00;01\n")
  with_tool(() => {
    expect run_command("pack show.txt -o show.hfk") == CommandResult {}
    _ = pack_and_audit(show, starts: starts)
    expect read_file_bytes("labels.hfk") is some(file) and file == read_file_bytes("show.hfk")
  })
}

test "starts are read as labels are, at the same rate" with scenarios {
  with_tool(() => {
    _ = pack_and_audit("01:00:01;59", "--rate 59.94", starts: "\u{feff} 01:00:00;59\t\r\n")
    expect packed_bits("labels.hfk") == [0x3C01]

    write_file("show.txt", "01:01:10;03\n")
    write_file("starts.txt", "01:00:00;00\n01:01:00;02\n")
    write_file("notes.txt", "keep me\n")
    expect_refusal(
      "pack show.txt -o notes.txt --rate 59.94 --starts starts.txt",
      "starts.txt:2: {skips}",
    )
  })
}

// `loop` is a link to itself, so the system can't say whether it's the same as another file.
table Fault        | arguments: Str                        | message: Str {
  out_is_both      | "bad -o bad --starts bad"             | "--out would overwrite the labels"
  out_is_starts    | "bad -o ./worse --starts worse"       | "--out would overwrite the starts"
  out_is_no_starts | "show.txt -o empty --starts empty"    | "--out would overwrite the starts"
  bad_and_starts   | "bad -o empty --starts ./empty"       | "--out would overwrite the starts"
  looped_labels    | "loop -o notes --starts notes"        | "--out would overwrite the starts"
  bad_labels       | "bad -o notes --starts worse"         | "bad:1: {skips}"
  non_drop_labels  | "non_drop -o notes --starts bad"      | "non_drop:2: {not_drop_frame}"
  missing_labels   | "x -o notes --starts worse"           | "x: {missing}"
  bad_and_looped   | "bad -o notes --starts loop"          | "bad:1: {skips}"
  bad_starts       | "show.txt -o notes --starts worse"    | "worse:2: {skips}"
  bad_starts_only  | "show.txt -o new --starts worse"      | "worse:2: {skips}"
  missing_starts   | "show.txt -o notes --starts x"        | "x: {missing}"
  looped_out       | "show.txt -o loop --starts worse"     | "worse:2: {skips}"
  looped_out_only  | "show.txt -o loop --starts empty"     | "loop: {invalid}"
  other_file       | "show.txt -o notes --starts show.txt" | "notes: {not_replaced}"
}

test "pack reports the first of its refusals, and changes no file" with scenarios {
  fault = each(Fault.all)
  with_tool(() => {
    write_file("bad", "00:01:00;00\n")
    write_file("worse", "\n00:01:00;00\n")
    write_file("non_drop", "01:00:01;01\n01:00:02:00\n")
    write_file("notes", "keep me\n")
    write_file("empty", "")
    main_host().run_function(() => file_details.make_symlink("loop", "loop"))
    expect_refusal("pack {fault.arguments}", fault.message)
  })
}

// The file of starts is empty, so only the check that it's the output protects it.
test "whichever file operation fails, the starts aren't overwritten" with scenarios {
  operation = each(0..=25)
  with_tool(() => {
    write_file("starts.txt", "")
    main_host().edit_disk(disk => { disk.failing_calls = [operation] })
    outcome = run_command("pack show.txt -o starts.txt --starts starts.txt")
    expect outcome.exit_code == 2 and read_file("starts.txt") == ""
    if operation == 25 {
      expect outcome == refusal("--out would overwrite the starts")
    }
  })
}

test "plan prints the starts that are needed, earliest first, and changes no file" with scenarios {
  labels = file_of("19:30:00;00 01:01:11;04 01:00:01;01 01:00:00;00 01:01:11;03")
    + file_of("00:00:30;00 01:00:01;01 01:00:45;10 19:30:10;03")
  with_tool(() => {
    write_file("labels.txt", labels)
    expect run_changing_nothing("plan labels.txt")
      == CommandResult { stdout: file_of("01:00:01;01 01:01:11;04 19:30:00;00") }
  })
}

test "a show that's packed with its plan has no moves" with scenarios {
  labels = file_of("10:00:40;03 10:00:00;01 10:00:20;59 10:00:40;02")
    + file_of("10:00:40;01 10:01:00;04 10:02:00;04 10:00:00;01")
  starts = file_of("10:00:00;01 10:00:40;01")
  with_tool(() => {
    expect pack_and_audit(labels, "--rate 59.94", starts)
      == CommandResult { stderr: "0 of 8 keyframes changed frame at 59.94 fps\n" }
    expect run_command("plan labels.txt --rate 59.94") == CommandResult { stdout: starts }
  })
}

test "plan prints nothing if no start is needed, or the labels are at fault" with scenarios {
  with_tool(() => {
    write_file("labels.txt", each("", "00:00:00;00\n01:00:00;00\n"))
    expect run_command("plan labels.txt") == CommandResult {}

    write_file("bad.txt", "{show}00:01:00;00\n")
    expect_refusal("plan bad.txt", "bad.txt:5: {skips}")
    expect_refusal("plan x", "x: {missing}")
  })
}

test "--whole-seconds rounds each start down, and no keyframe moves" with scenarios {
  labels = file_of("19:30:07;29 01:01:11;04 01:00:01;01 01:00:00;00 01:01:11;03")
    + file_of("00:00:30;00 01:00:01;01 01:00:45;10 01:10:00;05 01:25:13;00")
  starts = file_of("01:00:01;00 01:01:11;00 01:10:00;00 01:25:13;00 19:30:07;00")
  with_tool(() => {
    expect_round_plan(labels, starts)
    expect run_command("plan labels.txt --whole-seconds") == CommandResult { stdout: starts }
    expect run_command("plan labels.txt") == CommandResult {
      stdout: file_of("01:00:01;01 01:01:11;04 01:10:00;05 01:25:13;00 19:30:07;29"),
    }

    expect_round_plan(
      file_of("10:00:42;01 23:59:59;59 10:00:10;59"),
      file_of("10:00:10;00 10:00:42;00 23:59:59;00"),
      "--rate 59.94",
    )
  })
}

test "later keyframes are judged from the whole second, and may need no start" with scenarios {
  with_tool(() => {
    expect_round_plan(file_of("01:00:10;29 01:01:15;00"), file_of("01:00:10;00"))
    expect_round_plan(file_of("00:00:30;17 01:00:00;00 00:00:00;00"), "")
    expect_round_plan("", "")
  })
}

test "a whole second that drop-frame counting skips gives way to the one before" with scenarios {
  with_tool(() => {
    expect_round_plan(
      file_of("01:01:00;02 02:09:00;29 03:01:01;01 04:10:00;05 23:59:00;15"),
      file_of("01:00:59;00 02:08:59;00 03:01:01;00 04:10:00;00 23:58:59;00"),
    )

    expect_round_plan(
      file_of("01:01:00;04 02:09:00;59"),
      file_of("01:00:59;00 02:08:59;00"),
      "--rate 59.94",
    )
  })
}

test "--whole-seconds prints nothing if the labels are at fault" with scenarios {
  with_tool(() => {
    write_file("show.txt", file_of("01:00:01;01 01:00:05;30"))
    expect_refusal("plan show.txt --whole-seconds", "show.txt:2: {out_of_range}")
  })
}

test "only plan has --whole-seconds, which takes no value" with scenarios {
  arguments = each("pack show.txt -o new.hfk", "audit show.hfk show.txt")
  with_tool(() => {
    expect run_command("pack show.txt -o show.hfk") == CommandResult {}
    unknown = run_command("{arguments} --unknown")
    expect run_command("{arguments} --whole-seconds") == CommandResult {
      exit_code: 2,
      stderr: unknown.stderr.replace("--unknown", "--whole-seconds"),
    }

    expect read_file_bytes("new.hfk") is none

    with_value = run_command("plan show.txt --whole-seconds=true")
    expect with_value.exit_code == 2 and with_value.stdout == ""
    expect run_command("plan --help").stdout.contains("--whole-seconds")
  })
}

table Repeat  | arguments: Str                                     | option: Str {
  two_starts  | "pack show.txt -o a.hfk --starts s1 --starts s2"   | "--starts"
  same_starts | "pack --starts=s1 show.txt -o a.hfk --starts s1"   | "--starts"
  two_outs    | "pack show.txt -o a.hfk -o b.hfk"                  | "--out"
  both_names  | "pack show.txt --out=a.hfk -oa.hfk"                | "--out"
  pack_rates  | "pack show.txt -o a.hfk --rate 59.94 --rate=29.97" | "--rate"
  plan_rates  | "plan show.txt --rate 59.94 --rate 59.94"          | "--rate"
}

test "an option that takes a value is refused by name if it's given twice" with scenarios {
  repeat = each(Repeat.all)
  with_tool(() => {
    write_file("show.txt", file_of("01:00:01;01 01:00:45;10 01:10:00;05 19:00:00;00"))
    write_file("s1", file_of("01:00:01;01 01:10:00;05"))
    write_file("s2", file_of("19:00:00;00"))
    outcome = run_changing_nothing(repeat.arguments)
    expect outcome.exit_code == 2 and outcome.stdout == ""
    expect outcome.stderr.contains("{repeat.option} was given twice")
  })
}

test "--whole-seconds has no value to lose, so it may be given twice" with scenarios {
  with_tool(() => {
    expect run_command("plan show.txt --whole-seconds --whole-seconds")
      == CommandResult { stdout: file_of("00:10:00;00 01:00:01;00 19:00:00;00") }
  })
}

test "audit lists nothing if either file is at fault" with scenarios {
  with_tool(() => {
    expect run_command("pack show.txt -o show.hfk") == CommandResult {}
    expect_refusal("audit x show.txt", "x: {missing}")
    expect_refusal("audit show.txt show.hfk", "show.txt: this isn't a packed keyframe file")

    write_file("skipped.txt", show.replace("19:00", "19:01"))
    expect_refusal("audit show.hfk skipped.txt", "skipped.txt:4: {skips}")

    write_file("short.txt", "00:10:00;05\n")
    expect_refusal("audit show.hfk short.txt", "short.txt has 1 keyframe, but show.hfk has 4")
    write_file("long.txt", "{show}00:10:00;05\n")
    expect_refusal("audit show.hfk long.txt", "long.txt has 5 keyframes, but show.hfk has 4")

    var damaged = read_file_bytes("show.hfk") else panic("no packed file")
    damaged[14] ^= 1
    write_file("show.hfk", damaged)
    expect_refusal(
      "audit show.hfk show.txt",
      "show.hfk: the file is damaged: its checksum doesn't match",
    )
  })
}

test "a packed file is refused for the first thing that's wrong with it" with scenarios {
  version = "the file is of a version that this program can't read"
  rate = "the file's frame rate is neither 29.97 nor 59.94"
  size = "the file is cut short, or its size doesn't match its count of keyframes"
  checksum = "the file is damaged: its checksum doesn't match"
  (file, message) = each(
    (concat(["HFKF", [3, 25], [0; 12]]), version),
    (concat(["HFKF", [3, 25], [0; 11]]), size),  // It's smaller than any packed file.
    (concat(["HFKF", [2, 25]]), rate),
    (concat(["HFKF", [1, 25, 4], [0; 19]]), rate),
    (concat(["HFKF", [1, 30, 1], [0; 7], [0x09, 0x6B], [0; 4]]), checksum),
  )

  with_tool(() => {
    write_file("bad.hfk", file)
    expect_refusal("audit bad.hfk show.txt", "bad.hfk: {message}")
  })
}

test "a reader that goes away ends the audit or the plan with 141" with scenarios {
  arguments = each("audit show.hfk show.txt", "plan show.txt")
  with_tool(() => {
    expect run_command("pack show.txt -o show.hfk") == CommandResult {}
    process = start_command(arguments)
    process.close_output()
    expect process.wait_for_exit(1m) == 141
  })
}

test "whatever fails, the packed file is the old one or the new one" with scenarios {
  options = each("", "--starts starts.txt")
  with_tool(() => {
    expect run_command("pack show.txt -o show.hfk --rate 59.94") == CommandResult {}
    write_file("starts.txt", "01:00:00;00\n")
    check_all_or_nothing("pack show.txt -o show.hfk {options}")
  })
}

table Concurrent | arguments: Str {
  pack           | "pack show.txt -o show.hfk"
  pack_fast      | "pack show.txt -o show.hfk --rate 59.94"
  pack_starts    | "pack show.txt -o show.hfk --starts show.txt"
  audit          | "audit show.hfk show.txt"
}

test "two commands at once act as if one ran after the other" (
  first: Concurrent,
  second: Concurrent,
) with scenarios {
  with_tool(() => check_concurrent(first.arguments, second.arguments))
}

// A command's result, and the packed file that it leaves.
data Outcome { command: CommandResult, packed: List<u8>? }

fn outcome_of(arguments: Str) -> Outcome {
  Outcome { command: run_command(arguments), packed: read_file_bytes("labels.hfk") }
}

// Writes labels.txt, and a packed file of 500 other keyframes.
fn set_up(labels: Str) {
  write_file("labels.txt", "00:00:02;00\n".repeat(500))
  expect run_command("pack labels.txt -o labels.hfk") == CommandResult {}
  write_file("labels.txt", labels)
}

// The labels take two reads, and the first ends inside a line.
test "labels that are rewritten during a command are all old, all new or refused" with scenarios {
  arguments =
    each("pack labels.txt -o labels.hfk", "audit labels.hfk labels.txt", "plan labels.txt")
  old_labels = "00:00:01;00\n".repeat(500)
  new_labels = "00:10:00;00\n".repeat(each(0, 400, 500, 600))
  operation = each(1..=30)
  with_tool(() => {
    set_up(old_labels)
    with_old = outcome_of(arguments)
    set_up(new_labels)
    with_new = outcome_of(arguments)
    set_up(old_labels)
    untouched = read_file_bytes("labels.hfk")

    (outcome, rewrite) = sim.pause_at_file_operation(
      operation,
      1m,
      () => outcome_of(arguments),
      _ => {
        _ = tasks.sleep(1s)  // A file's time shows a change only once the clock has moved on.
        write_file("labels.txt", new_labels)
      },
    )

    if operation == 30 { expect rewrite is none }  // So no operation was left out.
    if rewrite is none { expect outcome == with_old }
    if outcome != with_old and outcome != with_new {
      expect outcome.packed == untouched
      expect [
        refusal("labels.txt: it's busy"),
        refusal("labels.txt: it has changed since it was read"),
      ].has(outcome.command)
    }
  })
}
