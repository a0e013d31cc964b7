// What `pack` may write over, and which of its refusals comes first.

import file_details
import server/scenarios {
  CommandResult, check_all_or_nothing, check_concurrent, main_host, read_file, read_file_bytes,
  run_command, write_file,
}
import ../main {
  expect_refusal, missing, packed_bits, refusal, run_changing_nothing, show_bits, skips, with_tool,
}

const two_labels = "00:00:01;00\n00:10:00;05\n"

const not_drop_frame = "this label isn't drop-frame, which has a semicolon before the frames"
const invalid = "the path or the operation is invalid"
const not_replaced = "won't replace a file that isn't a packed keyframe file"

// An output starts with some or all of "HFKF", and then has any bytes at all.
type MagicBytes = Int where 0 <= it <= 4

table OutName | text: Str {
  packed      | "out.hfk"
  labels      | "./b.txt"
  movie       | "Café show.mov"
}

// `loop` is a link to itself, so the system can't say whether it's the same as another file.
table Fault        | arguments: Str                        | message: Str {
  out_is_both      | "bad -o bad --starts bad"             | "--out would overwrite the labels"
  out_is_starts    | "bad -o ./worse --starts worse"       | "--out would overwrite the starts"
  out_is_no_starts | "show.txt -o empty --starts empty"    | "--out would overwrite the starts"
  bad_and_starts   | "bad -o empty --starts ./empty"       | "--out would overwrite the starts"
  looped_labels    | "loop -o notes --starts notes"        | "--out would overwrite the starts"
  bad_labels       | "bad -o notes --starts worse"         | "bad:1: {skips}"
  non_drop_labels  | "non_drop -o notes --starts bad"      | "non_drop:2: {not_drop_frame}"
  missing_labels   | "x -o notes --starts worse"           | "x: {missing}"
  bad_and_looped   | "bad -o notes --starts loop"          | "bad:1: {skips}"
  bad_starts       | "show.txt -o notes --starts worse"    | "worse:2: {skips}"
  bad_starts_only  | "show.txt -o new --starts worse"      | "worse:2: {skips}"
  missing_starts   | "show.txt -o notes --starts x"        | "x: {missing}"
  looped_out       | "show.txt -o loop --starts worse"     | "worse:2: {skips}"
  looped_out_only  | "show.txt -o loop --starts empty"     | "loop: {invalid}"
  other_file       | "show.txt -o notes --starts show.txt" | "notes: {not_replaced}"
}

table Concurrent | arguments: Str {
  pack           | "pack show.txt -o show.hfk"
  pack_fast      | "pack show.txt -o show.hfk --rate 59.94"
  pack_starts    | "pack show.txt -o show.hfk --starts show.txt"
  audit          | "audit show.hfk show.txt"
}

test "pack needs labels to read, and won't write over them" with scenarios {
  with_tool(() => {
    expect_refusal("pack x -o x.hfk", "x: {missing}")
    expect_refusal("pack show.txt -o ./show.txt", "--out would overwrite the labels")
  })
}

// The file of starts is empty, so only the check that it's the output protects it.
test "whichever file operation fails, the starts aren't overwritten" with scenarios {
  operation = each(0..=25)
  with_tool(() => {
    write_file("starts.txt", "")
    main_host().edit_disk(disk => { disk.failing_calls = [operation] })
    outcome = run_command("pack show.txt -o starts.txt --starts starts.txt")
    expect outcome.exit_code == 2 and read_file("starts.txt") == ""
    if operation == 25 {
      expect outcome == refusal("--out would overwrite the starts")
    }
  })
}

test "pack won't replace another file of labels, but replaces an empty file" with scenarios {
  with_tool(() => {
    write_file("a.txt", two_labels)
    write_file("b.txt", "01:00:01;01\n")
    expect_refusal("pack a.txt -o b.txt", "b.txt: {not_replaced}")

    write_file("empty.out", "")
    expect run_command("pack b.txt -o empty.out") == CommandResult {}
    expect run_command("audit empty.out b.txt") == CommandResult {
      exit_code: 1,
      stdout: "line 1: 01:00:01;01 -> 01:00:02;00 (+29 frames)\n",
      stderr: "1 of 1 keyframe changed frame at 29.97 fps\n",
    }
  })
}

test "pack mends a damaged file that starts with HFKF, but not a shorter one" with scenarios {
  with_tool(() => {
    write_file("a.txt", two_labels)
    write_file("damaged.hfk", "HFKF")
    expect run_command("pack a.txt -o damaged.hfk") == CommandResult {}
    expect run_command("audit damaged.hfk a.txt") == CommandResult {
      exit_code: 1,
      stdout: "line 2: 00:10:00;05 -> 00:10:00;00 (-5 frames)\n",
      stderr: "1 of 2 keyframes changed frame at 29.97 fps\n",
    }

    write_file("short.hfk", "HFK")
    expect_refusal("pack a.txt -o short.hfk", "short.hfk: {not_replaced}")
  })
}

test "whatever its name, a file is replaced just if it's empty or starts with HFKF" (
  name: OutName,
  magic_bytes: MagicBytes,
  rest: List<u8>,
) with scenarios {
  contents = concat(["HFKF".bytes[..magic_bytes], rest])
  with_tool(() => {
    write_file(name.text, contents)
    outcome = run_command("pack show.txt -o '{name.text}'")
    if contents.is_empty() or contents.starts_with("HFKF") {
      expect outcome == CommandResult {}
      expect packed_bits(name.text) == show_bits
    } else {
      expect outcome == refusal("{name.text}: {not_replaced}")
      expect read_file_bytes(name.text) == contents
    }
  })
}

test "an output that can't be read is left alone, unless it's empty" with scenarios {
  contents = each("", "HFKF", two_labels)
  with_tool(() => {
    write_file("out", contents)
    main_host().run_function(() => file_details.chmod("out", 0o200))
    outcome = run_command("pack show.txt -o out")
    if contents.is_empty() {
      expect outcome == CommandResult {}
      expect packed_bits("out") == show_bits
    } else {
      expect outcome == refusal("out: access is denied")
      expect read_file("out") == contents
    }
  })
}

test "whichever file operation fails, another file of labels is left alone" with scenarios {
  operation = each(0..=25)
  with_tool(() => {
    write_file("b.txt", two_labels)
    main_host().edit_disk(disk => { disk.failing_calls = [operation] })
    outcome = run_changing_nothing("pack show.txt -o b.txt")
    expect outcome.exit_code == 2 and outcome.stdout == ""

    // So none was left out.
    if operation == 25 { expect outcome == refusal("b.txt: {not_replaced}") }
  })
}

test "a fault in the labels is reported before an output that can't be replaced" with scenarios {
  with_tool(() => {
    write_file("a.txt", "00:00:01;00\n00:01:00;00\n")
    write_file("b.txt", "01:00:01;01\n")
    expect_refusal("pack a.txt -o a.txt", "--out would overwrite the labels")
    expect_refusal("pack a.txt -o b.txt", "a.txt:2: {skips}")
    expect_refusal("pack x -o b.txt", "x: {missing}")
  })
}

test "pack reports the first of its refusals, and changes no file" with scenarios {
  fault = each(Fault.all)
  with_tool(() => {
    write_file("bad", "00:01:00;00\n")
    write_file("worse", "\n00:01:00;00\n")
    write_file("non_drop", "01:00:01;01\n01:00:02:00\n")
    write_file("notes", "keep me\n")
    write_file("empty", "")
    main_host().run_function(() => file_details.make_symlink("loop", "loop"))
    expect_refusal("pack {fault.arguments}", fault.message)
  })
}

test "whatever fails, the packed file is the old one or the new one" with scenarios {
  options = each("", "--starts starts.txt")
  with_tool(() => {
    expect run_command("pack show.txt -o show.hfk --rate 59.94") == CommandResult {}
    write_file("starts.txt", "01:00:00;00\n")
    check_all_or_nothing("pack show.txt -o show.hfk {options}")
  })
}

test "two commands at once act as if one ran after the other" (
  first: Concurrent,
  second: Concurrent,
) with scenarios {
  with_tool(() => check_concurrent(first.arguments, second.arguments))
}
