// The command line and its three commands.

must only panic explicitly

import cli
import io
import system
import ./audit
import ./keyframes { BadLine, Keyframe }
import ./output { Output }
import ./packed { Track }
import ./refusal { Refused }
import ./report
import ./second_input { SecondInput, is_one_pipe }
import ./sections
import ./timecode { Rate }

// Files are only read by these, so their claims cover every input.
claim never uses files except [
  packed.read_file,
  keyframes.read_file,
  output.is_disposable,
  io.stat,
  io.is_same_file,
  io.save_or_print,
]

// `pack` is the only way to change a file, and it only saves one whole.
claim never uses io.save_or_print except [output.write]
claim never uses output.write except [run_pack]

// Nothing is saved over a file that has something in it, unless that starts as a packed file does.
claim before io.save_or_print(to, _) {
  to is some(out)
    and (output.has_nothing_to_lose(out) or every contents: List<u8> {
      if io.holds(out.display(), contents) { contents.starts_with("HFKF") }
    })
}

// Nor is it saved over if a standard stream leads to it, since a stream doesn't replace its file.
claim before io.save_or_print(to, _) {
  to is some(out)
    and (output.has_nothing_to_lose(out)
      or (io.is_same_file(out, output.stdout_path) returned false
        and io.is_same_file(out, output.stderr_path) returned false))
}

// Reading a pipe uses it up, so no input is read from the same pipe as an earlier one.
claim before keyframes.read_file(path, _) { is_not_used_up(path) }
claim before packed.read_file(path) { is_not_used_up(path) }

spec fn is_not_used_up(path: Path) -> Bool {
  (every keyframes.read_file(earlier, _) returned _ { are_not_one_pipe(earlier, path) })
    and every packed.read_file(earlier) returned _ { are_not_one_pipe(earlier, path) }
}

// Whether both paths were looked at, and didn't lead to one pipe.
spec fn are_not_one_pipe(first: Path, second: Path) -> Bool {
  any io.stat(first_at) returned first_stat {
    any io.stat(second_at) returned second_stat {
      first_at == first
        and second_at == second
        and not (first_stat is some(a) and second_stat is some(b) and is_one_pipe(a, b))
    }
  }
}

// These follow diff.
const exit_moved: u8 = 1
const exit_trouble: u8 = 2

// Finds the drop-frame keyframes that change frame when their times are stored as 16-bit floats.
type Command =
  | pack(labels: cli.File, PackOptions)        // store the times of a file of labels, one to a line
  | audit(packed: cli.File, labels: cli.File)  // list the keyframes that changed frame
  | plan(labels: cli.File, PlanOptions)        // print starts from which no keyframe changes frame

Command is cli.Cli

data PackOptions {
  out: cli.File,            // the packed file to write
  rate: Rate = :fps_29_97,  // frames per second: 29.97 or 59.94
  starts: cli.File?,        // a file of labels that begin sections, to measure times from
}

PackOptions is cli.Cli {
  out as "-o --out PACKED", rate as "--rate FPS", starts as "--starts STARTS"
}

data PlanOptions {
  rate: Rate = :fps_29_97,  // frames per second: 29.97 or 59.94
  whole_seconds: Bool,      // round each start down to a label that ends in ;00
}

PlanOptions is cli.Cli { rate as "--rate FPS" }

fn read_keyframes(path: Path, rate: Rate) -> List<Keyframe> {
  keyframes.read_file(path, rate) catch BadLine(bad) {
    fail Refused { message: "{path}:{bad.line}: {bad.problem.message}" }
  }
}

// Reads the labels and then any starts, and measures each keyframe's time from its start.
fn read_track(labels: Path, starts: Path?, rate: Rate) -> Track {
  path = starts else return keyframes.to_track(rate, read_keyframes(labels, rate), [])
  starts_input = SecondInput(labels, path)
  originals = read_keyframes(labels, rate)
  start_frames = keyframes.frames_of(read_keyframes(starts_input.path(), rate))
  keyframes.to_track(rate, originals, start_frames)
}

fn run_pack(labels: Path, starts: Path?, out: Path, rate: Rate) -> u8 {
  // Nothing is written over the labels or the starts, or until all of them have been accepted.
  claim before io.save_or_print(to, _) {
    to == some(out)
      and io.is_same_file(labels, out) returned false
      and read_keyframes(labels, rate) returned _
      and if starts is some(path) {
        io.is_same_file(path, out) returned false and read_keyframes(path, rate) returned _
      }
  }

  // What's saved is a packed file of these labels' times from these starts, at this rate.
  claim before output.write(_, file) {
    any packed.encode(track) returned _ {
      packed.holds(file, track)
        and track.rate == rate
        and any keyframes.read_file(from, at_rate) returned originals {
          from == labels and at_rate == rate and match starts {
            some(path) => any keyframes.read_file(starts_from, starts_rate) returned listed {
              starts_from == path
                and starts_rate == rate
                and keyframes.are_stored_in(originals, keyframes.frames_of(listed), track)
            }
            none => keyframes.are_stored_in(originals, [], track)
          }
        }
    }
  }

  claim if succeeds { result == 0 and io.save_or_print returned _ }

  // It fails only to protect a file, for a bad line or one pipe as both inputs, or if a file can't
  // be read or written whole.
  claim if fails {
    io.is_same_file(labels, out) returned true
      or io.is_same_file failed _
      or keyframes.read_file(labels, rate) failed _
      or (starts is some(path)
        and (io.is_same_file(path, out) returned true
          or SecondInput.new(labels, path) failed _
          or keyframes.read_file(path, rate) failed _))
      or io.stat failed _
      or any output.redirected_size(path) returned some(size) {
        path == out and size != 0 and every output.write(_, file) returned _ { size > file.size }
      }
      or output.is_disposable(out) returned false
      or output.is_disposable(out) failed _
      or io.save_or_print failed _
  }

  // The refusals come in this order.
  target = Output(out, labels, starts)      // The output is the labels, or the starts.
  track = read_track(labels, starts, rate)  // The inputs are one pipe, or one of them is bad.
  target.save(track)                        // The output can't be replaced.
  0
}

fn run_audit(packed_file: Path, labels: Path) -> u8 {
  // Nothing is listed until both files have been accepted whole.
  claim never uses Stdout except [report.print_listing]
  claim before report.print_listing(_, _) {
    any packed.read_file returned track {
      any keyframes.read_file returned originals { originals.size == track.times.size }
    }
  }

  claim if fails Refused(_) { report.print_listing never called }

  // An audit changes no file.
  claim never uses files except [files.read]

  // What's printed, and the exit code, are the audit of the times and labels in these two files.
  claim if succeeds {
    any audit.find_moves(originals, track) returned moves {
      packed.read_file(packed_file) returned track
        and keyframes.read_file(labels, track.rate) returned originals
        and io.printed() == report.listing(originals, moves)
        and result == if moves.is_empty() { 0 } else { 1 }
    }
  }

  // It's refused only for one pipe as both inputs, damage, a bad line or counts that differ, or if
  // a read or a write fails.
  claim if fails Refused(_) {
    SecondInput.new(packed_file, labels) failed _
      or packed.read_file(packed_file) failed packed.Damage(_)
      or any packed.read_file(from) returned track {
        from == packed_file
          and (keyframes.read_file(labels, track.rate) failed BadLine(_)
            or any keyframes.read_file(labels_from, _) returned originals {
              labels_from == labels and originals.size != track.times.size
            })
      }
  }

  claim if fails io.Error(_) {
    io.stat failed _
      or packed.read_file(packed_file) failed io.Error(_)
      or keyframes.read_file(labels) failed io.Error(_)
      or io.with_stdout failed _
  }

  labels_input = SecondInput(packed_file, labels)
  track = packed.read_file(packed_file) catch packed.Damage(damage) {
    fail Refused { message: "{packed_file}: {damage.message}" }
  }

  originals = read_keyframes(labels_input.path(), track.rate)
  if originals.size != track.times.size {
    count = originals.size.with_noun("keyframe", "keyframes")
    stored = track.times.size.with_commas()
    fail Refused { message: "{labels} has {count}, but {packed_file} has {stored}" }
  }

  moves = audit.find_moves(originals, track)
  report.print_listing(originals, moves)
  io.print_error(report.summary(moves.size, originals.size, track.rate))
  if moves.is_empty() { 0 } else { exit_moved }
}

fn run_plan(labels: Path, rate: Rate, whole_seconds: Bool) -> u8 {
  // It changes no file, and prints nothing until all of the labels have been accepted.
  claim never uses files except [files.read]
  claim never uses Stdout except [report.print_starts]
  claim before report.print_starts(_, _) { keyframes.read_file(labels, rate) returned _ }

  // What's printed is the plan for these labels, at this rate.
  claim if succeeds {
    result == 0 and any keyframes.read_file(from, at_rate) returned originals {
      starts = sections.plan(rate, keyframes.frames_of(originals), whole_seconds)
      from == labels and at_rate == rate and io.printed() == report.start_lines(rate, starts)
    }
  }

  claim if fails {
    keyframes.read_file(labels, rate) failed _ or io.with_stdout failed _
  }

  frames = keyframes.frames_of(read_keyframes(labels, rate))
  report.print_starts(rate, sections.plan(rate, frames, whole_seconds))
  0
}

fn run(command: Command) -> u8 {
  match command {
    :pack(labels, options) =>
      run_pack(labels.path(), options.starts?.path(), options.out.path(), options.rate)
    :audit(packed_file, labels) => run_audit(packed_file.path(), labels.path())
    :plan(labels, options) => run_plan(labels.path(), options.rate, options.whole_seconds)
  }
}

fn main() -> u8 {
  command = cli.read<Command>("keyaudit", reject_repeats: true) catch e { return cli.report(e) }
  run(command) catch failure {
    message = match failure {
      Refused(refused) => refused.message
      io.Error(e) => "{e.unquoted()}"
    }

    io.report(exit_trouble, "keyaudit: {system.unquoted_line(message)}")
  }
}
