// Where `pack` saves, and every rule on what it may write over.

must only panic explicitly

import io
import ./packed { Track }
import ./refusal { Refused }

pub const stdout_path: Path = "/dev/stdout"
pub const stderr_path: Path = "/dev/stderr"

// `lookup_error` is why the system couldn't say whether the path leads to an input. It's kept for
// `save`, since reporting it any sooner would hide a fault in the inputs.
pub type Output { path: Path, lookup_error: io.Error? = none }

// Refuses a path that leads to the labels or the starts, without reading either.
pub fn Output.new(path: Path, labels: Path, starts: Path?) -> Output {
  var output = Output { path }
  output.check_apart_from(labels, "labels")
  if starts is some(input) { output.check_apart_from(input, "starts") }
  output
}

fn Output.check_apart_from(edit self, input: Path, what: Str) {
  is_same = io.is_same_file(input, @path) catch e {
    if @lookup_error is none { @lookup_error = e }
    return
  }

  if is_same { fail Refused { message: "--out would overwrite the {what}" } }
}

// Saves the track as a packed file, unless that would lose or spoil what's there.
pub fn Output.save(self, track: Track) {
  if @lookup_error is some(e) { fail e }
  match route_to(@path) {
    :direct => write(@path, packed.encode(track))
    :standard_stream => write_through_stream(@path, packed.encode(track))
  }
}

// `standard_stream` is for an ordinary file that standard output or error is redirected to.
type Route = direct | standard_stream

// Decides how the path is written, or refuses to write over what it leads to.
fn route_to(path: Path) -> Route {
  redirected = redirected_size(path)
  if redirected is some(size) and size != 0 {
    fail Refused {
      message: "{path}: won't replace a file that standard output or error is redirected to",
    }
  }

  if not is_disposable(path) {
    fail Refused { message: "{path}: won't replace a file that isn't a packed keyframe file" }
  }

  if redirected is none { :direct } else { :standard_stream }
}

// The size of the ordinary file at this path, if standard output or error is redirected to it.
fn redirected_size(path: Path) -> Int? {
  claim if succeeds and result is some(size) {
    (io.is_same_file(path, stdout_path) returned true
        or io.is_same_file(path, stderr_path) returned true)
      and any io.stat(at) returned some(found) {
        at == path and found.kind == :file and found.size == size
      }
  }

  stat = try io.stat(path)
  if stat.kind != :file { return none }
  if io.is_same_file(path, stdout_path) or io.is_same_file(path, stderr_path) { return stat.size }
  none
}

// Whether a save to this path would lose nothing but a packed file, which can be made again.
fn is_disposable(path: Path) -> Bool {
  claim never uses files except [io.stat, io.open, io.File.read_exact]

  // It never opens a pipe or a device, and reads only the first four bytes of a file.
  claim before io.open(opened) {
    opened == path and last io.stat(path) returned some(stat) and stat.kind == :file
  }

  claim before io.File.read_exact(_, at, size) { at == 0 and size == 4 }

  // An earlier packed file can always be replaced, if it can be read.
  claim every contents: List<u8> {
    if succeeds and io.holds(path.display(), contents) {
      result == (has_nothing_to_lose(path) or contents.starts_with("HFKF"))
    }
  }

  claim if fails {
    io.stat(path) failed _ or io.open(path) failed _ or io.File.read_exact failed _
  }

  stat = io.stat(path) else return true
  if stat.kind != :file or stat.size == 0 { return true }
  io.open(path).read_exact(0, packed.magic.size) is some(head) and head == packed.magic.bytes
}

// Whether the path was seen to lead to nothing, to an empty file or to something that isn't a file.
pub spec fn has_nothing_to_lose(path: Path) -> Bool {
  any io.stat(at) returned found {
    at == path and if found is some(stat) { stat.kind != :file or stat.size == 0 }
  }
}

// This is a function so that a claim can name the bytes, which it can't do inside a closure.
fn write(path: Path, file: [u8]) { io.save_or_print(path, add => add(file)) }

// A stream writes at its own position, which is past the end if its file has been emptied. That
// only shows afterwards, as a file that's longer than what was written.
fn write_through_stream(path: Path, file: [u8]) {
  write(path, file)
  if redirected_size(path) is some(size) and size > file.size {
    fail Refused { message: "{path}: the packed file wasn't written at the start of this file" }
  }
}
