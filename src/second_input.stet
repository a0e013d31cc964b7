// Reading a pipe uses it up, so a command's second input can't be the same pipe as its first.

must only panic explicitly

import io
import ./refusal { Refused }

// `lookup_error` is why the system couldn't say whether the two are one pipe. It's kept for `path`,
// since reporting it any sooner would hide a fault in the first input.
pub type SecondInput { second: Path, lookup_error: io.Error? = none }

// Refuses one pipe as both inputs, without reading it or waiting on it.
pub fn SecondInput.new(first: Path, second: Path) -> SecondInput {
  claim if fails {
    any io.stat(first_at) returned some(a) {
      any io.stat(second_at) returned some(b) {
        first_at == first and second_at == second and is_one_pipe(a, b)
      }
    }
  }

  stats = (io.stat(first), io.stat(second)) catch e {
    return SecondInput { second, lookup_error: e }
  }

  if stats is (some(a), some(b)) and a.kind == :pipe and a.is_same_file(b) {
    fail Refused { message: "{first} and {second} are the same pipe, which can't be read twice" }
  }

  SecondInput { second }
}

// The path to read, once the first input has been read.
pub fn SecondInput.path(self) -> Path {
  if @lookup_error is some(e) { fail e }
  @second
}

pub spec fn is_one_pipe(a: io.Stat, b: io.Stat) -> Bool {
  a.kind == :pipe and a.device == b.device and a.inode == b.inode
}
