// What the tests in end_to_end/ share. They run the real main on a simulated machine.

import server/scenarios { CommandResult, main_host, read_file_bytes, run_command, write_file }

pub const show = "00:00:01;00\n00:10:00;05\n01:00:01;01\n19:00:00;00\n"
pub const show_bits: List<u16> = [0x3C01, 0x60B0, 0x6B09, 0x7C00]

pub const skips = "drop-frame counting skips this label"
pub const out_of_range = "the hours, minutes, seconds or frames are out of range"
pub const missing = "no such file or folder"

// Runs the scene on a machine that has the program, and `show` in show.txt.
pub fn with_tool(scene: fn()) {
  scenarios.run(main, autostart: false, files: [("show.txt", show)], scene)
}

// A file with these labels, one to a line.
pub fn file_of(labels: Str) -> Text { "{labels.replace(" ", "\n")}\n" }

pub fn packed_bits(path: Str) -> List<u16> {
  packed.decode(read_file_bytes(path) else panic("no packed file")).times.map(time => time.bits)
}

// Runs a command that mustn't add, change or remove any file.
pub fn run_changing_nothing(arguments: Str) -> CommandResult {
  before = main_host().edit_disk(disk => copy disk.files)
  outcome = run_command(arguments)
  expect main_host().edit_disk(disk => copy disk.files) == before
  outcome
}

pub fn refusal(message: Str) -> CommandResult {
  CommandResult { exit_code: 2, stderr: "keyaudit: {message}\n" }
}

pub fn expect_refusal(arguments: Str, message: Str) {
  expect run_changing_nothing(arguments) == refusal(message)
}

// Writes labels.txt and any starts.txt, packs them to labels.hfk, and audits that.
pub fn pack_and_audit(labels: Str, options: Str = "", starts: Str? = none) -> CommandResult {
  write_file("labels.txt", labels)
  var command = "pack labels.txt -o labels.hfk {options}"
  if starts is some(text) {
    write_file("starts.txt", text)
    command.add(" --starts starts.txt")
  }

  expect run_command(command) == CommandResult {}
  run_command("audit labels.hfk labels.txt")
}
