// The packed keyframe format. Its numbers are little-endian.
//
//   4 bytes        "HFKF"
//   1 byte         the version: 1 if there are no runs, and otherwise 2
//   1 byte         the frame rate: 30 for 29.97, or 60 for 59.94
//   8 bytes        how many keyframes there are
//   8 bytes        how many runs there are, in version 2 only
//   2 bytes each   the keyframes' times in seconds, as IEEE 754 binary16, from zero to infinity
//   12 bytes each  the runs, in order: 8 for its first keyframe's position, 4 for its start's frame
//   4 bytes        the CRC-32 of all that comes before it
//
// A run is a stretch of keyframes whose times are measured from one start. It lasts until the next
// run, and any times before the first run are measured from 00:00:00;00.

must only panic explicitly

import crc
import io
import system
import ./stored_time { StoredTime }
import ./timecode { Frame, Rate }

pub const magic = "HFKF"
const version_at = 4
const rate_at = 5
const count_at = 6
const run_count_at = 14
const run_size = 12
const checksum_size = 4
const min_file_size = 18

// `first` is the position in the track of the run's first keyframe.
pub data Run { first: Size, start: Frame }

pub data Track { rate: Rate, times: List<StoredTime>, runs: List<Run> = [] }
  where runs_fit(runs, rate, times.size)

// Whether the runs are in order, and each has a keyframe and a start that's within the day.
pub fn runs_fit(runs: [Run], rate: Rate, count: Size) -> Bool {
  runs.all(run => run.first < count and run.start < rate.frames_per_day())
    and every i in 1..runs.size { runs[i - 1].first < runs[i].first }
}

// The frame that the time at this position is measured from.
pub fn Track.start_of(self, position: Size) -> Frame {
  claim result == start_in(@runs, position)

  begun = @runs.partition_point(run => run.first <= position)
  if begun == 0 { 0 } else { @runs[begun - 1].start }
}

// The start of the last run that has begun by this position.
pub spec fn start_in(runs: [Run], position: Int) -> Frame {
  last = runs.last() else return 0
  if last.first <= position { last.start } else { start_in(runs[..runs.size - 1], position) }
}

pub table Damage  | message: Str {
  not_packed      | "this isn't a packed keyframe file"
  unknown_version | "the file is of a version that this program can't read"
  wrong_size      | "the file is cut short, or its size doesn't match its count of keyframes"
  wrong_checksum  | "the file is damaged: its checksum doesn't match"
  unknown_rate    | "the file's frame rate is neither 29.97 nor 59.94"
  impossible_time | "the file has a time that's negative or not a number"
  impossible_run  | "the file has a start that's outside the day or out of place"
}

// Whether the file is this track in the layout above.
pub spec fn holds(file: [u8], track: Track) -> Bool {
  times_at = if track.runs.is_empty() { 14 } else { 22 }
  runs_at = times_at + 2 * track.times.size
  file.size == runs_at + 12 * track.runs.size + 4
    and has_header(file, track)
    and has_times(file, times_at, track.times)
    and has_runs(file, runs_at, track.runs)
    and file.load_le32(file.size - 4) == crc.crc32_of(0, file[..file.size - 4])
}

spec fn has_header(file: [u8], track: Track) -> Bool {
  file.size >= 14
    and file[..4] == "HFKF".bytes
    and file[5] == track.rate.nominal
    and file.load_le64(6) == track.times.size
    and if track.runs.is_empty() {
      file[4] == 1
    } else {
      file[4] == 2 and file.le64(14) is some(run_count) and run_count == track.runs.size
    }
}

spec fn has_times(file: [u8], at: Int, times: [StoredTime]) -> Bool {
  0 <= at <= file.size - 2 * times.size
    and every i, time in times { file.load_le16(at + 2 * i) == time.bits }
}

spec fn has_runs(file: [u8], at: Int, runs: [Run]) -> Bool {
  0 <= at <= file.size - 12 * runs.size and every i, run in runs {
    file.load_le64(at + 12 * i) == run.first and file.load_le32(at + 12 * i + 8) == run.start
  }
}

pub fn encode(track: Track) -> List<u8> {
  claim holds(result, track)

  var file = copy magic.bytes
  file.push(if track.runs.is_empty() { 1 } else { 2 })
  file.push(u8(track.rate.nominal))
  file.put_le64(u64(track.times.size))
  if not track.runs.is_empty() { file.put_le64(u64(track.runs.size)) }
  put_times(edit file, track.times)
  put_runs(edit file, track.runs)
  file.put_le32(crc.crc32(0, file))
  file
}

fn put_times(edit file: List<u8>, times: [StoredTime]) {
  claim file.size == old file.size + 2 * times.size and (old file).is_prefix_of(file)
  claim has_times(file, old file.size, times)

  for time in times { file.put_le16(time.bits) }
}

fn put_runs(edit file: List<u8>, runs: [Run]) {
  claim file.size == old file.size + 12 * runs.size and (old file).is_prefix_of(file)
  claim has_runs(file, old file.size, runs)

  for done, run in runs {
    invariant file.size == old file.size + 12 * done and (old file).is_prefix_of(file)

    file.put_le64(u64(run.first))
    file.put_le32(u32(run.start))
  }
}

pub fn decode(file: [u8]) -> Track fails Damage {
  claim never panics
  claim if succeeds { holds(file, result) }
  claim every track: Track {
    if holds(file, track) { succeeds and result == track }
  }

  header = parse_header(file) else fail :wrong_size

  // The counts are first compared with the file's size, so a false one can't fill memory.
  if file.size != header.file_size() { fail :wrong_size }
  checksum_at = file.size - checksum_size
  if file.load_le32(checksum_at) != crc.crc32(0, file[..checksum_at]) { fail :wrong_checksum }

  times = decode_times(file, header.size, Size(header.count)) else fail :impossible_time
  runs_at = header.size + 2 * times.size
  runs = decode_runs(file, runs_at, Size(header.run_count)) else fail :impossible_run
  if runs.is_empty() != (file[version_at] == 1) { fail :impossible_run }
  if not runs_fit(runs, header.rate, times.size) { fail :impossible_run }
  Track { rate: header.rate, times, runs }
}

// What a file says of itself, which may be false. `size` is that of the header alone.
data Header { size: Size, rate: Rate, count: u64, run_count: u64 }

fn Header.file_size(self) -> i128 {
  2 * i128(@count) + run_size * i128(@run_count) + @size + checksum_size
}

// `head` is a file's first bytes, or all of them. Returns none if they're too few to judge. Only
// the magic and the rate are judged in fewer bytes than the smallest packed file has.
fn parse_header(head: [u8]) -> Header? fails Damage {
  if not head.starts_with(magic) { fail :not_packed }
  size = header_size(try head.get(version_at)) else {
    if head.size < min_file_size { return none }
    fail :unknown_version
  }

  rate = rate_of(try head.get(rate_at)) else fail :unknown_rate
  if head.size < max(size, min_file_size) { return none }
  run_count = head[..size].le64(run_count_at) else 0
  Header { size, rate, count: head.load_le64(count_at), run_count }
}

table header_size(version: u8) -> Size? {
  1    => 14
  2    => 22
  else => none
}

table rate_of(byte: u8) -> Rate? {
  30   => :fps_29_97
  60   => :fps_59_94
  else => none
}

fn decode_times(file: [u8], at: Size, count: Size) -> List<StoredTime>? {
  require at + 2 * count <= file.size
  claim if result is some(times) { times.size == count and has_times(file, at, times) }
  claim every times: List<StoredTime> {
    if times.size == count and has_times(file, at, times) { result == times }
  }

  var times = List<StoredTime>()
  for i in 0..count {
    times.push(try StoredTime.from_bits(file.load_le16(at + 2 * i)))
  }

  times
}

fn decode_runs(file: [u8], at: Size, count: Size) -> List<Run>? {
  require at + run_size * count <= file.size
  claim if result is some(runs) { runs.size == count and has_runs(file, at, runs) }
  claim every runs: List<Run> {
    if runs.size == count and has_runs(file, at, runs) { result == runs }
  }

  var runs = List<Run>()
  for i in 0..count {
    first = try Size.of(file.load_le64(at + run_size * i))
    start = try Frame.of(file.load_le32(at + run_size * i + 8))
    runs.push(Run { first, start })
  }

  runs
}

pub fn read_file(path: Path) -> Track {
  claim never uses files except [
    io.open,
    io.File.stat,
    io.File.size,
    io.File.reader,
    io.Reader.fill,
  ]

  // Past the smallest packed file, it only reads on while it's inside the size that a header gives.
  claim before io.Reader.fill(input, wanted) {
    wanted <= 18 or (size_in_header(input.buffered()) is some(size) and wanted <= size + 1)
  }

  // It never reads or waits for more once a header has shown a rate that no good file has.
  claim before io.Reader.fill(input, _) {
    if input.buffered() is ['H', 'F', 'K', 'F', 1 | 2, rate, ..] { rate == 30 or rate == 60 }
  }

  // Past the longest header, it only reads on in an ordinary file that's the size the header gives.
  claim before io.Reader.fill(input, _) {
    input.buffered().size < 22 or any io.File.stat(opened) returned stat {
      opened.name == path.display() and every contents: List<u8> {
        if stat.kind == :file and io.holds(path.display(), contents) {
          size_in_header(input.buffered()) == contents.size
        }
      }
    }
  }

  // A track is only returned if it's all that the file holds, and a good file is never refused.
  claim if succeeds { decode returned result }
  claim every contents: List<u8> {
    if succeeds and io.holds(path.display(), contents) { holds(contents, result) }
  }

  claim every contents: List<u8>, track: Track {
    if fails Damage(_) and io.holds(path.display(), contents) { not holds(contents, track) }
  }

  claim if fails io.Error(_) {
    io.open(path) failed _
      or io.File.stat failed _
      or io.File.size failed _
      or io.Reader.fill failed _
  }

  file = io.open(path)
  file_size = if file.stat().kind == :file { some(file.size()) } else { none }
  var input = file.reader()
  loop {
    invariant input.name == path.display() and input.end == system.no_limit
    invariant input.position() == 0
    invariant every contents: List<u8> {
      if io.holds(path.display(), contents) { input.buffered().is_prefix_of(contents) }
    }

    check_head(input.buffered(), file_size)
    size = input.buffered().size
    if input.fill(size + 1) == size { break }
  }

  // If the file is a good one, all of it has been read.
  prove every contents: List<u8>, track: Track {
    if io.holds(path.display(), contents) and holds(contents, track) {
      input.buffered() == contents
    }
  }

  decode(input.buffered())
}

// Refuses a file by as much of it as has been read, and by its size if that's known.
fn check_head(head: [u8], file_size: Size?) fails Damage {
  claim every file: List<u8>, track: Track {
    if holds(file, track) and head.is_prefix_of(file) and (file_size else file.size) == file.size {
      succeeds
    }
  }

  // A file without the magic is read on until it ends or is as long as the smallest packed file.
  if head.size < min_file_size and not head.starts_with(magic) { return }
  header = parse_header(head) else return
  expected = header.file_size()
  if head.size > expected or (file_size is some(size) and size != expected) { fail :wrong_size }
}

// The size of a packed file that starts with these bytes, if they have its header. Until the count
// of runs has been read, it's the least that the size could be.
spec fn size_in_header(head: [u8]) -> Int? {
  if head.size < 14 or head[..4] != "HFKF".bytes { return none }
  match head[4] {
    1 => 18 + 2 * head.load_le64(6)
    2 => 26 + 2 * head.load_le64(6) + 12 * (head.le64(14) else 0)
    else => none
  }
}

pub proof fn track_survives_round_trip(track: Track) { claim decode(encode(track)) == track }

// A good file is refused once any one of its bytes is changed, even one in the checksum.
pub proof fn changed_byte_is_refused(file: [u8], damaged: [u8], at: Size, byte: u8) {
  require decode(file) succeeds
  require at < file.size, byte != file[at], damaged == file.with_item_at(at, byte)

  claim decode(damaged) fails

  end = file.size - 4
  if at < end { crc.crc32_shows_change(0, file[..end], at, byte) }
}

// A good file is refused once it's cut short anywhere, or has anything added to its end.
pub proof fn no_file_starts_another(short: [u8], long: [u8]) {
  require short.is_prefix_of(long), short.size < long.size

  claim decode(short) fails or decode(long) fails
}
