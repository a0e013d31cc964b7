// The packed keyframe format. Its numbers are little-endian.
//
//   4 bytes       "HFKF"
//   1 byte        the version, which is 1
//   1 byte        the frame rate: 30 for 29.97, or 60 for 59.94
//   8 bytes       how many keyframes there are
//   2 bytes each  their times in seconds, as IEEE 754 binary16, from zero to infinity
//   4 bytes       the CRC-32 of all that comes before it

must only panic explicitly

import crc
import io
import ./stored_time { StoredTime }
import ./timecode { Rate }

const magic = "HFKF"
const version: u8 = 1
const version_at = 4
const rate_at = 5
const count_at = 6
const header_size = 14
const checksum_size = 4

pub data Track { rate: Rate, times: List<StoredTime> }

pub table Damage  | message: Str {
  not_packed      | "this isn't a packed keyframe file"
  unknown_version | "the file is of a version that this program can't read"
  wrong_size      | "the file is cut short, or its size doesn't match its count of keyframes"
  wrong_checksum  | "the file is damaged: its checksum doesn't match"
  unknown_rate    | "the file's frame rate is neither 29.97 nor 59.94"
  impossible_time | "the file has a time that's negative or not a number"
}

// Whether the file is this track in the layout above.
pub spec fn holds(file: [u8], track: Track) -> Bool {
  file.size == 18 + 2 * track.times.size
    and has_header(file, track)
    and (every i, time in track.times { file.load_le16(14 + 2 * i) == time.bits })
    and file.load_le32(file.size - 4) == crc.crc32_of(0, file[..file.size - 4])
}

spec fn has_header(file: [u8], track: Track) -> Bool {
  file.size >= 14
    and file[..4] == "HFKF".bytes
    and file[4] == 1
    and file[5] == track.rate.nominal
    and file.load_le64(6) == track.times.size
}

pub fn encode(track: Track) -> List<u8> {
  claim holds(result, track)

  var file = copy magic.bytes
  file.push(version)
  file.push(u8(track.rate.nominal))
  file.put_le64(u64(track.times.size))
  for time in track.times { file.put_le16(time.bits) }
  file.put_le32(crc.crc32(0, file))
  file
}

pub fn decode(file: [u8]) -> Track fails Damage {
  claim never panics
  claim if succeeds { holds(file, result) }
  claim every track: Track {
    if holds(file, track) { succeeds and result == track }
  }

  if not file.starts_with(magic) { fail :not_packed }
  if file.size < header_size + checksum_size { fail :wrong_size }
  if file[version_at] != version { fail :unknown_version }

  // The count is only compared with the file's size, so a false one can't fill memory.
  checksum_at = file.size - checksum_size
  body = file[header_size..checksum_at]
  count = body.size / 2
  if body.size % 2 != 0 or file.load_le64(count_at) != u64(count) { fail :wrong_size }
  if file.load_le32(checksum_at) != crc.crc32(0, file[..checksum_at]) { fail :wrong_checksum }

  rate: Rate = match file[rate_at] {
    30 => :fps_29_97
    60 => :fps_59_94
    else => fail :unknown_rate
  }

  var times = List<StoredTime>()
  for i in 0..count {
    times.push(StoredTime.from_bits(body.load_le16(2 * i)) else fail :impossible_time)
  }

  Track { rate, times }
}

pub fn read_file(path: Path) -> Track {
  claim never uses files except [io.reader, io.Reader.fill]

  // Past the smallest packed file, it only reads on while it's inside the size that a header gives.
  claim before io.Reader.fill(input, wanted) {
    wanted <= 18 or (size_in_header(input.buffered()) is some(size) and wanted <= size + 1)
  }

  // A track is only returned if it's all that the file holds, and a good file is never refused.
  claim if succeeds { decode returned result }
  claim every contents: List<u8> {
    if succeeds and io.holds(path.display(), contents) { holds(contents, result) }
  }

  claim every contents: List<u8>, track: Track {
    if fails Damage(_) and io.holds(path.display(), contents) { not holds(contents, track) }
  }

  claim if fails io.Error(_) { io.reader(path) failed _ or io.Reader.fill failed _ }

  var input = io.reader(path), size = 0
  while could_start_file(input.buffered()) and input.fill(size + 1) > size {
    size = input.buffered().size
  }

  decode(input.buffered())
}

// If this is false, `decode` refuses these bytes just as it would with any more after them.
fn could_start_file(start: [u8]) -> Bool {
  if start.size < header_size + checksum_size { return true }
  body_size = start.size - header_size - checksum_size
  start.starts_with(magic)
    and start[version_at] == version
    and u64(body_size.ceil_div(2)) <= start.load_le64(count_at)
}

// The size of a packed file that starts with these bytes, if they have its header.
spec fn size_in_header(start: [u8]) -> Int? {
  if start.size < 14 or start[..4] != "HFKF".bytes or start[4] != 1 { return none }
  18 + 2 * start.load_le64(6)
}

// Whether a save to this path would lose nothing but a packed file, which can be made again.
pub fn may_replace(path: Path) -> Bool {
  claim never uses files except [io.stat, io.open, io.File.read_exact]

  // It never opens a pipe or a device, and reads only the first four bytes of a file.
  claim before io.open(opened) {
    opened == path and last io.stat(path) returned some(stat) and stat.kind == :file
  }

  claim before io.File.read_exact(_, at, size) { at == 0 and size == 4 }

  // An earlier packed file can always be replaced, if it can be read.
  claim every contents: List<u8> {
    if succeeds and io.holds(path.display(), contents) {
      result == (has_nothing_to_lose(path) or contents.starts_with("HFKF"))
    }
  }

  claim if fails {
    io.stat(path) failed _ or io.open(path) failed _ or io.File.read_exact failed _
  }

  stat = io.stat(path) else return true
  if stat.kind != :file or stat.size == 0 { return true }
  io.open(path).read_exact(0, magic.size) is some(start) and start == magic.bytes
}

// Whether the path was seen to lead to nothing, to an empty file or to something that isn't a file.
pub spec fn has_nothing_to_lose(path: Path) -> Bool {
  any io.stat(at) returned found {
    at == path and if found is some(stat) { stat.kind != :file or stat.size == 0 }
  }
}

pub proof fn track_survives_round_trip(track: Track) { claim decode(encode(track)) == track }

// A good file is refused once any one of its bytes is changed, even one in the checksum.
pub proof fn changed_byte_is_refused(file: [u8], damaged: [u8], at: Size, byte: u8) {
  require decode(file) succeeds
  require at < file.size, byte != file[at], damaged == file.with_item_at(at, byte)

  claim decode(damaged) fails

  end = file.size - 4
  if at < end { crc.crc32_shows_change(0, file[..end], at, byte) }
}

// A good file is refused once it's cut short anywhere, or has anything added to its end.
pub proof fn no_file_starts_another(short: [u8], long: [u8]) {
  require short.is_prefix_of(long), short.size < long.size

  claim decode(short) fails or decode(long) fails
}
