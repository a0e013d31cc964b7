import crc
import system { FakeDisk }

fn sample() -> Track {
  Track {
    rate: :fps_29_97,
    times: [30, 2_000_000].map(frame => StoredTime.of_frame(:fps_29_97, frame)),
  }
}

// The second start is the day's last frame.
fn sample_with_runs() -> Track {
  Track { ..sample(), runs: [Run { first: 0, start: 107_892 }, Run { first: 1, start: 2_589_407 }] }
}

// Returns the track's file with one byte changed, and a checksum that's right for the change.
fn forged(at: Size, byte: u8, track: Track = sample()) -> List<u8> {
  var file = encode(track)
  file[at] = byte
  file.truncate(file.size - 4)
  file.put_le32(crc.crc32(0, file))
  file
}

fn damage_in(file: [u8]) -> Damage? {
  _ = decode(file) catch damage { return damage }
  none
}

test "the format, worked by hand" {
  header = concat(["HFKF", [1, 30], [2, 0, 0, 0, 0, 0, 0, 0]])
  file = concat([header, [0x01, 0x3C, 0x00, 0x7C], u32(0x5fba2210).le_bytes()])
  expect encode(sample()) == file
  expect decode(file) == sample()
}

test "the format with runs, worked by hand" {
  header = concat(["HFKF", [2, 30], [2, 0, 0, 0, 0, 0, 0, 0], [2, 0, 0, 0, 0, 0, 0, 0]])
  first_run = concat([[0, 0, 0, 0, 0, 0, 0, 0], [0x74, 0xA5, 0x01, 0]])
  second_run = concat([[1, 0, 0, 0, 0, 0, 0, 0], [0xDF, 0x82, 0x27, 0]])
  checksum = u32(0x8947b271).le_bytes()
  file = concat([header, [0x01, 0x3C, 0x00, 0x7C], first_run, second_run, checksum])
  expect encode(sample_with_runs()) == file
  expect decode(file) == sample_with_runs()
}

// A run begins at each keyframe that has a start.
test "decoding undoes encoding" (rate: Rate, keyframes: List<(StoredTime, Frame?)>) {
  var runs = List<Run>()
  for first, (_, frame) in keyframes {
    if frame is some(start) {
      runs.push(Run { first, start: start % rate.frames_per_day() })
    }
  }

  track = Track { rate, times: keyframes.map(((time, _)) => time), runs }
  expect decode(encode(track)) == track
}

test "a file that's cut short anywhere, or has more after it, is refused" {
  file = encode(each(sample(), sample_with_runs()))
  for size in 0..4 { expect decode(file[..size]) fails :not_packed }
  for size in 4..file.size { expect decode(file[..size]) fails :wrong_size }
  expect decode(file + [0]) fails :wrong_size
  expect decode(file + file) fails :wrong_size
}

test "a change to any one byte is refused" {
  (track, header_end) = each((sample(), 14), (sample_with_runs(), 22))
  file = encode(track)
  for at in 0..file.size {
    for flipped in 1..=255 {
      var damaged = copy file
      damaged[at] ^= u8(flipped)
      expected: Damage = match at {
        0..=3 => :not_packed
        4 => if damaged[4] is 1 | 2 { :wrong_size } else { :unknown_version }
        5 => if damaged[5] == 60 { :wrong_checksum } else { :unknown_rate }
        else => if at < header_end { :wrong_size } else { :wrong_checksum }
      }

      expect damage_in(damaged) == expected
    }
  }
}

test "impossible fields are refused even under a good checksum" {
  expect decode(forged(5, 25)) fails :unknown_rate
  expect decode(forged(13, 0x80)) fails :wrong_size  // Twice this count wraps around to the size.
  expect decode(forged(15, 0xBC)) fails :impossible_time  // This one is negative.
  expect decode(forged(16, 0x01)) fails :impossible_time  // This one is a NaN.
}

test "impossible runs are refused even under a good checksum" {
  track = sample_with_runs()
  expect decode(forged(21, 0x40, track)) fails :wrong_size   // 12 times this count wraps around.
  expect decode(forged(26, 1, track)) fails :impossible_run  // Both begin at one keyframe.
  expect decode(forged(38, 2, track)) fails :impossible_run  // This one is after the last keyframe.
  expect decode(forged(45, 0xFF, track)) fails :impossible_run
  expect decode(forged(46, 0xE0, track)) fails :impossible_run  // This one starts the next day.
  expect decode(forged(49, 0xFF, track)) fails :impossible_run

  no_runs = concat(["HFKF", [2, 30], [0; 16]])
  expect decode(concat([no_runs, crc.crc32(0, no_runs).le_bytes()])) fails :impossible_run
}

test "reading goes on to the end of a good file, and no further" {
  file = encode(each(sample(), sample_with_runs()))
  file_size = each(none, some(file.size))
  for size in 0..=file.size { check_head(file[..size], file_size) }
  expect check_head(file + [0], file_size) fails :wrong_size
}

with Fs, Disk, FileInfo, FileControl = FakeDisk.new()

const large = 1_000_000

// A file of this size that has zeros after its header.
fn padded(header: [u8], size: Size) -> List<u8> {
  var file = copy header
  file.grow_to(size, 0)
  file
}

fn header_of(version: u8, rate: u8, count: u64, run_count: u64) -> List<u8> {
  concat(["HFKF", [version, rate], count.le_bytes(), run_count.le_bytes()])
}

test "a large file with a false header is refused after one read" {
  (header, damage) = each(
    (header_of(1, 30, u64.max_value(), 0), Damage.wrong_size),
    (header_of(2, 30, 1, u64.max_value()), Damage.wrong_size),
    (header_of(1, 25, (large - 18) / 2, 0), Damage.unknown_rate),
  )

  Fs.files["big"] = padded(header, large)
  expect read_file("big") fails Damage(found) and found == damage
  expect Disk.read_at_yielding.calls.size == 1
}

// The first read takes 4,096 bytes, so it may hold just the good file.
test "a good file is refused once it's added to, wherever a read ends" {
  count = each(2038, 2039, 2040)
  track = Track { rate: :fps_29_97, times: List.filled(count, sample().times[0]) }
  Fs.files["good"] = encode(track)
  expect read_file("good") == track

  Fs.files["longer"] = encode(track) + [0]
  expect read_file("longer") fails Damage.wrong_size
}
