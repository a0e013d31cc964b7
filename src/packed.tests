import crc

fn sample() -> Track {
  Track {
    rate: :fps_29_97,
    times: [30, 2_000_000].map(frame => StoredTime.of_frame(:fps_29_97, frame)),
  }
}

// Returns the sample's file with one byte changed, and a checksum that's right for the change.
fn forged(at: Size, byte: u8) -> List<u8> {
  var file = encode(sample())
  file[at] = byte
  file.truncate(file.size - 4)
  file.put_le32(crc.crc32(0, file))
  file
}

fn damage_in(file: [u8]) -> Damage? {
  _ = decode(file) catch damage { return damage }
  none
}

test "the format, worked by hand" {
  header = concat(["HFKF", [1, 30], [2, 0, 0, 0, 0, 0, 0, 0]])
  file = concat([header, [0x01, 0x3C, 0x00, 0x7C], u32(0x5fba2210).le_bytes()])
  expect encode(sample()) == file
  expect decode(file) == sample()
}

test "decoding undoes encoding" (track: Track) { expect decode(encode(track)) == track }

test "a file that's cut short anywhere, or has more after it, is refused" {
  file = encode(sample())
  for size in 0..4 { expect decode(file[..size]) fails :not_packed }
  for size in 4..file.size { expect decode(file[..size]) fails :wrong_size }
  expect decode(file + [0]) fails :wrong_size
  expect decode(file + file) fails :wrong_size
}

test "a change to any one byte is refused" {
  file = encode(sample())
  for at in 0..file.size {
    expected: Damage = match at {
      0..=3 => :not_packed
      4 => :unknown_version
      6..=13 => :wrong_size
      else => :wrong_checksum
    }

    for flipped in 1..=255 {
      var damaged = copy file
      damaged[at] ^= u8(flipped)
      expect damage_in(damaged) == expected
    }
  }
}

test "impossible fields are refused even under a good checksum" {
  expect decode(forged(5, 25)) fails :unknown_rate
  expect decode(forged(13, 0x80)) fails :wrong_size  // Twice this count wraps around to the size.
  expect decode(forged(15, 0xBC)) fails :impossible_time  // This one is negative.
  expect decode(forged(16, 0x01)) fails :impossible_time  // This one is a NaN.
}
