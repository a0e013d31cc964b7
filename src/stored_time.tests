// The plain version of binary16, from IEEE 754: a bit pattern's value in units of 2^-24 seconds.
// Infinity counts as 2^16, which is how rounding treats it.
fn plain_ticks(bits: Int) -> Int {
  (exponent, fraction) = (bits / 1024, bits % 1024)
  if exponent == 0 { fraction } else { (1024 + fraction) << (exponent - 1) }
}

fn read_back(rate: Rate, frame: Frame) -> Frame? { StoredTime.of_frame(rate, frame).frame(rate) }

test "times worked by hand" {
  expect StoredTime.of_frame(:fps_29_97, 0).bits == 0
  expect StoredTime.of_frame(:fps_29_97, 30).bits == 0x3C01  // 1.001 s becomes 1 + 1/1024.
  expect StoredTime.of_frame(:fps_59_94, 60).bits == 0x3C01

  // 3,599.9964 s becomes 3,600, and so does every time within a second of that.
  expect read_back(:fps_29_97, 107_892) == 107_892
  expect read_back(:fps_29_97, 107_892 + 30) == 107_892
  expect read_back(:fps_29_97, 107_892 + 31) == 107_952
}

test "a time halfway between two frames is on the later one" {
  expect StoredTime { bits: 0x4FD2 }.frame(:fps_29_97) == 938  // 31.28125 s is frame 937.5.
  expect StoredTime { bits: 0x4BD2 }.frame(:fps_59_94) == 938
}

test "a time overflows at 65,520 seconds" {
  expect read_back(:fps_29_97, 1_963_636) == 1_963_157
  expect read_back(:fps_29_97, 1_963_637) is none
}

test "nothing moves in the first 64 seconds at 29.97, or the first 32 at 59.94" {
  rate = each(Rate.all)
  for frame in 0..=1918 { expect read_back(rate, frame) == frame }
}

test "every bit pattern is read as IEEE 754 says, or refused" {
  for bits in 0..0x7C00 {
    expect StoredTime.from_bits(u16(bits)) is some(time) and time.ticks() == plain_ticks(bits)
  }

  expect StoredTime.from_bits(0x7C00) is some(infinity) and infinity.ticks() is none
  for bits in 0x7C01..=0xFFFF { expect StoredTime.from_bits(u16(bits)) is none }
}

test "every frame of a day is stored as the nearest 16-bit float" {
  (rate, frames_in_1001s) = each((Rate.fps_29_97, 30_000), (Rate.fps_59_94, 60_000))
  var nearest = 0
  for frame in 0..rate.frames_per_day() {
    // Step up past each midpoint that the exact time has passed. A tie goes to the even pattern.
    while nearest < 0x7C00 {
      midpoint = (plain_ticks(nearest) + plain_ticks(nearest + 1)) * frames_in_1001s
      exact = 2 * frame * 1001 * (1 << 24)
      if exact < midpoint or (exact == midpoint and nearest % 2 == 0) { break }
      nearest += 1
    }

    expect StoredTime.of_frame(rate, frame).bits == nearest
  }
}
