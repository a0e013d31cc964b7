// A keyframe's time in seconds as a 16-bit float, and the frame that it's on when it's read back.
//
// Times and frames here count from the start of the keyframe's section. Frame n begins
// n * 1001 / (1000 * nominal) seconds after it.

must only panic explicitly

import half { F16 }
import ./timecode { Frame, Rate }

const infinity_bits: u16 = 0x7C00

// Every finite F16 is a whole number of ticks, so a time can be read back with no rounding.
const ticks_per_second = 1 << 24
const max_ticks = 65_504 * ticks_per_second

// From zero to infinity. Any larger bit pattern is a NaN or has its sign set.
pub type StoredTime { pub readonly bits: u16 } where bits <= infinity_bits

pub fn StoredTime.from_bits(bits: u16) -> StoredTime? {
  if bits <= infinity_bits { StoredTime { bits } } else { none }
}

// Returns the F16 nearest to the start of the frame, which is infinity from 65,520 seconds on.
pub fn StoredTime.of_frame(rate: Rate, frame: Frame) -> StoredTime {
  // The quotient is too precise to round onto a tie between two F16s. An F32 wouldn't be.
  seconds = F64(frame * 1001) / F64(1000 * rate.nominal)
  StoredTime.from_bits(F16.from_f64(seconds).bits()) else panic("a time rounded to NaN or below 0")
}

// Returns none for infinity.
fn StoredTime.ticks(self) -> Int? {
  if @bits == infinity_bits { return none }
  seconds = F64(F16.from_bits(@bits).to_f32())
  (seconds * F64(ticks_per_second)).to_int(0, max_ticks) else panic("a finite time is out of range")
}

// Returns the frame whose start is nearest, or the later one in a tie. Infinity is on no frame.
pub fn StoredTime.frame(self, rate: Rate) -> Frame? {
  claim (result is none) == (@bits == 0x7C00)
  claim if result is some(frame) { frame < rate.frames_per_day() }
  claim every frame: Frame {
    (result == frame) == (@ticks() is some(ticks) and is_on_frame(ticks, rate, frame))
  }

  ticks = try @ticks()
  (ticks * 1000 * rate.nominal + 1001 * ticks_per_second / 2) / (1001 * ticks_per_second)
}

// Whether the time is within half a frame of the frame's start. In units of 1/120,000 of a second,
// half a frame is 2,002 at 29.97 and 1,001 at 59.94.
spec fn is_on_frame(ticks: Int, rate: Rate, frame: Int) -> Bool {
  half_frame = ticks_per_second * match rate {
    :fps_29_97 => 2002
    :fps_59_94 => 1001
  }

  (2 * frame - 1) * half_frame <= 120_000 * ticks < (2 * frame + 1) * half_frame
}
