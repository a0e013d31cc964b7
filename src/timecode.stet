// Drop-frame timecode: its labels, and the frame numbers that they stand for.
//
// Labels count 30 (or 60) frames to the second, but the video runs slower than that by one part in
// 1,001. To keep pace with the clock, the first 2 (or 4) labels of each minute are skipped, except
// in every tenth minute. No picture is dropped, so frame numbers have no gaps.

must not panic

// `nominal` is how many frames a label counts to the second, and `dropped` is how many labels a
// minute skips.
pub table Rate | title: Str | nominal: Int | dropped: Int {
  fps_29_97    | "29.97"    | 30           | 2
  fps_59_94    | "59.94"    | 60           | 4
}

pub Rate is Shown {
  fn text(self) -> Text { @title }
}

pub Rate is FromText {
  misfit = "must be 29.97 or 59.94"
  fn read(text: Str) -> Rate? { Rate.all.first_where(rate => rate.title == text) }
}

// A frame's position, counting from 0 at 00:00:00;00. The limit is a day at the faster rate.
pub type Frame = Int where 0 <= it < 5_178_816

// A label that drop-frame counting reaches. No other kind can be made.
pub type Label {
  pub readonly rate: Rate,
  pub readonly hours: u8,
  pub readonly minutes: u8,
  pub readonly seconds: u8,
  pub readonly frames: u8,
}
  claim is_counted(@rate, @hours, @minutes, @seconds, @frames)

pub table Problem | message: Str {
  malformed       | "expected a label of the form HH:MM:SS;FF"
  non_drop        | "this label isn't drop-frame, which has a semicolon before the frames"
  out_of_range    | "the hours, minutes, seconds or frames are out of range"
  skipped         | "drop-frame counting skips this label"
}

// The rule for labels, with its numbers written out so that it doesn't depend on Rate's columns.
spec fn is_counted(rate: Rate, hours: Int, minutes: Int, seconds: Int, frames: Int) -> Bool {
  is_dropping = seconds == 0 and minutes % 10 != 0
  hours < 24 and minutes < 60 and seconds < 60 and match rate {
    :fps_29_97 => frames < 30 and not (is_dropping and frames < 2)
    :fps_59_94 => frames < 60 and not (is_dropping and frames < 4)
  }
}

fn Rate.frames_per_short_minute(self) -> Int { 60 * @nominal - @dropped }

fn Rate.frames_per_ten_minutes(self) -> Int { 600 * @nominal - 9 * @dropped }

pub fn Rate.frames_per_day(self) -> Int { 24 * 6 * @frames_per_ten_minutes() }

pub fn Label.new(rate: Rate, hours: u8, minutes: u8, seconds: u8, frames: u8) -> Label {
  claim succeeds == is_counted(rate, hours, minutes, seconds, frames)

  if hours >= 24 or minutes >= 60 or seconds >= 60 or frames >= rate.nominal {
    fail Problem.out_of_range
  }

  if frames < rate.dropped and seconds == 0 and minutes % 10 != 0 { fail Problem.skipped }
  Label { rate, hours, minutes, seconds, frames }
}

// Whether the text is a counted label in the form HH:MM:SS;FF, with nothing before or after it.
pub spec fn is_label(rate: Rate, text: [u8]) -> Bool {
  has_form(text)
    and is_counted(rate, field(text, 0), field(text, 3), field(text, 6), field(text, 9))
}

// Whether the text is this label in the form HH:MM:SS;FF.
pub spec fn spells(text: [u8], label: Label) -> Bool {
  has_form(text)
    and field(text, 0) == label.hours
    and field(text, 3) == label.minutes
    and field(text, 6) == label.seconds
    and field(text, 9) == label.frames
}

spec fn has_form(text: [u8]) -> Bool {
  text.size == 11
    and text[2] == ':'
    and text[5] == ':'
    and text[8] == ';'
    and is_field(text, 0)
    and is_field(text, 3)
    and is_field(text, 6)
    and is_field(text, 9)
}

spec fn is_field(text: [u8], at: Int) -> Bool {
  require 0 <= at < text.size - 1

  '0' <= text[at] <= '9' and '0' <= text[at + 1] <= '9'
}

spec fn field(text: [u8], at: Int) -> Int {
  require 0 <= at < text.size - 1

  10 * (Int(text[at]) - '0') + (Int(text[at + 1]) - '0')
}

pub const label_size = 11

// Reads a label in the form HH:MM:SS;FF.
pub fn Label.parse(rate: Rate, text: [u8]) -> Label {
  claim succeeds == is_label(rate, text)
  claim if succeeds { spells(text, result) }

  // It accepts only what `bytes` writes. `text_is_read_back` says that it accepts all of that.
  claim if succeeds { result.rate == rate and result.bytes()[..] == text }

  if text.size != label_size or text[2] != ':' or text[5] != ':' { fail Problem.malformed }
  hours = read_two_digits(text[0], text[1])
  minutes = read_two_digits(text[3], text[4])
  seconds = read_two_digits(text[6], text[7])
  frames = read_two_digits(text[9], text[10])
  if text[8] == ':' { fail Problem.non_drop }
  if text[8] != ';' { fail Problem.malformed }
  Label(rate, hours, minutes, seconds, frames)
}

inline fn read_two_digits(tens: u8, ones: u8) -> u8 {
  if not tens.is_digit() or not ones.is_digit() { fail Problem.malformed }
  10 * (tens - '0') + (ones - '0')
}

// Returns the label as HH:MM:SS;FF.
pub fn Label.bytes(self) -> [u8; label_size] {
  claim spells(result, self)

  (h, m) = (two_digits(@hours), two_digits(@minutes))
  (s, f) = (two_digits(@seconds), two_digits(@frames))
  [h[0], h[1], ':', m[0], m[1], ':', s[0], s[1], ';', f[0], f[1]]
}

inline fn two_digits(number: u8) -> [u8; 2] { ['0' + number / 10, '0' + number % 10] }

pub fn Label.frame(self) -> Frame {
  claim result < @rate.frames_per_day()

  minutes = 60 * Int(@hours) + Int(@minutes)
  skipped = @rate.dropped * (minutes - minutes / 10)
  (60 * minutes + Int(@seconds)) * @rate.nominal + Int(@frames) - skipped
}

// Returns the latest label, at or before this one, whose frames are 00.
pub fn Label.whole_second(self) -> Label {
  claim result.rate == @rate and result.frames == 0
  claim 0 <= @frame() - result.frame() < 2 * @rate.nominal

  // Only the frames change, unless that would give a label that's skipped.
  claim if is_counted(@rate, @hours, @minutes, @seconds, 0) {
    result.hours == @hours and result.minutes == @minutes and result.seconds == @seconds
  }

  claim every other: Label {
    if other.rate == @rate and other.frames == 0 and other.frame() <= @frame() {
      other.frame() <= result.frame()
    }
  }

  if @seconds == 0 and @minutes % 10 != 0 {
    Label { ..self, minutes: @minutes - 1, seconds: 59, frames: 0 }
  } else {
    Label { ..self, frames: 0 }
  }
}

pub fn Rate.label(self, frame: Frame) -> Label {
  require frame < @frames_per_day()
  claim result.rate == self and result.frame() == frame

  // Each arm gets its own copy of the arithmetic, in which every divisor is a constant.
  match self {
    :fps_29_97 => label_at(:fps_29_97, frame)
    :fps_59_94 => label_at(:fps_59_94, frame)
  }
}

inline fn label_at(rate: Rate, frame: Frame) -> Label {
  require frame < rate.frames_per_day()

  // Ten minutes are one full minute and nine short ones. Without their first `dropped` frames,
  // they're ten short ones.
  tens = frame / rate.frames_per_ten_minutes()
  in_tens = frame % rate.frames_per_ten_minutes()
  minute = max(in_tens - rate.dropped, 0) / rate.frames_per_short_minute()
  in_minute = in_tens - minute * rate.frames_per_short_minute()
  Label {
    rate,
    hours: u8(tens / 6),
    minutes: u8(tens % 6 * 10 + minute),
    seconds: u8(in_minute / rate.nominal),
    frames: u8(in_minute % rate.nominal),
  }
}

pub proof fn text_is_read_back(label: Label) {
  claim Label.parse(label.rate, label.bytes()) == label
}

pub proof fn label_survives_round_trip(label: Label) {
  claim label.rate.label(label.frame()) == label
}

// With the round trips, this makes a frame's number the count of the labels before its own.
pub proof fn later_label_is_later_frame(a: Label, b: Label) {
  require a.rate == b.rate

  claim (a.frame() < b.frame()) == (face_value(a) < face_value(b))
}

// Read as a time of day, a label is never as much as 0.2 s from when its frame is shown.
pub proof fn labels_keep_pace_with_clock(label: Label) {
  claim (1001 * label.frame() - 1000 * face_value(label)).abs() < 200 * label.rate.nominal
}

// The time that a label seems to give, in nominal frames.
spec fn face_value(label: Label) -> Int {
  (3600 * Int(label.hours) + 60 * Int(label.minutes) + Int(label.seconds)) * label.rate.nominal
    + Int(label.frames)
}
