// Finds the keyframes whose stored times are no longer on their original frames.

must only panic explicitly

import ./keyframes { Keyframe }
import ./packed { Track }
import ./sections
import ./timecode { Label, Rate }

// Where a keyframe is read back. A frame after the day's last has a number, but no label.
pub type Landing = on(Label) | past_day(frame: Size) | infinity

// `position` is the keyframe's place in the track.
pub data Move { position: Size, landing: Landing }

pub fn find_moves(originals: [Keyframe], track: Track) -> List<Move> {
  proved require originals.size == track.times.size

  // A keyframe is listed if and only if its frame has changed: once, and in the file's order.
  claim every i in 0..originals.size {
    (any move in result { move.position == i }) == has_moved(originals, track, i)
  }

  claim every i in 1..result.size { result[i - 1].position < result[i].position }

  // Its landing leads the editor to the frame that it's on now.
  claim every move in result { names_landing(move, track) }

  var moves = List<Move>()
  for position, original in originals {
    invariant every move in moves { move.position < position }
    invariant every i in 0..position {
      (any move in moves { move.position == i }) == has_moved(originals, track, i)
    }

    offset = track.times[position].frame(track.rate)
    landed: Size? = offset.map(frames => track.start_of(position) + frames)
    if landed != original.label.frame() {
      moves.push(Move { position, landing: landing_at(track.rate, landed) })
    }
  }

  moves
}

fn landing_at(rate: Rate, landed: Size?) -> Landing {
  frame = landed else return :infinity
  if frame < rate.frames_per_day() { :on(rate.label(frame)) } else { :past_day(frame) }
}

// The frame that a keyframe is read back on, counting from midnight. Infinity is on none.
spec fn frame_now(track: Track, position: Int) -> Int? {
  offset = try track.times[position].frame(track.rate)
  packed.start_in(track.runs, position) + offset
}

spec fn has_moved(originals: [Keyframe], track: Track, position: Int) -> Bool {
  frame_now(track, position) != originals[position].label.frame()
}

spec fn names_landing(move: Move, track: Track) -> Bool {
  move.position < track.times.size and match move.landing {
    :on(label) => label.rate == track.rate and frame_now(track, move.position) == label.frame()
    :past_day(frame) =>
      frame >= track.rate.frames_per_day() and frame_now(track, move.position) == frame
    :infinity => frame_now(track, move.position) is none
  }
}

// Packing keyframes with the starts that are planned for them moves none of them.
pub proof fn planned_starts_move_nothing(rate: Rate, originals: [Keyframe], whole_seconds: Bool) {
  require every original in originals { original.label.rate == rate }

  claim if sections.plan(rate, keyframes.frames_of(originals), whole_seconds) returns starts {
    if keyframes.to_track(rate, originals, starts) returns track {
      find_moves(originals, track).is_empty()
    }
  }
}
