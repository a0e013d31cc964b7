// Finds the keyframes whose stored times are no longer on their original frames.

must only panic explicitly

import ./keyframes { Keyframe }
import ./packed { Track }
import ./timecode { Label }

// `position` is the keyframe's place in the track. It has no new label if its time is infinity.
pub data Move { position: Size, new_label: Label? }

pub fn find_moves(originals: [Keyframe], track: Track) -> List<Move> {
  proved require originals.size == track.times.size

  // A keyframe is listed if and only if its frame has changed: once, and in the file's order.
  claim every i in 0..originals.size {
    (any move in result { move.position == i }) == has_moved(originals, track, i)
  }

  claim every i in 1..result.size { result[i - 1].position < result[i].position }

  // Its new label leads the editor to the frame that it's on now.
  claim every move in result { names_landing(move, track) }

  var moves = List<Move>()
  for position, original in originals {
    invariant every move in moves { move.position < position }
    invariant every i in 0..position {
      (any move in moves { move.position == i }) == has_moved(originals, track, i)
    }

    landed = track.times[position].frame(track.rate)
    if landed != original.label.frame() {
      moves.push(Move { position, new_label: landed.map(frame => track.rate.label(frame)) })
    }
  }

  moves
}

spec fn has_moved(originals: [Keyframe], track: Track, position: Int) -> Bool {
  track.times[position].frame(track.rate) != originals[position].label.frame()
}

spec fn names_landing(move: Move, track: Track) -> Bool {
  move.position < track.times.size and match move.new_label {
    some(label) =>
      label.rate == track.rate and track.times[move.position].frame(track.rate) == label.frame()
    none => track.times[move.position].frame(track.rate) is none
  }
}
