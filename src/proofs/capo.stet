part of capo

spec fn first_shapes(chords: [Chord]) -> [Shape] {
  claim every shape: Shape {
    result.has(shape) == chords.any(chord => shape_of(chord) == shape)
  }

  last = chords.last() else return []
  earlier = first_shapes(chords[..chords.size - 1])
  if earlier.has(shape_of(last)) { earlier } else { earlier + [shape_of(last)] }
}

proof fn counts_agree(chords: [Chord], player: Player, context: Context, fret: Int) {
  claim burden_of_shapes(first_shapes(chords), player, context, fret)
    == burden(chords, player, context, fret)

  if chords.last() is some(last) {
    counts_agree(chords[..chords.size - 1], player, context, fret)
    prove can_play(shape_of(last), player.known, fret)
      == player.known.has(lowered(shape_of(last), fret))
  }
}

proof fn to_learn_lists_unknown(chords: [Chord], known: [Shape]) {
  claim lists_unknown(to_learn(chords, known, 0), chords, known)

  if chords.last() is some(last) {
    to_learn_lists_unknown(chords[..chords.size - 1], known)
    prove can_play(shape_of(last), known, 0) == known.has(shape_of(last))
  }
}

// Raising the chords and the capo together leaves as much to learn, and as much to replace.
pub proof fn moving_keeps_count(
  moved: [Chord],
  chords: [Chord],
  semitones: Int,
  player: Player,
  context: Context,
  fret: Int,
) {
  require transpose.have_moved(moved, chords, semitones)
  claim burden(moved, player, context, fret) == burden(chords, player, context, fret - semitones)

  known = player.known
  last = chords.size - 1
  if last >= 0 {
    moving_keeps_count(moved[..last], chords[..last], semitones, player, context, fret)
    prove lowered(shape_of(moved[last]), fret) == lowered(shape_of(chords[last]), fret - semitones)
    prove can_play(shape_of(moved[last]), known, fret)
      == can_play(shape_of(chords[last]), known, fret - semitones)
    prove every at in 0..last {
      (shape_of(moved[at]) == shape_of(moved[last]))
        == (shape_of(chords[at]) == shape_of(chords[last]))
    } by {
      // This keeps the search short.
      moving_keeps_likeness(moved[at], chords[at], moved[last], chords[last], semitones)
    }
  }
}

proof fn moving_keeps_likeness(
  moved: Chord,
  chord: Chord,
  moved_other: Chord,
  other: Chord,
  semitones: Int,
) {
  require transpose.has_moved(moved, chord, semitones),
    transpose.has_moved(moved_other, other, semitones)
  claim (shape_of(moved) == shape_of(moved_other)) == (shape_of(chord) == shape_of(other))
}

// Whether a known shape has taken the place of each chord that has a stand-in, and of no other.
pub spec fn are_eased(eased: [Chord], chords: [Chord], known: [Shape], context: Context) -> Bool {
  eased.size == chords.size and every at, chord in chords {
    if stand_in.is_replaced(shape_of(chord), known, context) {
      known.has(shape_of(eased[at]))
    } else {
      shape_of(eased[at]) == shape_of(chord)
    }
  }
}

// Once the stand-ins are in, there's as much left to learn as was counted.
pub proof fn easing_leaves_count(
  eased: [Chord],
  chords: [Chord],
  player: Player,
  context: Context,
) {
  require player.wants_stand_ins, are_eased(eased, chords, player.known, context)
  claim to_learn(eased, player.known, 0).size == burden(chords, player, context, 0).0

  last = chords.size - 1
  if last >= 0 {
    easing_leaves_count(eased[..last], chords[..last], player, context)
    prove lowered(shape_of(chords[last]), 0) == shape_of(chords[last])
    prove can_play(shape_of(chords[last]), player.known, 0)
      == player.known.has(shape_of(chords[last]))
    prove can_play(shape_of(eased[last]), player.known, 0)
      == player.known.has(shape_of(eased[last]))
  }
}

pub proof fn replacing_counts_swaps(chords: [Chord], player: Player, context: Context) {
  require player.wants_stand_ins
  claim burden(chords, player, context, 0).1
    == to_learn(chords, player.known, 0)
      .filter(chord => stand_in.is_replaced(shape_of(chord), player.known, context)).size

  if chords.last() is some(last) {
    replacing_counts_swaps(chords[..chords.size - 1], player, context)
    prove lowered(shape_of(last), 0) == shape_of(last)
  }
}
