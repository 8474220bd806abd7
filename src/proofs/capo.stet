part of capo

spec fn first_shapes(chords: [Chord]) -> [Shape] {
  claim every shape: Shape {
    result.has(shape) == chords.any(chord => shape_of(chord) == shape)
  }

  last = chords.last() else return []
  earlier = first_shapes(chords[..chords.size - 1])
  if earlier.has(shape_of(last)) { earlier } else { earlier + [shape_of(last)] }
}

proof fn counts_agree(chords: [Chord], known: [Shape], fret: Int) {
  claim left_to_learn(first_shapes(chords), known, fret) == to_learn(chords, known, fret).size

  if chords.size > 0 { counts_agree(chords[..chords.size - 1], known, fret) }
}

proof fn to_learn_lists_unknown(chords: [Chord], known: [Shape]) {
  claim lists_unknown(to_learn(chords, known, 0), chords, known)

  if chords.last() is some(last) {
    to_learn_lists_unknown(chords[..chords.size - 1], known)
    prove can_play(shape_of(last), known, 0) == known.has(shape_of(last))
  }
}

// Raising the chords and the capo together leaves as much to learn.
pub proof fn moving_keeps_count(
  moved: [Chord],
  chords: [Chord],
  semitones: Int,
  known: [Shape],
  fret: Int,
) {
  require transpose.have_moved(moved, chords, semitones)
  claim to_learn(moved, known, fret).size == to_learn(chords, known, fret - semitones).size

  last = chords.size - 1
  if last >= 0 {
    moving_keeps_count(moved[..last], chords[..last], semitones, known, fret)
    prove can_play(shape_of(moved[last]), known, fret)
      == can_play(shape_of(chords[last]), known, fret - semitones)
    prove every at in 0..last {
      (shape_of(moved[at]) == shape_of(moved[last]))
        == (shape_of(chords[at]) == shape_of(chords[last]))
    }
  }
}
