// Shifts a chord, and spells it to suit its new key. How it was spelled before plays no part, so a
// song that has A# for Bb still comes out right.
import ./chord { Chord }
import ./key { Key }
import ./note { Fifths, Note, Pitch }
import ./quality { Triad }

// Spells a pitch that isn't in the key, as near as it can to the twelve notes from `flattest` on.
// They're held between Gb and A#, so that a white piano key is never called E#, Cb or F##.
fn outside_note(pitch: Pitch, flattest: Int) -> Note {
  note.at_fifths(note.first_fifths(pitch, flattest.clamp(-6, -1)))
}

// The flattest root that each kind of chord has in C major, which keeps all of the chord's notes
// close to the key. So C major has Db and Ab, but C#m and G#m, and Ebm but D#dim.
table flattest_root(triad: Triad) -> Int {
  :major or :augmented or :thirdless => -5
  :minor                             => -3
  :diminished                        => -1
}

fn spell_root(pitch: Pitch, triad: Triad, key: Key) -> Note {
  key.scale_note(pitch) else outside_note(pitch, key.signature + flattest_root(triad))
}

// Returns the note that's `distance` fifths from the root, if it has this pitch and one sign at
// most.
fn chord_note(pitch: Pitch, root: Note, distance: Int?) -> Note? {
  found = note.at_fifths(try Fifths.of(root.fifths() + try distance))
  if found.pitch() == pitch { found } else { none }
}

// A bass that's the chord's own third or fifth is spelled as that, as in E/G# and never E/Ab.
fn spell_bass(pitch: Pitch, root: Note, triad: Triad, key: Key) -> Note {
  if chord_note(pitch, root, triad.third) is some(third) { return third }
  if chord_note(pitch, root, triad.fifth) is some(fifth) { return fifth }
  key.scale_note(pitch) else outside_note(pitch, root.fifths() - 5)
}

pub fn shift(chord: Chord, semitones: Int, new_key: Key) -> Chord {
  triad = chord.triad()
  root = spell_root(note.raise(chord.root.pitch(), semitones), triad, new_key)
  bass = chord.bass.map(low => spell_bass(note.raise(low.pitch(), semitones), root, triad, new_key))
  Chord { ..chord, root, bass }
}
