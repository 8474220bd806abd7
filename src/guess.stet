// Guesses a song's key from its chords.
import ./chord { Chord }
import ./key { Key, Mode }
import ./note

// The modes in which this chord could be the home chord.
fn home_modes(chord: Chord) -> List<Mode> {
  match chord.triad() {
    :major | :augmented => [:major]
    :minor | :diminished => [:minor]
    :thirdless => [:major, :minor]
  }
}

fn is_home(chord: Chord, key: Key) -> Bool {
  chord.root.pitch() == key.tonic().pitch() and home_modes(chord).has(key.mode)
}

fn is_dominant(chord: Chord, key: Key) -> Bool {
  chord.root.pitch() == note.raise(key.tonic().pitch(), 7) and chord.triad() is :major
}

// A minor key's dominant is usually a major chord, though its third isn't in the signature.
fn belongs(chord: Chord, key: Key) -> Bool {
  triad = chord.triad()
  is_dominant(chord, key) or [0, triad.third else 0, triad.fifth].all(fifths => {
    key.scale_note(note.raise(chord.root.pitch(), 7 * fifths)) is not none
  })
}

// Each chord counts once, so that how a long song begins and ends matters as much as in a short
// one.
fn score(key: Key, distinct: [Chord], first: Chord, last: Chord) -> Int {
  var points = 2 * distinct.count(chord => belongs(chord, key))
  if distinct.any(chord => is_dominant(chord, key)) { points += 1 }
  if is_home(first, key) { points += 3 }
  if is_home(last, key) { points += 3 }
  points
}

// Returns none if there are no chords. A tie goes to the key whose home chord is played first.
pub fn key_of(chords: [Chord]) -> Key? {
  claim (result is none) == chords.is_empty()

  first = try chords.first()
  last = try chords.last()
  var distinct = List<Chord>(), seen = Set<(note.Pitch, Int)>()
  for chord in chords {
    if seen.add((chord.root.pitch(), Int(chord.triad()))) { distinct.push(chord) }
  }

  candidates = distinct.flat_map(chord => home_modes(chord).map(mode => Key.on(chord.root, mode)))
  candidates.min_by(key => -score(key, distinct, first, last))
}
