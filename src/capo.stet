// Chooses where to put the capo.
import ./chord { Chord }
import ./note { Pitch }
import ./quality { Tones }

// From the twelfth fret on, the same shapes come round again.
pub const last_fret = 11

// Fret 0 is no capo.
pub type Fret = Int where 0 <= it <= last_fret, "has to be from 0 to 11"

// A chord apart from its spelling, so that A#m7 and Bbmin7 are one shape.
pub data Shape { root: Pitch, tones: Tones, bass: Pitch }

pub fn shape_of(chord: Chord) -> Shape {
  Shape { root: chord.root.pitch(), tones: chord.tones, bass: (chord.bass else chord.root).pitch() }
}

pub data Player { known: List<Shape>, max_fret: Fret }

// Returns the shape that makes this sound when the capo is at `fret`.
fn fingering(sound: Shape, fret: Fret) -> Shape {
  Shape { ..sound, root: note.raise(sound.root, -fret), bass: note.raise(sound.bass, -fret) }
}

// The claims start from the player's side: a capo raises every string of a shape that they know.
spec fn can_play(sound: Shape, known: [Shape], fret: Int) -> Bool {
  any shape in known {
    shape.tones == sound.tones
      and (shape.root + fret) % 12 == sound.root
      and (shape.bass + fret) % 12 == sound.bass
  }
}

spec fn left_to_learn(sounds: [Shape], known: [Shape], fret: Int) -> Int {
  sounds.count(sound => not can_play(sound, known, fret))
}

fn is_familiar(sound: Shape, known: [Shape], fret: Fret) -> Bool {
  claim result == can_play(sound, known, fret)

  known.has(fingering(sound, fret))
}

fn count_unfamiliar(sounds: [Shape], known: [Shape], fret: Fret) -> Int {
  claim result == left_to_learn(sounds, known, fret)

  sounds.count(sound => not is_familiar(sound, known, fret))
}

fn distinct_shapes(chords: [Chord]) -> List<Shape> {
  claim every chord in chords { result.has(shape_of(chord)) }
  claim every shape in result {
    any chord in chords { shape_of(chord) == shape }
  }

  claim every later in 0..result.size {
    every at in 0..later { result[at] != result[later] }
  }

  Set.of(chords.map(shape_of)).keys()
}

// Returns the lowest of the frets that leave the fewest shapes to learn.
pub fn best_fret(chords: [Chord], player: Player) -> Fret {
  claim result <= player.max_fret
  claim every fret in 0..player.max_fret + 1 {
    chosen = left_to_learn(distinct_shapes(chords), player.known, result)
    other = left_to_learn(distinct_shapes(chords), player.known, fret)
    chosen < other or (chosen == other and result <= fret)
  }

  sounds = distinct_shapes(chords)
  var best: Fret = 0, fewest = count_unfamiliar(sounds, player.known, 0)
  for fret in 1..player.max_fret + 1 {
    invariant best < fret and fewest == left_to_learn(sounds, player.known, best)

    count = count_unfamiliar(sounds, player.known, fret)
    if count < fewest {
      best = fret
      fewest = count
    }
  }

  best
}

// Returns one chord for each shape that the player doesn't know, in the order that they're played.
pub fn Player.unfamiliar(self, chords: [Chord]) -> List<Chord> {
  var found = List<Chord>(), seen = Set.of(@known)
  for chord in chords {
    if seen.add(shape_of(chord)) { found.push(chord) }
  }

  found
}
