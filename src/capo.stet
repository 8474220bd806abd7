// Chooses where to put the capo.
import ./chord { Chord }
import ./note { Pitch }
import ./quality { Tones }

// From the twelfth fret on, the same shapes come round again.
pub const last_fret = 11

// Fret 0 is no capo.
pub type Fret = Int where 0 <= it <= last_fret, "has to be from 0 to 11"

// A chord apart from its spelling, so that A#m7 and Bbmin7 are one shape.
pub data Shape { root: Pitch, tones: Tones, bass: Pitch }

pub fn shape_of(chord: Chord) -> Shape {
  Shape { root: chord.root.pitch(), tones: chord.tones, bass: (chord.bass else chord.root).pitch() }
}

pub data Player { known: List<Shape>, max_fret: Fret }

// Returns the shape that makes this sound when the capo is at `fret`.
fn fingering(sound: Shape, fret: Fret) -> Shape {
  Shape { ..sound, root: note.raise(sound.root, -fret), bass: note.raise(sound.bass, -fret) }
}

fn count_unfamiliar(sounds: [Shape], known: [Shape], fret: Fret) -> Int {
  sounds.count(sound => not known.has(fingering(sound, fret)))
}

// Returns the lowest of the frets that leave the fewest shapes to learn.
pub fn best_fret(chords: [Chord], player: Player) -> Fret {
  sounds = Set.of(chords.map(shape_of)).keys()
  var best: Fret = 0, fewest = count_unfamiliar(sounds, player.known, 0)
  for fret in 1..player.max_fret + 1 {
    count = count_unfamiliar(sounds, player.known, fret)
    if count < fewest {
      best = fret
      fewest = count
    }
  }

  best
}

// Returns one chord for each shape that the player doesn't know, in the order that they're played.
pub fn Player.unfamiliar(self, chords: [Chord]) -> List<Chord> {
  var found = List<Chord>(), seen = Set.of(@known)
  for chord in chords {
    if seen.add(shape_of(chord)) { found.push(chord) }
  }

  found
}
