// What a chord's stand-in depends on, from the rest of its song.
import ./capo { Fret }
import ./chord { Shape, shape_of }
import ./key { Key }
import ./song { Song }

// A context moves with its song's chords: from how they're written, to how they're heard, to how
// they're played behind a capo.
pub type Context {
  // The key that the chords are in at that stage.
  pub readonly key: Key,
  // Whether they've been spelled for that key, or are still as they were written.
  pub readonly is_respelled: Bool,
  // The shapes that the song names as minor anywhere. They're measured from the key note, so
  // they're the same in every key.
  pub readonly minor_shapes: Set<Shape>,
}

pub fn from_key_note(shape: Shape, key: Key) -> Shape {
  claim result == chord.lowered(shape, key.tonic().pitch())

  chord.lower(shape, key.tonic().pitch())
}

// `key` is the key that the song is written in.
pub fn Context.as_written(song: Song, key: Key) -> Context {
  claim result.key == key and not result.is_respelled
  claim every shape: Shape {
    result.minor_shapes.has(shape) == any line in song.lines {
      any change in line.changes {
        change.chord.says_minor and from_key_note(shape_of(change.chord), key) == shape
      }
    }
  }

  named_minor = song.lines.flat_map(line => line.changes.filter(change => change.chord.says_minor))
  minor_shapes = Set.of(named_minor.map(change => from_key_note(shape_of(change.chord), key)))
  Context { key, is_respelled: false, minor_shapes }
}

// Any shift respells the chords, even one to the same key.
pub fn Context.shifted_to(self, key: Key) -> Context {
  claim result.key == key and result.is_respelled and identical(result.minor_shapes, @minor_shapes)

  Context { ..self, key, is_respelled: true }
}

// Returns the context of the shapes that are played, given that of the chords that are heard.
pub fn Context.behind_capo(self, fret: Fret) -> Context {
  claim result.key == @key.shifted(-fret) and identical(result.minor_shapes, @minor_shapes)
  claim result.is_respelled == (@is_respelled or fret > 0)

  if fret == 0 { self } else { @shifted_to(@key.shifted(-fret)) }
}
