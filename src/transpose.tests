import ./named { key_named }

fn shifted(names: Str, semitones: Int, key_name: Str) -> Text {
  new_key = key_named(key_name)
  chord.parse_list(names).map(found => "{shift(found, semitones, new_key)}").join(" ")
}

test "a key's own chords follow its signature" {
  scale = "C Dm Em F G7 Am Bdim"
  expect shifted(scale, 4, "E") == "E F#m G#m A B7 C#m D#dim"
  expect shifted(scale, -4, "Ab") == "Ab Bbm Cm Db Eb7 Fm Gdim"
  expect shifted(scale, 6, "F#") == "F# G#m A#m B C#7 D#m E#dim"
  expect shifted(scale, 6, "Gb") == "Gb Abm Bbm Cb Db7 Ebm Fdim"
}

test "borrowed chords are flat, and chords that lead upward are sharp" {
  expect shifted("Eb Ab Bb Db", 7, "G") == "Bb Eb F Ab"
  expect shifted("C#dim D#dim F#m7b5 G#dim7", 5, "F") == "F#dim G#dim Bm7b5 C#dim7"
  expect shifted("Am G#dim E7 Bb", 5, "Dm") == "Dm C#dim A7 Eb"
}

test "a note outside the key takes its plain name" {
  expect shifted("Eb Ab Bb", 1, "Db") == "E A B"
  expect shifted("C#dim F#dim", 11, "B") == "Cdim Fdim"
}

test "a poor spelling isn't carried over" { expect shifted("F A# D/Gb", 5, "Bb") == "Bb Eb G/B" }

test "a bass note moves with its root" {
  expect shifted("G D/F# Em7/D C6/9/E", 3, "Bb") == "Bb F/A Gm7/F Eb6/9/G"
  expect shifted("Am Am/G# Am/G Am/F#", 5, "Dm") == "Dm Dm/C# Dm/C Dm/B"
  expect shifted("C/Bb Fm/Ab", 7, "G") == "G/F Cm/Eb"
}

test "a bass note in the chord is spelled as part of it, unless that takes a double sign" {
  expect shifted("E/G#", 9, "F#m") == "C#/E#"
  expect shifted("Ab/C", 8, "Ab") == "E/G#"
  expect shifted("E/G#", 11, "G#m") == "D#/G"
}

test "a bass note that's an altered fifth or a diminished seventh is spelled as that" {
  expect shifted("B7b5/F Dm#5/A#", -2, "C") == "A7b5/Eb Cm#5/G#"
  expect shifted("C#dim7/Bb G#dim7/F", -2, "C") == "Bdim7/Ab F#dim7/Eb"
  expect shifted("Bdim7/Ab", 5, "F") == "Edim7/Db"
}

test "a shifted chord reads back as itself" (root: Note, bass: Note?, semitones: Int, key: Key) {
  written = each("", "m7b5", "6/9", "5", "(b5)", "dim", "+")
  quality.Meaning { tones, says_minor } = quality.meaning_of(written) else panic("it's a quality")
  moved = shift(Chord { root, quality: written, tones, says_minor, bass }, semitones, key)
  expect chord.parse("{moved}") == moved
}
