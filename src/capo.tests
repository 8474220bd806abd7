fn player(known: Str, max_fret: Fret = 11) -> Player { Player(chord.parse_list(known), max_fret) }

fn fret_for(names: Str, known: Str, max_fret: Fret = 11) -> Fret {
  best_fret(chord.parse_list(names), player(known, max_fret))
}

test "the capo goes where the shapes are known" {
  expect fret_for("Bb Eb F Gm", "G C D Em") == 3
  expect fret_for("G C D Em", "G C D Em") == 0
  expect fret_for("F# B C#", "G C D") == 11
}

test "a tie goes to the lowest fret" {
  expect fret_for("Bb Eb F", "G C D A E") == 1
  expect fret_for("Bb Eb F", "") == 0
  expect fret_for("", "G") == 0
}

test "the capo goes no higher than the player allows" {
  expect fret_for("F# B C#", "G C D", max_fret: 7) == 4
  expect fret_for("Bb Eb F", "G C D", max_fret: 3) == 3
}

test "a shape counts once, however often it's played" {
  expect fret_for("Bm Bm Bm Bm F Bb", "Am E A") == 1
}

test "spelling doesn't make a new shape, but a seventh or a bass note does" {
  chords = chord.parse_list("Bbmin7 CM7 G/G D7 D/F# D/Gb D7")
  expect player("A#m7 Cmaj7 G D").unfamiliar(chords).map(found => "{found}") == ["D7", "D/F#"]
}
