import ./named { key_named }
import ./song

fn player(known: Str, max_fret: Fret = 11) -> Player { Player(chord.parse_list(known), max_fret) }

fn in_c_major() -> Context { Context.as_written(song.parse(""), key_named("C")) }

// The key matters only to stand-ins.
fn fret_for(names: Str, known: Str, max_fret: Fret = 11) -> Fret {
  best_fret(chord.parse_list(names), in_c_major(), player(known, max_fret))
}

fn easy_fret_for(names: Str, known: Str) -> Fret {
  beginner = Player(chord.parse_list(known), max_fret: 7, wants_stand_ins: true)
  best_fret(chord.parse_list(names), in_c_major(), beginner)
}

test "the capo goes where the shapes are known" {
  expect fret_for("Bb Eb F Gm", "G C D Em") == 3
  expect fret_for("G C D Em", "G C D Em") == 0
  expect fret_for("F# B C#", "G C D") == 11
}

test "a tie goes to the lowest fret" {
  expect fret_for("Bb Eb F", "G C D A E") == 1
  expect fret_for("Bb Eb F", "") == 0
  expect fret_for("", "G") == 0
}

test "the capo goes no higher than the player allows" {
  expect fret_for("F# B C#", "G C D", max_fret: 7) == 4
  expect fret_for("Bb Eb F", "G C D", max_fret: 3) == 3
}

test "a shape counts once, however often it's played" {
  expect fret_for("Bm Bm Bm Bm F Bb", "Am E A") == 1
}

test "spelling doesn't make a new shape, but a seventh or a bass note does" {
  chords = chord.parse_list("Bbmin7 CM7 G/G D7 D/F# D/Gb D7")
  expect player("A#m7 Cmaj7 G D").unfamiliar(chords).map(found => "{found}") == ["D7", "D/F#"]
}

test "with stand-ins, the fewest unfamiliar shapes win, then the fewest replaced, then the lower" {
  expect fret_for("Cmaj7 Fmaj7 G7", "G C D F#7") == 1
  expect easy_fret_for("Cmaj7 Fmaj7 G7", "G C D F#7") == 5
  expect easy_fret_for("C7", "C A7") == 3
  expect easy_fret_for("C7", "G A") == 3
}

test "a replaced shape counts once, however often it's played" {
  expect easy_fret_for("C7 C7 C7 F7 G7", "C7 F G A D7 E7") == 3
}

test "each fret's stand-ins go by the key that's played there" {
  // At fret 5 this is Asus4 in G, which takes Am. At fret 7 it's Gsus4 in F, which takes Gm.
  expect easy_fret_for("Dsus4", "Am") == 5
  expect easy_fret_for("Dsus4", "G") == 0
}
