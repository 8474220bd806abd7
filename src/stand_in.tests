import ./named { chord_named, key_named }
import ./song

// Returns the name of the stand-in, as it's listed.
fn stand_in_for(name: Str, known: Str, key: Str = "C") -> Text? {
  listed = chord.parse_list(known)
  shape = chord.shape_of(chord_named(name))
  in_song = Context.as_written(song.parse("[{name}]"), key_named(key))
  "{listed[try find(shape, listed.map(chord.shape_of), in_song)]}"
}

test "a known shape stays, however it's spelled" {
  expect stand_in_for("G7", "G G7") is none
  expect stand_in_for("Bbmin7", "Bbm A#m7") is none
  expect stand_in_for("Dsus4", "D Dsus") is none
}

test "a stand-in has the same root, and the same bass or none" {
  expect stand_in_for("G7/B", "C G") == "G"
  expect stand_in_for("G7/B", "G/B") == "G/B"
  expect stand_in_for("Gb7/Bb", "F#/A#") == "F#/A#"
  expect stand_in_for("G7/B", "G/G") == "G/G"
  expect stand_in_for("G7/B", "G/D G7/D Bdim") is none
  expect stand_in_for("G7", "G/B") is none
}

test "a stand-in is the same kind of chord" {
  expect stand_in_for("E7#9", "Em Em7 E5") is none
  expect stand_in_for("E7#9", "Em E") == "E"
  expect stand_in_for("Bm7b5", "Bm Bm(no5)") is none
  expect stand_in_for("Bm7b5", "Bdim") == "Bdim"
  expect stand_in_for("C7#5", "C C(no5)") is none
  expect stand_in_for("C7#5", "Caug") == "Caug"
  expect stand_in_for("C7b13", "Caug") is none
  expect stand_in_for("Cadd9", "Csus2 C5") is none
}

test "a stand-in has no note that the chord lacks, leaving both basses aside" {
  expect stand_in_for("Am/G", "Am7") is none
  expect stand_in_for("Am9/F#", "Am/F#") == "Am/F#"
  expect stand_in_for("Cmaj7", "C7 C6") is none
  expect stand_in_for("C7b5", "C") is none
}

test "the most notes win, then the bass, and then the order of the list" {
  expect stand_in_for("G9/B", "G G/B G7") == "G7"
  expect stand_in_for("G9/C", "G/C G7") == "G7"
  expect stand_in_for("D7/F#", "D D/F#") == "D/F#"
  expect stand_in_for("C6/9", "C Cadd9 C6") == "Cadd9"
  expect stand_in_for("C6/9", "C C6 Cadd9") == "C6"
  expect stand_in_for("Am9", "Amin7 Am7") == "Amin7"
}

test "a chord with no third takes the one that its key suggests" {
  expect stand_in_for("Dsus4", "Dm D", key: "G") == "D"
  expect stand_in_for("Dsus4", "D Dm", key: "C") == "Dm"
  expect stand_in_for("A5", "A Am", key: "Am") == "Am"
  expect stand_in_for("Bbsus2/F", "Bbm Bb/F Bb", key: "C") == "Bb"

  // A minor key's fifth is major, though its scale is the natural one.
  expect stand_in_for("E7sus4", "Em E", key: "Am") == "E"
  expect stand_in_for("Esus4", "E Em", key: "C") == "Em"
  expect stand_in_for("Dsus2", "D Dm", key: "Am") == "Dm"
}

test "a third in the bass decides in place of the key" {
  key = each("C", "A", "G", "Am", "Gm", "Dm")
  expect stand_in_for(each("Asus2/C#", "Asus2/Db"), "Am A", key) == "A"
  expect stand_in_for(each("Gsus4/Bb", "G5/A#"), "G Gm", key) == "Gm"
  expect stand_in_for("B7sus4/D", "B Bm", key) == "Bm"

  // It has to be that very chord, and it's still the last resort.
  expect stand_in_for("Asus2/C#", "Am A/C# A7", key) is none
  expect stand_in_for("Gsus4/Bb", "G Gm/Bb Gm7", key) is none
  expect stand_in_for("Asus2/C#", "A Asus2", key) == "Asus2"
  expect stand_in_for("Asus4(no5)/C#", "A Am", key) is none
}

test "a name that says minor decides after the bass, and before the key" {
  expect stand_in_for(each("Em7sus4", "E-9sus4", "Emi(no3)/D"), "E Em", key: "Am") == "Em"
  expect stand_in_for("Em7sus4/G#", "Em E", key: "C") == "E"
  expect stand_in_for("Em7sus4", "E Em7", key: "Am") is none
  expect stand_in_for("Em7sus4", "Em Esus4", key: "Am") == "Esus4"

  // These only begin like one.
  expect stand_in_for(each("Emaj7sus4", "Ema9sus4", "E7sus4-9"), "Em E", key: "Am") == "E"
}

test "any other bass leaves it to the key" {
  name = "Asus2/{each("Bb", "B", "D", "Eb", "E", "F", "F#", "G", "G#", "A")}"
  expect stand_in_for(name, "A Am", key: "C") == "Am"
  expect stand_in_for(name, "Am A", key: "D") == "A"
}

test "a third is added only as a last resort, to a plain fifth, and in just that chord" {
  expect stand_in_for("Gsus4", "G G5") == "G5"
  expect stand_in_for("Gsus4(b5)", "G Gm") is none
  expect stand_in_for("Gsus4(no5)", "G Gm") is none
  expect stand_in_for("G7sus4/D", "Gm G7 G/D") is none
}
