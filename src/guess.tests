fn guessed(names: Str) -> Text? { key_of(chord.parse_list(names)).map(key => "{key}") }

expect guessed("") is none

test "a song usually begins and ends at home" {
  expect guessed("G G7 C G Em D G") == "G"
  expect guessed("Am C D F Am C E7 Am") == "Am"
  expect guessed("A7 D7 A7 E7 D7 A7 E7") == "A"
  expect guessed("F C C7 F Bb F Eb Bb F") == "F"
  expect guessed("E5 G5 A5 E5") == "Em"
}

test "a song may begin or end away from home" {
  expect guessed("D7 G C D G") == "G"
  expect guessed("C G Am F") == "C"
  expect guessed("Am F G C") == "C"
  expect guessed("Dm7 G7 Cmaj7") == "C"
  expect guessed("Em Am B7 Em Am B7 E") == "Em"
}

test "the key is spelled as the song spells it" {
  expect guessed("Gb Cb Db Gb") == "Gb"
  expect guessed("F# B C# F#") == "F#"
  expect guessed("A# D# F A#") == "Bb"
}
