fn named(name: Str) -> Key { Key.read(name) else panic("{name} isn't a key") }

test "a key reads back as it's written" (key: Key) { expect Key.read("{key}") == key }

test "a key's name gives its signature" {
  expect named("Eb") == Key { signature: -3, mode: :major }
  expect named("F# minor") == Key { signature: 3, mode: :minor }
  expect Key.read(each("", "g", "G7", "H")) is none
}

test "a key that would need double signs is renamed" {
  expect named("A#") == named("Bb")
  expect named("Dbm") == named("C#m")
}

fn keys_above(name: Str) -> Text {
  List.filled_by(12, semitones => "{named(name).shifted(semitones)}").join(" ")
}

test "shifting gives the usual keys" {
  expect keys_above("C") == "C Db D Eb E F F# G Ab A Bb B"
  expect keys_above("Am") == "Am Bbm Bm Cm C#m Dm Ebm Em Fm F#m Gm G#m"
  expect named("C").shifted(-14) == named("Bb")
  expect named("Gb").shifted(-12) == named("Gb")
}
