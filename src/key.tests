import ./named { key_named }

test "a key reads back as it's written" (key: Key) { expect Key.read("{key}") == key }

test "a key's name gives its signature" {
  expect key_named("Eb") == Key { signature: -3, mode: :major }
  expect key_named("F# minor") == Key { signature: 3, mode: :minor }
  expect Key.read(each("", "g", "G7", "H")) is none
}

test "a key that would need double signs is renamed" {
  expect key_named("A#") == key_named("Bb")
  expect key_named("Dbm") == key_named("C#m")
}

fn keys_above(name: Str) -> Text {
  List.filled_by(12, semitones => "{key_named(name).shifted(semitones)}").join(" ")
}

test "shifting gives the usual keys" {
  expect keys_above("C") == "C Db D Eb E F F# G Ab A Bb B"
  expect keys_above("Am") == "Am Bbm Bm Cm C#m Dm Ebm Em Fm F#m Gm G#m"
  expect key_named("C").shifted(-14) == key_named("Bb")
  expect key_named("Gb").shifted(-12) == key_named("Gb")
}
