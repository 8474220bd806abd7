import ./chord
import ./layout { PageWidth }
import ./sheet
import ./song

fn drawn(text: Str, listed: Str, width: PageWidth = 80) -> List<Text> {
  starred = star_listed(song.parse(text), chord.parse_list(listed))
  sheet.draw(starred, width).lines().map(line => "{line}")
}

test "a listed shape has a star each time that it's played, however it's spelled" {
  expect drawn("[A#m7]Morning [G]and [B♭min7]night\n[A#m7]la", "Bbm7")
    == ["A#m7*   G   B♭min7*", "Morning and night", "A#m7*", "la"]
  expect drawn("[G/G]Morning", "G") == ["G/G*", "Morning"]
}

test "no other shape has one, and nor does a bracket that isn't a chord" {
  expect drawn("[D]one [D7]two [D/F#]three [D G]", "D/Gb")
    == ["D   D7  D/F#*", "one two three [D G]"]
  expect drawn("[D]one", "") == ["D", "one"]
}

test "a chord with no syllable has its star" {
  expect drawn("[F][C]la[F]", "F") == ["F* C F*", "   la"]
}

test "a star never touches the next chord" {
  expect drawn("[Am]Oh [C]my", "Am") == ["Am* C", "Oh  my"]
  expect drawn("[F]A[C]men", "F") == ["F* C", "A--men"]
}

test "a star never runs off the page, or leaves its chord" {
  expect drawn("it is [Bm]I", "Bm", 9) == ["      Bm*", "it is I"]
  expect drawn("it is [Bm]I", "Bm", 8) == ["it is", "Bm*", "I"]
  expect drawn("[Bm]I", "Bm", 2) == ["Bm*", "I"]
}
