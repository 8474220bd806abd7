import ./song

fn drawn(text: Str) -> List<Text> { draw(song.parse(text)).lines().map(line => "{line}") }

test "a chord starts above its syllable" {
  expect drawn("A[G]mazing [G7]grace, how [C]sweet")
    == [" G      G7         C", "Amazing grace, how sweet"]
}

test "words move apart to keep chords from touching" {
  expect drawn("[Gmaj7]I [C]am") == ["Gmaj7 C", "I     am"]
  expect drawn("[Am]Oh [C]my") == ["Am C", "Oh my"]
}

test "a word that's stretched is held together by hyphens" {
  expect drawn("[Am7]A[D]men") == ["Am7 D", "A---men"]
  expect drawn("a[G][C]men") == [" G C", "a--men"]
  expect drawn("[Gmaj7]so-[C]so") == ["Gmaj7 C", "so-   so"]
}

test "a chord may have no syllable" {
  expect drawn("[G][C]la[D]") == ["G C D", "  la"]
  expect drawn("[G] [C] [D]") == ["G C D"]
}

test "chords with no words are kept apart from words with no chords" {
  expect drawn("[G] [C]\nla la") == ["G C", "", "la la"]
  expect drawn("[G] [C]\n\nla la") == ["G C", "", "la la"]
  expect drawn("[G]\n[C]la") == ["G", "C", "la"]
}

test "labels, blank lines and indents stay" {
  expect drawn("[Chorus]\r\n\r\n  [G]la [x2]") == ["[Chorus]", "", "  G", "  la [x2]"]
}

test "columns are counted as a terminal shows them" {
  expect drawn("cafe\u{301} [G]noir") == ["     G", "cafe\u{301} noir"]
  expect drawn("[Am7]さ[E]くら[F]さ") == ["Am7 E   F", "さ  くらさ"]
  expect drawn("[Am7]e[G]\u{301}") == ["Am7 G", "    e\u{301}"]
  expect drawn("la\t[G]la") == ["        G", "la      la"]
}

test "a control character can't move the cursor" {
  expect drawn("\u{1b}[2J[G]la") == ["    G", "\u{fffd}[2Jla"]
}
