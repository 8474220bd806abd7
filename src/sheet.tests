import ./song

fn drawn(text: Str, width: PageWidth = 80) -> List<Text> {
  draw(song.parse(text), width).lines().map(line => "{line}")
}

test "a chord starts above its syllable" {
  expect drawn("A[G]mazing [G7]grace, how [C]sweet")
    == [" G      G7         C", "Amazing grace, how sweet"]
}

test "words move apart to keep chords from touching" {
  expect drawn("[Gmaj7]I [C]am") == ["Gmaj7 C", "I     am"]
  expect drawn("[Am]Oh [C]my") == ["Am C", "Oh my"]
}

test "a word that's stretched is held together by hyphens" {
  expect drawn("[Am7]A[D]men") == ["Am7 D", "A---men"]
  expect drawn("a[G][C]men") == [" G C", "a--men"]
  expect drawn("[Gmaj7]so-[C]so") == ["Gmaj7 C", "so-   so"]
}

test "a chord may have no syllable" {
  expect drawn("[G][C]la[D]") == ["G C D", "  la"]
  expect drawn("[G] [C] [D]") == ["G C D"]
}

test "chords with no words are kept apart from words with no chords" {
  expect drawn("[G] [C]\nla la") == ["G C", "", "la la"]
  expect drawn("[G] [C]\n\nla la") == ["G C", "", "la la"]
  expect drawn("[G]\n[C]la") == ["G", "C", "la"]
}

test "labels, blank lines and indents stay" {
  expect drawn("[Chorus]\r\n\r\n  [G]la [x2]") == ["[Chorus]", "", "  G", "  la [x2]"]
}

test "columns are counted as a terminal shows them" {
  expect drawn("cafe\u{301} [G]noir") == ["     G", "cafe\u{301} noir"]
  expect drawn("[Am7]さ[E]くら[F]さ") == ["Am7 E   F", "さ  くらさ"]
  expect drawn("[Am7]e[G]\u{301}") == ["Am7 G", "    e\u{301}"]
  expect drawn("la\t[G]la") == ["        G", "la      la"]
}

test "a control character can't move the cursor" {
  expect drawn("\u{1b}[2J[G]la") == ["    G", "\u{fffd}[2Jla"]
}

test "a control character in a chord's name can't move the chords after it" {
  expect drawn("[C7(b9,\t#11)]la [G]la") == ["C7(b9, #11) G", "la          la"]
  expect drawn("[C7(b9,{each("\r", "\u{c}")}#11)]la [G]la")
    == ["C7(b9,\u{fffd}#11) G", "la          la"]
}

test "chords and words wrap together, between words" {
  expect drawn("A[G]mazing [G7]grace, how [C]sweet the [G]sound", 18)
    == [" G      G7", "Amazing grace, how", "C         G", "sweet the sound"]
  expect drawn("one   two", 4) == ["one", "two"]
}

test "a chord that would run off the page takes its word to the next row" {
  expect drawn("it is [Cmaj7]I", 11) == ["      Cmaj7", "it is I"]
  expect drawn("it is [Cmaj7]I", 10) == ["it is", "Cmaj7", "I"]
}

test "a word that's wider than the page is cut at a chord, or else at the edge" {
  expect drawn("[G]halle[C]lujah", 8) == ["G", "halle", "C", "lujah"]
  expect drawn("hallelujah", 8) == ["halleluj", "ah"]
  expect drawn("さくら", 5) == ["さく", "ら"]
}

test "a chord that's wider than the page is printed whole" {
  expect drawn("[Cmaj7]a [G]b", 2) == ["Cmaj7", "a", "G", "b"]
}

test "an indent gives way to the first word" { expect drawn("      hello", 8) == ["hello"] }

test "the widest page doesn't wrap" { expect drawn("[G]la la", Int.max_value()) == ["G", "la la"] }

// Chords begin with capitals and the words have none, so a reader can tell their lines apart.
table Piece   | text: Str | is_chord: Bool = false {
  short_chord | "G"       | true
  long_chord  | "F#m7b5"  | true
  letter      | "o"
  syllable    | "lah"
  wide        | "さ"
  space       | " "
  label       | "[x2]"
}

// The letters that a singer reads, and each chord with the count of letters before its own.
data Reading { letters: List<Char> = [], chords: List<(Text, Int)> = [] }

fn columns_of(c: Char) -> Int {
  if c == 'さ' { 2 } else { 1 }
}

fn is_sung(c: Char) -> Bool { c is not ' ' | '-' }

fn is_chord_line(line: Str) -> Bool { line.trim().get(0) is some('A'..='G') }

// Reads a printed sheet by eye. Chords that touched would be read as one name. Returns with it
// whether each chord has a letter starting directly below it.
fn read_sheet(lines: [Text]) -> (Reading, List<Bool>) {
  var reading = Reading {}, is_on_letter = List<Bool>()
  for at, line in lines {
    if not is_chord_line(line) {
      reading.letters.append(line.char_list().filter(is_sung))
      continue
    }

    var starts = List<Int>(), column = 0
    if lines.get(at + 1) is some(below) and not is_chord_line(below) {
      for c in below.chars {
        if is_sung(c) { starts.push(column) }
        column += columns_of(c)
      }
    }

    column = 0
    for name in line.split(' ') {
      if not name.is_empty() {
        reading.chords.push((name, reading.letters.size + starts.count(start => start < column)))
        is_on_letter.push(starts.has(column))
      }

      column += name.size + 1
    }
  }

  (reading, is_on_letter)
}

type NarrowPage = Int where 1 <= it <= 30

test "a singer reads from the sheet what the leader wrote" (
  pieces: List<Piece>,
  width: NarrowPage,
) {
  var text = "", written = Reading {}, has_syllable = List<Bool>()
  for at, piece in pieces {
    if piece.is_chord {
      text.add("[{piece.text}]")
      written.chords.push((piece.text, written.letters.size))
      has_syllable.push(pieces.get(at + 1) is some(:letter | :syllable | :wide | :label))
    } else {
      text.add(piece.text)
      written.letters.append(piece.text.char_list().filter(is_sung))
    }
  }

  lines = drawn(text, width)
  expect read_sheet(lines) == (written, has_syllable)
  for line in lines {
    expect line.char_list().sum(columns_of) <= width or line == "F#m7b5" or line == "さ"
  }
}
