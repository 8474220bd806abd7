import unicode
import ./models/reading { NarrowPage, Piece }
import ./song

fn drawn(text: Str, width: PageWidth = 80) -> List<Text> {
  draw(song.parse(text), width).lines().map(line => "{line}")
}

test "a chord starts above its syllable" {
  expect drawn("A[G]mazing [G7]grace, how [C]sweet")
    == [" G      G7         C", "Amazing grace, how sweet"]
}

test "words move apart to keep chords from touching" {
  expect drawn("[Gmaj7]I [C]am") == ["Gmaj7 C", "I     am"]
  expect drawn("[Am]Oh [C]my") == ["Am C", "Oh my"]
}

test "a word that's stretched is held together by hyphens" {
  expect drawn("[Am7]A[D]men") == ["Am7 D", "A---men"]
  expect drawn("a[G][C]men") == [" G C", "a--men"]
  expect drawn("[Gmaj7]so-[C]so") == ["Gmaj7 C", "so-   so"]
}

test "a chord may have no syllable" {
  expect drawn("[G][C]la[D]") == ["G C D", "  la"]
  expect drawn("[G] [C] [D]") == ["G C D"]
}

test "chords with no words are kept apart from words with no chords" {
  expect drawn("[G] [C]\nla la") == ["G C", "", "la la"]
  expect drawn("[G] [C]\n\nla la") == ["G C", "", "la la"]
  expect drawn("[G]\n[C]la") == ["G", "C", "la"]
}

test "labels, blank lines and indents stay" {
  expect drawn("[Chorus]\r\n\r\n  [G]la [x2]") == ["[Chorus]", "", "  G", "  la [x2]"]
}

test "columns are counted as a terminal shows them" {
  expect drawn("cafe\u{301} [G]noir") == ["     G", "cafe\u{301} noir"]
  expect drawn("[Am7]さ[E]くら[F]さ") == ["Am7 E   F", "さ  くらさ"]
  expect drawn("[Am7]e[G]\u{301}") == ["Am7 G", "    e\u{301}"]
  expect drawn("la\t[G]la") == ["        G", "la      la"]
}

test "a tab goes to the next eighth column of the words" {
  expect drawn("\t\t[G]o") == ["{" ".repeat(16)}G", "{" ".repeat(16)}o"]
  expect drawn("1234567\to") == ["1234567 o"]
  expect drawn("12345678\to") == ["12345678        o"]
  expect drawn("さe\u{301}[G]\to") == ["   G", "さe\u{301}     o"]
}

test "a control character can't move the cursor" {
  expect drawn("\u{1b}[2J[G]la") == ["    G", "\u{fffd}[2Jla"]
}

test "a control character in a chord's name can't move the chords after it" {
  expect drawn("[C7(b9,\t#11)]la [G]la") == ["C7(b9, #11) G", "la          la"]
  expect drawn("[C7(b9,\u{c}#11)]la [G]la") == ["C7(b9,\u{fffd}#11) G", "la          la"]
  expect drawn("[C7(b9,\r#11)]la [G]la") == ["[C7(b9,", "        G", "#11)]la la"]
}

test "chords and words wrap together, between words" {
  expect drawn("A[G]mazing [G7]grace, how [C]sweet the [G]sound", 18)
    == [" G      G7", "Amazing grace, how", "C         G", "sweet the sound"]
  expect drawn("one   two", 4) == ["one", "two"]
}

test "an em space or a Japanese space ends a word too" {
  expect drawn("[G]Amazing\u{2003}grace", 10) == ["G", "Amazing", "grace"]
  expect drawn("さくら\u{3000}[G]さくら\u{3000}[C]やよいの", 14)
    == ["        G", "さくら  さくら", "C", "やよいの"]
  expect drawn("さくら\u{3000}さくら", 12) == ["さくら", "さくら"]
}

test "a chord that would run off the page takes its word to the next row" {
  expect drawn("it is [Cmaj7]I", 11) == ["      Cmaj7", "it is I"]
  expect drawn("it is [Cmaj7]I", 10) == ["it is", "Cmaj7", "I"]
}

test "a word that's wider than the page is cut at a chord, or else at the edge" {
  expect drawn("[G]halle[C]lujah", 8) == ["G", "halle", "C", "lujah"]
  expect drawn("hallelujah", 8) == ["halleluj", "ah"]
  expect drawn("さくら", 5) == ["さく", "ら"]
}

test "a run of chords is broken only if there's no room for it and its word" {
  expect drawn("so [Am][C]a[G]men", 9) == ["so", "Am C G", "   a-men"]
  expect drawn("so [Am][C]a[G]men", 7) == ["so", "Am", "C G", "a-men"]
  expect drawn("[Am][C]amen[Gmaj7] so", 8) == ["Am C", "   amen", "Gmaj7", " so"]
  expect drawn("[Am][C]halle[G]lujah", 8) == ["Am", "C", "halle", "G", "lujah"]
}

test "a chord before a space takes its whole run to the next row, if there's room" {
  expect drawn("so [Am][C] amen", 8) == ["so", "Am C", "    amen"]
  expect drawn("so [Am][C] amen", 7) == ["so", "Am", "C", " amen"]
  expect drawn("so [C]   amen", 7) == ["so", "C", "   amen"]
  expect drawn("so [C]   amen", 6) == ["   C", "so", "amen"]
  expect drawn("[C] amen[Gmaj7] so", 6) == ["C", " amen", "Gmaj7", " so"]
}

test "a chord that's wider than the page is printed whole" {
  expect drawn("[Cmaj7]a [G]b", 2) == ["Cmaj7", "a", "G", "b"]
}

test "an indent gives way to the first word" { expect drawn("      hello", 8) == ["hello"] }

test "the widest page doesn't wrap" { expect drawn("[G]la la", Int.max_value()) == ["G", "la la"] }

fn expect_read_back(lines: [List<Piece>], width: PageWidth) {
  sheet = draw(song.parse(reading.song_text(lines)), width)
  expect reading.expect_singable(sheet.lines(), lines, width) == reading.chord_names(lines)
}

test "a singer reads from the sheet what the leader wrote" (
  lines: List<List<Piece>>,
  width: NarrowPage,
) {
  expect_read_back(lines, width)
}

test "any three pieces are read back, above a line of plain words" {
  for first in Piece.all {
    for second in Piece.all {
      for third in Piece.all {
        for width in [1, 4, 9, 30] {
          expect_read_back([[first, second, third], [:syllable]], width)
        }
      }
    }
  }
}

test "any six chords, syllables and spaces are read back, wherever the page ends" {
  pieces: [Piece; 4] = [:short_chord, :long_chord, :syllable, :space]
  for code in 0..4.pow(6) {
    line = List.filled_by(6, at => pieces[code / 4.pow(at) % 4])
    for width in [4, 7, 8, 10, 13] { expect_read_back([line], width) }
  }
}

// A tab, and all of Unicode's spaces but the Ogham mark, which is seen, and those that forbid a
// break.
fn word_gaps() -> List<Char> {
  var gaps: List<Char> = ['\t']
  for code in 0..=0x3000 {
    gap = Char.of(u32(code)) else continue
    is_space = unicode.category(gap).label == "Zs"
    if is_space and code is not 0x1680 | 0xa0 | 0x2007 | 0x202f { gaps.push(gap) }
  }

  gaps
}

type WordSize = Int where 1 <= it <= 8

test "a word that fits the page is never cut, whatever spaces are around it" (
  words: List<(WordSize, u8)>,
  spare_columns: NarrowPage,
) {
  gaps = word_gaps()
  expect gaps.size == 14
  width = (words.map(((size, _)) => size).max() else 1) + spare_columns - 1
  line = words.map(((size, gap)) => "{"o".repeat(size)}{gaps[gap % gaps.size]}").join("")
  rows = drawn(line, width)
  expect rows.flat_map(row => unicode.words(row).map(word => word.size))
    == words.map(((size, _)) => size)
  expect rows.all(row => unicode.display_width(row) <= width)
}
