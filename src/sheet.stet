// Draws a song as lines of chords above lines of words.
import unicode
import ./cell
import ./layout { PageWidth, Row }
import ./song { Song }

fn chord_line(row: Row) -> Text {
  var line = "", end = 0
  for at, each_cell in row.cells {
    chord = each_cell.chord else continue
    line.add(" ".repeat(row.columns[at] - end))
    line.add(chord.text)
    end = row.columns[at] + chord.width
  }

  line
}

// Wide scripts, such as Chinese, don't join their letters into words with hyphens.
fn is_part_of_word(letter: Str) -> Bool {
  letter.chars.any(c => (unicode.is_letter(c) and unicode.char_width(c) == 1) or c is '\'' | '’')
}

// A word that's stretched to make room for its chords is held together by hyphens.
fn lyric_line(row: Row) -> Text {
  var line = "", end = 0, previous: Str = ""
  for at, each_cell in row.cells {
    letter = each_cell.letter
    if letter.text.is_empty() { continue }
    gap = row.columns[at] - end
    if gap > 0 {
      filler = if is_part_of_word(previous) and is_part_of_word(letter.text) { "-" } else { " " }
      line.add(filler.repeat(gap))
    }

    line.add(letter.text)
    end = row.columns[at] + letter.width
    previous = letter.text
  }

  line.trim_end()
}

pub fn draw(song: Song, page_width: PageWidth) -> Text {
  var sheet = "", ends_with_chords = false
  for line in song.lines {
    cells = cell.cells_of(line)
    if cells.all(each_cell => each_cell.is_blank()) {
      sheet.add("\n")
      ends_with_chords = false
    }

    for row in layout.wrap(cells, page_width) {
      chords = chord_line(row)
      lyric = lyric_line(row)

      // An indent that leaves no room for the first word has a row to itself, which isn't shown.
      if chords.is_empty() and lyric.is_empty() { continue }

      // Chords that have no words mustn't seem to belong to the words of the next row.
      if not chords.is_empty() or ends_with_chords { sheet.add("{chords}\n") }
      if not lyric.is_empty() { sheet.add("{lyric}\n") }
      ends_with_chords = lyric.is_empty()
    }
  }

  sheet
}
