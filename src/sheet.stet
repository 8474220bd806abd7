// Draws a song as lines of chords above lines of words.
import unicode
import ./cell
import ./layout { Row }
import ./song { Song }

fn chord_line(row: Row) -> Text {
  var line = "", end = 0
  for at, each_cell in row.cells {
    chord = each_cell.chord else continue
    line.add(" ".repeat(row.columns[at] - end))
    line.add(chord.text)
    end = row.columns[at] + chord.width
  }

  line
}

// Wide scripts, such as Chinese, don't join their letters into words with hyphens.
fn is_part_of_word(letter: Str) -> Bool {
  letter.chars.any(c => (unicode.is_letter(c) and unicode.char_width(c) == 1) or c is '\'' | '’')
}

// A word that's stretched to make room for its chords is held together by hyphens.
fn lyric_line(row: Row) -> Text {
  var line = "", end = 0, previous: Str = ""
  for at, each_cell in row.cells {
    letter = each_cell.letter
    if letter.text.is_empty() { continue }
    gap = row.columns[at] - end
    if gap > 0 {
      filler = if is_part_of_word(previous) and is_part_of_word(letter.text) { "-" } else { " " }
      line.add(filler.repeat(gap))
    }

    line.add(letter.text)
    end = row.columns[at] + letter.width
    previous = letter.text
  }

  line.trim_end()
}

pub fn draw(song: Song) -> Text {
  var sheet = "", ends_with_chords = false
  for line in song.lines {
    row = layout.place(cell.cells_of(line))
    chords = chord_line(row)
    lyric = lyric_line(row)

    // Chords that have no words mustn't seem to belong to the words of the next line.
    if ends_with_chords and chords.is_empty() and not lyric.is_empty() { sheet.add("\n") }
    ends_with_chords = lyric.is_empty() and not chords.is_empty()

    if not chords.is_empty() { sheet.add("{chords}\n") }
    if not ends_with_chords { sheet.add("{lyric}\n") }
  }

  sheet
}
