// Draws a song as lines of chords above lines of words.
import unicode
import ./cell { Cell, Label }
import ./layout { PageWidth, Row }
import ./song { Line, Song }

// A row is printed as two lines.
spec type Layer = chords | words

spec fn Layer.label_of(self, of: Cell) -> Label? {
  if self is :chords { of.chord } else if of.letter.text.is_empty() { none } else { of.letter }
}

// The column after the last label among the row's first `count` cells.
spec fn Layer.end(self, row: Row, count: Int) -> Int {
  if not 0 < count <= row.cells.size { return 0 }
  label = @label_of(row.cells[count - 1]) else return @end(row, count - 1)
  row.columns[count - 1] + label.width
}

// Whether `text` is the labels of the row's first `count` cells, each after just enough padding to
// start in its own column.
spec fn Layer.is_drawn(self, text: [u8], row: Row, count: Int) -> Bool {
  decreases count

  if not 0 < count <= row.cells.size { return text.is_empty() }
  label = @label_of(row.cells[count - 1]) else return @is_drawn(text, row, count - 1)
  gap = row.columns[count - 1] - @end(row, count - 1)
  start = text.size - label.text.size
  0 <= gap <= start
    and text[start..] == label.text.bytes
    and every at in start - gap..start { text[at] == ' ' or (text[at] == '-' and self is :words) }
    and @is_drawn(text[..start - gap], row, count - 1)
}

fn chord_line(row: Row) -> Text {
  claim Layer.chords.is_drawn(result, row, row.cells.size)

  var line = "", end = 0
  for at, each_cell in row.cells {
    invariant end == Layer.chords.end(row, at) and Layer.chords.is_drawn(line, row, at)
    invariant every later in at..row.cells.size {
      if row.cells[later].chord is not none { end <= row.columns[later] }
    }

    chord = each_cell.chord else continue
    line.add(" ".repeat(row.columns[at] - end))
    line.add(chord.text)
    end = row.columns[at] + chord.width
  }

  line
}

// Wide scripts, such as Chinese, don't join their letters into words with hyphens.
fn is_part_of_word(letter: Str) -> Bool {
  letter.chars.any(c => (unicode.is_letter(c) and unicode.char_width(c) == 1) or c is '\'' | '’')
}

// A word that's stretched to make room for its chords is held together by hyphens.
fn lyric_line(row: Row) -> Text {
  claim any trimmed: Size {
    Layer.words.is_drawn(result.bytes + repeated_byte(' ', trimmed), row, row.cells.size)
  }

  claim not result.ends_with(" ")

  var line = "", end = 0, previous: Str = ""
  for at, each_cell in row.cells {
    invariant end == Layer.words.end(row, at) and Layer.words.is_drawn(line, row, at)
    invariant at == row.cells.size or end <= row.columns[at]

    letter = each_cell.letter
    if letter.text.is_empty() { continue }
    gap = row.columns[at] - end
    if gap > 0 {
      filler = if is_part_of_word(previous) and is_part_of_word(letter.text) { "-" } else { " " }
      line.add(filler.repeat(gap))
    }

    line.add(letter.text)
    end = row.columns[at] + letter.width
    previous = letter.text
  }

  prove line.bytes == line.trim_end().bytes + repeated_byte(' ', line.size - line.trim_end().size)
  line.trim_end()
}

spec data Page { text: [u8] = [], ends_with_chords: Bool = false }

// Each row's chords go directly above its own words, and never directly above another row's.
spec fn Page.with_rows(self, rows: [Row]) -> Page {
  row = rows.last() else return self
  above = @with_rows(rows[..rows.size - 1])
  chords = chord_line(row).bytes + ['\n']
  words = lyric_line(row).bytes + ['\n']
  match (chords.size > 1, words.size > 1) {
    (true, true) => Page { text: above.text + chords + words }
    (true, false) => Page { text: above.text + chords, ends_with_chords: true }
    (false, true) if above.ends_with_chords => Page { text: above.text + ['\n'] + words }
    (false, true) => Page { text: above.text + words }
    (false, false) => above
  }
}

spec fn page_of(lines: [Line], page_width: PageWidth) -> Page {
  line = lines.last() else return Page {}
  above = page_of(lines[..lines.size - 1], page_width)
  cells = cell.cells_of(line)
  is_blank = every each_cell in cells { each_cell.letter.text == " " and each_cell.chord is none }
  page = if is_blank { Page { text: above.text + ['\n'] } } else { above }
  page.with_rows(layout.wrap(cells, page_width))
}

pub fn draw(song: Song, page_width: PageWidth) -> Text {
  // The sheet is the rows of each line in turn, and nothing else.
  claim result == page_of(song.lines, page_width).text

  var sheet = "", ends_with_chords = false
  for line_index, line in song.lines {
    spec page = page_of(song.lines[..line_index], page_width)

    invariant sheet == page.text and ends_with_chords == page.ends_with_chords

    cells = cell.cells_of(line)
    if cells.all(each_cell => each_cell.is_blank()) {
      sheet.add("\n")
      ends_with_chords = false
    }

    spec above = Page { text: sheet.bytes, ends_with_chords }
    rows = layout.wrap(cells, page_width)
    for at, row in rows {
      spec so_far = above.with_rows(rows[..at])

      invariant sheet == so_far.text and ends_with_chords == so_far.ends_with_chords

      chords = chord_line(row)
      lyric = lyric_line(row)

      // An indent that leaves no room for the first word has a row to itself, which isn't shown.
      if chords.is_empty() and lyric.is_empty() { continue }

      // Chords that have no words mustn't seem to belong to the words of the next row.
      if not chords.is_empty() or ends_with_chords { sheet.add("{chords}\n") }
      if not lyric.is_empty() { sheet.add("{lyric}\n") }
      ends_with_chords = lyric.is_empty()
    }
  }

  sheet
}
