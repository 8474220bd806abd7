// A line of a song, cut into the smallest pieces that the layout can move.
import printf
import unicode
import ./song { Change, Line }

const tab_stop = 8
const wide_space = "\u{3000}"

// Whether it's a space that a line may break at, other than the plain one and the tab.
fn is_other_space(text: Str) -> Bool {
  text.bytes.decode_char(0) is some((c, size))
    and size == text.size
    and c is '\u{2000}'..='\u{2006}' | '\u{2008}'..='\u{200a}' | '\u{205f}' | '\u{3000}'
}

// Text, and the number of columns that it takes in a terminal.
pub type Label { pub readonly text: Text, pub readonly width: Size }
  claim if unicode.display_width(@text) returns columns { @width == columns }
  claim every byte in @text.bytes { byte >= ' ' and byte != 127 }

// Whether the label is the text that was written, unless that isn't safe to print. Any kind of
// space is shown as the plain one, so that the layout has only one to look for.
spec fn Label.shows(self, written: [u8]) -> Bool {
  opaque

  written.utf8() is some(text)
    and @text.is_empty() == text.is_empty()
    and if is_other_space(text) {
      @text == " "
    } else {
      @text == text or text.chars.remaining().any(c => c.is_unsafe_to_print()) or text.has('\t')
    }
}

// A tab or any other control character would move the cursor, and so what's printed after it.
pub fn printable(written: Str) -> Text {
  if not written.has('\t') { return printf.replace_control_chars(written) }
  printf.replace_control_chars(written.replace("\t", " "))
}

fn label(written: Str) -> Label {
  claim result.shows(written)
  claim if written == "\t" or written == wide_space { result.text == " " }
  claim result.text.is_empty() == written.is_empty()

  text: Text = if is_other_space(written) { " " } else { printable(written) }
  width = unicode.display_width(text)
  Label { text, width }
}

// Whether the label is the chord's name, followed by its star if it has one.
spec fn Label.shows_chord(self, change: Change) -> Bool {
  if not change.is_starred { return @shows(change.name) }
  change.name.size < Size.max_items() and @shows(change.name.bytes + ['*'])
}

// A star is part of its chord's label, so that the layout leaves room for it.
fn chord_label(change: Change) -> Label {
  claim result.shows_chord(change)

  if change.is_starred { label("{change.name}*") } else { label(change.name) }
}

// One letter or space of the lyric, with its accents, and the chord that starts on it. The two
// share a cell so that nothing can move one without the other. A chord with no syllable has an
// empty letter.
pub type Cell {
  pub readonly letter: Label,
  pub readonly chord: Label? = none,
  pub readonly source: ProofOnly<Span>,
}
  claim if @letter.text.is_empty() { @chord is not none }

// The bytes of the lyric that a cell shows.
pub spec data Span { start: Int, end: Int }

pub fn Cell.is_space(self) -> Bool { @letter.text == " " }

pub fn Cell.is_chord_alone(self) -> Bool { @letter.text.is_empty() }

pub fn Cell.is_letter(self) -> Bool { not @is_space() and not @is_chord_alone() }

pub fn Cell.is_blank(self) -> Bool { @is_space() and @chord is none }

pub fn Cell.width(self) -> Size { max(@letter.width, @chord?.width else 0) }

// Whether the bytes from `start` to `end` are one whole letter or space, with any accents.
spec fn is_grapheme(lyric: Str, start: Int, end: Int) -> Bool {
  opaque

  claim if result { 0 <= start < end <= lyric.size }

  0 <= start < end <= lyric.size
    and lyric.bytes[start..].utf8() is some(rest)
    and unicode.first_graphemes(rest, 1) returns _
    and unicode.first_graphemes(rest, 1).size == end - start
}

// A cell shows a letter of the lyric, or holds a chord with no syllable, or fills out a tab or a
// wide space.
spec fn Cell.is_from(self, lyric: Str) -> Bool {
  Span { start, end } = @source
  if start != end {
    return is_grapheme(lyric, start, end) and @letter.shows(lyric.bytes[start..end])
  }

  if @chord is not none { return @letter.text.is_empty() }
  @letter.text == " "
    and (lyric.bytes.get(start - 1) == '\t'
      or lyric.bytes.slice(start - 3, start) == wide_space.bytes)
}

// Whether the cells show all of the lyric up to `end`, in order.
spec fn show_lyric(cells: [Cell], lyric: Str, end: Int) -> Bool {
  last = cells.last() else return end == 0
  last.source.end == end
    and last.is_from(lyric)
    and show_lyric(cells[..cells.size - 1], lyric, last.source.start)
}

// Whether the cell has this one of the line's chords, on the letter that it was written before. It
// goes without a letter only at the line's end, or if the next chord is on the same one.
spec fn Cell.has_change(self, line: Line, index: Int) -> Bool {
  change = line.changes.get(index) else return false
  Span { start, end } = @source
  @chord is some(chord)
    and chord.shows_chord(change)
    and start <= change.at
    and (change.at < end
      or start == line.lyric.size
      or (start == end
        and line.changes.get(index + 1) is some(next)
        and any letter_end in next.at + 1..line.lyric.size + 1 {
          is_grapheme(line.lyric, start, letter_end)
        }))
}

// Whether the cells have just the first `count` of the line's chords, in order.
spec fn show_changes(cells: [Cell], line: Line, count: Int) -> Bool {
  last = cells.last() else return count == 0
  earlier = cells[..cells.size - 1]
  if last.chord is none { return show_changes(earlier, line, count) }
  last.has_change(line, count - 1) and show_changes(earlier, line, count - 1)
}

pub spec fn show_line(cells: [Cell], line: Line) -> Bool {
  show_lyric(cells, line.lyric, line.lyric.size) and show_changes(cells, line, line.changes.size)
}

fn chord_alone(change: Change, at: Size) -> Cell {
  Cell {
    letter: label(""),
    chord: chord_label(change),
    source: proof_only(Span { start: at, end: at }),
  }
}

// How many more spaces a tab or a wide space needs, after a first one that ends at `column`.
fn spaces_to_fill(grapheme: Str, column: Int) -> Int {
  if grapheme == "\t" { return column.round_up(tab_stop) - column }
  if grapheme == wide_space { 1 } else { 0 }
}

pub fn cells_of(line: Line) -> List<Cell> {
  claim show_line(result, line)

  var cells = List<Cell>(), start = 0, placed = 0, column = 0
  while start < line.lyric.size {
    invariant show_lyric(cells, line.lyric, start) and show_changes(cells, line, placed)
    invariant placed == line.changes.size or start <= line.changes[placed].at

    grapheme = unicode.first_graphemes(line.lyric[start..], 1)
    end = start + grapheme.size
    prove is_grapheme(line.lyric, start, end) and grapheme == line.lyric.bytes[start..end]

    // Where several chords come together, the last one gets the syllable.
    while line.changes.get(placed + 1) is some(next) and next.at < end {
      invariant show_lyric(cells, line.lyric, start) and show_changes(cells, line, placed)

      cells.push(chord_alone(line.changes[placed], start))
      placed += 1
    }

    var chord: Label? = none
    if line.changes.get(placed) is some(change) and change.at < end {
      chord = chord_label(change)
      placed += 1
    }

    letter = label(grapheme)
    column += letter.width
    cells.push(Cell { letter, chord, source: proof_only(Span { start, end }) })
    for _ in 0..spaces_to_fill(grapheme, column) {
      cells.push(Cell { letter, source: proof_only(Span { start: end, end }) })
      column += 1
    }

    start = end
  }

  for index in placed..line.changes.size {
    invariant show_lyric(cells, line.lyric, start) and show_changes(cells, line, index)

    cells.push(chord_alone(line.changes[index], start))
  }

  cells
}
