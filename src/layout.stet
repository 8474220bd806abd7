// Breaks a line into rows that fit the page, and chooses the column in which each cell starts.
import ./cell { Cell }

part proofs/layout

pub type PageWidth = Int where it >= 1, "has to be at least 1"

// Cells that are printed side by side, and the column of each.
pub type Row { pub readonly cells: List<Cell>, pub readonly columns: List<Int> }
  claim @columns.size == @cells.size
  claim are_spaced(@cells, @columns)

// Whether the cells that have columns are set as a singer needs them.
spec fn are_spaced(cells: [Cell], columns: [Int]) -> Bool {
  columns.size <= cells.size
    and (columns.is_empty() or columns[0] == 0)
    // Letters keep their order, and only a chord opens a gap between them.
    and every at in 1..columns.size {
      columns[at - 1] + cells[at - 1].letter.width <= columns[at]
        and (cells[at].chord is not none
          or columns[at - 1] + cells[at - 1].letter.width == columns[at])
    }
    // There's an empty column between any chord and each later one.
    and every later in 0..columns.size {
      every at in 0..later {
        if cells[at].chord is some(chord) and cells[later].chord is not none {
          columns[at] + chord.width < columns[later]
        }
      }
    }
}

// Whether nothing that's seen goes past the edge, apart from a first cell that's too wide by
// itself.
spec fn are_on_page(cells: [Cell], columns: [Int], page_width: Int) -> Bool {
  columns.size <= cells.size and every at in 1..columns.size {
    (cells[at].letter.text == " " and cells[at].chord is none)
      or (columns[at] + cells[at].letter.width <= page_width
        and if cells[at].chord is some(chord) { columns[at] + chord.width <= page_width })
  }
}

// Whether there's any way to set the first `count` cells on one row.
spec fn can_fit(cells: [Cell], count: Int, page_width: Int) -> Bool {
  opaque

  any columns: [Int] {
    columns.size == count and are_spaced(cells, columns) and are_on_page(cells, columns, page_width)
  }
}

// Returns the columns of as many cells as fit on one row. Each cell comes straight after the one
// before, unless its chord would touch the previous chord. The first cell is taken however wide it
// is, and blanks may run off the page, since they aren't seen there.
fn place(cells: [Cell], page_width: PageWidth) -> List<Int> {
  claim are_spaced(cells, result) and are_on_page(cells, result, page_width)
  claim cells.is_empty() or not result.is_empty()
  claim result.size == cells.size or not cells[result.size].is_blank()
  claim every count in 0..cells.size + 1 {
    can_fit(cells, count, page_width) == (count <= result.size)
  }

  var columns = List<Int>(), next_letter = 0, next_chord = 0
  for at, cell in cells {
    invariant next_letter == if at == 0 { 0 } else { columns[at - 1] + cells[at - 1].letter.width }
    invariant at > 0 or next_chord == 0
    invariant every earlier in 0..at {
      if cells[earlier].chord is some(chord) { columns[earlier] + chord.width < next_chord }
    }

    // No other way of setting the cells has any of them further left.
    invariant every other: [Int] {
      if are_spaced(cells, other) and at < other.size {
        next_letter <= other[at] and every later in at..other.size {
          if cells[later].chord is not none { next_chord <= other[later] }
        }
      }
    }

    column = if cell.chord is none { next_letter } else { max(next_letter, next_chord) }
    if at > 0 and not cell.is_blank() and column + cell.width() > page_width { break }
    columns.push(column)
    next_letter = column + cell.letter.width
    if cell.chord is some(chord) { next_chord = column + chord.width + 1 }
  }

  columns
}

spec fn starts_word(cells: [Cell], at: Int) -> Bool {
  0 < at < cells.size
    and cells[at - 1].letter.text == " "
    and (cells[at].letter.text != " " or cells[at].chord is not none)
}

// Where a word is in its line, with any lead-in. That's a chord that stands by itself before a word
// that doesn't start with one, as in "gently [G] down".
spec data Phrase {
  run: Int,    // the start of any run of chords that leads up to the phrase
  start: Int,  // the lead-in, or else the first letter
  first: Int,  // the first letter
  end: Int,    // just after the last letter
  gap: Int,    // the next space, or else the line's end
}

spec fn is_word(cells: [Cell], first: Int, end: Int, gap: Int) -> Bool {
  0 <= first < end <= gap <= cells.size
    and cells[first].is_letter()
    and every at in first..end { not cells[at].is_space() }
    and cells[end - 1].is_letter()
    and every at in end..gap { cells[at].is_chord_alone() }
    and (gap == cells.size or cells[gap].is_space())
}

spec fn Phrase.is_in(self, cells: [Cell]) -> Bool {
  0 <= @run <= @start <= @first
    and is_word(cells, @first, @end, @gap)
    and (@run == 0 or cells[@run - 1].is_space())
    and every at in @run..@start { cells[at].is_chord_alone() }
    and every at in @start..@first { cells[at].is_space() }
    and if @start < @first {
      every at in @start..@first + 1 { (cells[at].chord is not none) == (at == @start) }
    }
}

spec fn Phrase.fits(self, cells: [Cell], page_width: Int) -> Bool {
  @is_in(cells) and can_fit(cells[@start..], @end - @start, page_width)
}

// Whether a row that ended before this cell would cut a word, or part it from its lead-in, though
// they fit on a row by themselves.
spec fn is_inside_phrase(cells: [Cell], at: Int, page_width: Int) -> Bool {
  opaque

  any phrase: Phrase {
    phrase.fits(cells, page_width) and phrase.start < at < phrase.end
  }
}

spec fn may_start_row(cells: [Cell], at: Int, page_width: Int) -> Bool {
  starts_word(cells, at) and not is_inside_phrase(cells, at, page_width)
}

// Whether there's a space or the line's start before the cell, or before its run of chords.
fn follows_gap(cells: [Cell], at: Size) -> Bool {
  require at <= cells.size
  claim result == any run in 0..at + 1 {
    (run == 0 or cells[run - 1].is_space())
      and every between in run..at { cells[between].is_chord_alone() }
  }

  before = cells[..at].last_where(cell => not cell.is_chord_alone()) else return true
  before.is_space()
}

// Returns the position after the last letter of the next word, from `start` on.
fn word_end(cells: [Cell], start: Size) -> Size {
  require start <= cells.size
  claim start <= result <= cells.size
  claim every phrase: Phrase {
    if phrase.is_in(cells) and phrase.start <= start <= phrase.first { result == phrase.end }
  }

  claim if start < cells.size and cells[start].is_letter() {
    any gap: Int { is_word(cells, start, result, gap) }
  }

  var end = start
  for at in start..cells.size {
    invariant start <= end <= at and (end == start or cells[end - 1].is_letter())
    invariant every later in end..at { not cells[later].is_letter() }
    invariant every later in start..at {
      every earlier in start..later {
        if cells[earlier].is_letter() { not cells[later].is_space() }
      }
    }

    if cells[at].is_space() and end > start { break }
    if cells[at].is_letter() { end = at + 1 }
  }

  spec gap = start + (cells[start..].find_where(cell => cell.is_space()) else cells.size - start)
  prove if start < cells.size and cells[start].is_letter() { is_word(cells, start, end, gap) }
  end
}

// Returns the position of the lead-in for the word that starts at `first`.
fn lead_in(cells: [Cell], first: Size) -> Size? {
  if cells[first].chord is not none { return none }
  at = try cells[..first].find_last_where(cell => not cell.is_blank())
  if cells[at].is_space() and follows_gap(cells, at) { at } else { none }
}

// Whether the word that starts at `first` has a lead-in, and the two fit on a row by themselves.
fn stays_with_lead_in(cells: [Cell], first: Size, page_width: PageWidth) -> Bool {
  proved require starts_word(cells, first)
  claim result == is_inside_phrase(cells, first, page_width)

  start = lead_in(cells, first) else return false
  end = word_end(cells, first)
  room = place(cells[start..], page_width).size
  prove every run: Int {
    every gap: Int {
      phrase = Phrase { run, start, first, end, gap }
      if phrase.is_in(cells) and end <= start + room {
        phrase.fits(cells, page_width) and is_inside_phrase(cells, first, page_width)
      }
    }
  }

  end <= start + room
}

// Whether a row that begins at `start` has no room for the cell at `limit`.
spec fn is_full(cells: [Cell], start: Int, limit: Int, page_width: Int) -> Bool {
  0 <= start < limit <= cells.size
    and (limit == cells.size or not cells[limit].is_blank())
    and every end in limit + 1..cells.size + 1 {
      not can_fit(cells[start..], end - start, page_width)
    }
}

// Whether the cells from `start` on begin with a run of chords that leads up to a word, and the
// last of those chords is before `limit`, but the word doesn't end by then.
spec fn crowds_out_word(cells: [Cell], start: Int, limit: Int) -> Bool {
  any phrase: Phrase {
    phrase.is_in(cells) and phrase.run <= start < phrase.start < limit < phrase.end
  }
}

// Returns the start of the last word that could begin the next row. A word can't if that would part
// it from its lead-in.
fn break_between_words(cells: [Cell], start: Size, limit: Size, page_width: PageWidth) -> Size? {
  require start < limit < cells.size
  claim if result is some(found) {
    start < found <= limit and may_start_row(cells, found, page_width)
  }

  claim every at in start + 1..limit + 1 {
    if may_start_row(cells, at, page_width) { result is some(found) and at <= found }
  }

  for at in reverse start + 1..limit + 1 {
    is_between_words = cells[at - 1].is_space() and not cells[at].is_blank()
    if is_between_words and not stays_with_lead_in(cells, at, page_width) { return at }
  }

  none
}

// If the row begins with a run of chords that leaves no room for its word, returns the position of
// the run's last chord, which goes with the word.
fn break_in_run(cells: [Cell], start: Size, limit: Size) -> Size? {
  require start < limit < cells.size

  // This comes first, since `follows_gap` would read a very long run again for each of its rows.
  last_chord = start + try cells[start..limit].find_where(cell => not cell.is_chord_alone())
  begins_with_run = last_chord > start and follows_gap(cells, start)
  if begins_with_run and limit < word_end(cells, last_chord) { last_chord } else { none }
}

// Returns where the last chord starts, or else the page's edge.
fn break_in_word(cells: [Cell], start: Size, limit: Size, page_width: PageWidth) -> Size {
  require start < limit < cells.size
  proved require is_full(cells, start, limit, page_width)
  proved require not is_inside_phrase(cells, start, page_width)
  proved require every at in start + 1..limit + 1 { not may_start_row(cells, at, page_width) }
  proved require not crowds_out_word(cells, start, limit)
  claim start < result <= limit and not is_inside_phrase(cells, result, page_width)

  proof phrases_are_over(cells, start, limit, page_width)
  for at in reverse start + 1..limit + 1 {
    if cells[at].chord is not none { return at }
  }

  limit
}

// Returns where the row that begins at `start` ends, given that there's room for the cells before
// `limit`. If the rest of the line doesn't fit, it ends at the first of these that there is:
// 1. between words, but not between a word and a lead-in that fits on a row with it
// 2. before the last chord of a run that leaves no room for its word
// 3. where the last chord starts, as in a word that's too long for a row
// 4. at the page's edge
fn row_end(cells: [Cell], start: Size, limit: Size, page_width: PageWidth) -> Size {
  require start < limit <= cells.size
  proved require is_full(cells, start, limit, page_width)
  proved require not is_inside_phrase(cells, start, page_width)
  claim start < result <= limit and not is_inside_phrase(cells, result, page_width)
  claim if limit == cells.size { result == limit }

  // A row ends at the last word that could start the next one, if there's any.
  claim if limit < cells.size {
    every at in start + 1..limit + 1 {
      if may_start_row(cells, at, page_width) { at <= result and starts_word(cells, result) }
    }
  }

  if limit == cells.size { return limit }
  break_between_words(cells, start, limit, page_width)
    else break_in_run(cells, start, limit)
    else break_in_word(cells, start, limit, page_width)
}

pub fn wrap(cells: [Cell], page_width: PageWidth) -> List<Row> {
  // No letter or chord is lost, repeated or moved out of order.
  claim result.flat_map(row => row.cells) == cells
  claim every row in result { are_on_page(row.cells, row.columns, page_width) }

  // A word that fits is never cut, nor parted from a lead-in that fits with it.
  claim every count in 0..result.size + 1 {
    not is_inside_phrase(cells, result[..count].sum(row => row.cells.size), page_width)
  }

  claim terminates

  var rows = List<Row>(), start = 0
  while start < cells.size {
    columns = place(cells[start..], page_width)
    end = row_end(cells, start, limit: start + columns.size, page_width)
    rows.push(Row { cells: cells[start..end], columns: columns[..end - start] })
    start = end
  }

  rows
}
