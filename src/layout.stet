// Breaks a line into rows that fit the page, and chooses the column in which each cell starts.
import ./cell { Cell }

pub type PageWidth = Int where it >= 1, "has to be at least 1"

// Cells that are printed side by side, and the column of each.
pub type Row { pub readonly cells: List<Cell>, pub readonly columns: List<Int> }

// Returns the columns of as many cells as fit on one row. Each cell comes straight after the one
// before, unless its chord would touch the previous chord. The first cell is taken however wide it
// is, and blanks may run off the page, since they aren't seen there.
fn place(cells: [Cell], page_width: PageWidth) -> List<Int> {
  var columns = List<Int>(), next_letter = 0, next_chord = 0
  for at, cell in cells {
    column = if cell.chord is none { next_letter } else { max(next_letter, next_chord) }
    if at > 0 and not cell.is_blank() and column + cell.width() > page_width { break }
    columns.push(column)
    next_letter = column + cell.letter.width
    if cell.chord is some(chord) { next_chord = column + chord.width + 1 }
  }

  columns
}

// Returns how many of the cells go on a row that has room for `room` of them. It ends between words
// if it can. A word that's too long for a row is cut where a chord starts, or else at the edge.
fn row_size(cells: [Cell], room: Size) -> Size {
  if room == cells.size { return room }
  for at in reverse 1..room + 1 {
    if cells[at - 1].is_space() and not cells[at].is_blank() { return at }
  }

  for at in reverse 1..room + 1 {
    if cells[at].chord is not none { return at }
  }

  room
}

pub fn wrap(cells: [Cell], page_width: PageWidth) -> List<Row> {
  var rows = List<Row>(), start = 0
  while start < cells.size {
    rest = cells[start..]
    columns = place(rest, page_width)
    size = row_size(rest, columns.size)
    rows.push(Row { cells: rest[..size], columns: columns[..size] })
    start += size
  }

  rows
}
