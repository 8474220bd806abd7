// Chooses the column in which each cell starts.
import ./cell { Cell }

// Cells that are printed side by side, and the column of each.
pub type Row { pub readonly cells: List<Cell>, pub readonly columns: List<Int> }

// Puts each cell straight after the one before, unless its chord would touch the previous chord.
pub fn place(cells: [Cell]) -> Row {
  var columns = List<Int>(), next_letter = 0, next_chord = 0
  for cell in cells {
    column = if cell.chord is none { next_letter } else { max(next_letter, next_chord) }
    columns.push(column)
    next_letter = column + cell.letter.width
    if cell.chord is some(chord) { next_chord = column + chord.width + 1 }
  }

  Row { cells, columns }
}
