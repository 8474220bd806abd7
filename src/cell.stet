// A line of a song, cut into the smallest pieces that the layout can move.
import printf
import unicode
import ./song { Line }

const tab_stop = 8

// Text, and the number of columns that it takes in a terminal.
pub data Label { text: Text, width: Size }

// A tab or any other control character would move the cursor, and so what's printed after it.
fn label(written: Str) -> Label {
  text = if written.has('\t') {
    printf.replace_control_chars(written.replace("\t", " "))
  } else {
    printf.replace_control_chars(written)
  }

  width = unicode.display_width(text)
  Label { text, width }
}

// One letter of the lyric, with its accents, and the chord that starts on it. The two share a cell
// so that nothing can move one without the other. A chord with no syllable has an empty letter.
pub data Cell { letter: Label, chord: Label? = none }

pub fn Cell.is_space(self) -> Bool { @letter.text == " " }

pub fn Cell.is_blank(self) -> Bool { @is_space() and @chord is none }

pub fn Cell.width(self) -> Size { max(@letter.width, @chord?.width else 0) }

pub fn cells_of(line: Line) -> List<Cell> {
  var cells = List<Cell>(), changes = line.changes[..], end = 0, column = 0
  for grapheme in unicode.graphemes(line.lyric) {
    end += grapheme.size

    // Where several chords come together, the last one gets the syllable.
    var chord: Label? = none
    while changes.first() is some(change) and change.at < end {
      if chord is not none { cells.push(Cell { letter: label(""), chord }) }
      chord = label(change.name)
      changes = changes[1..]
    }

    letter = label(grapheme)
    cells.push(Cell { letter, chord })
    column += letter.width
    while grapheme == "\t" and column % tab_stop != 0 {
      cells.push(Cell { letter })
      column += 1
    }
  }

  for change in changes {
    cells.push(Cell { letter: label(""), chord: label(change.name) })
  }

  cells
}
