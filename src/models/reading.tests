// A model of a singer. It makes up songs, and reads their sheets back by eye. It uses none of the
// program's code.

// Chords begin with capitals and the words have none, so a reader can tell their lines apart.
pub table Piece | text: Str | is_chord: Bool = false {
  short_chord   | "G"       | true
  long_chord    | "F#m7b5"  | true
  slash_chord   | "E♭/B♭"   | true
  letter        | "o"
  syllable      | "lah"
  accented      | "e\u{301}"
  wide          | "さ"
  hyphen        | "-"
  escape        | "\u{1b}"
  space         | " "
  tab           | "\t"
  wide_space    | "\u{3000}"
  label         | "[x2]"
}

pub type NarrowPage = Int where 1 <= it <= 30

pub fn song_text(lines: [List<Piece>]) -> Text {
  lines.map(pieces => pieces.map(as_typed).join("") + "\n").join("")
}

pub table Ending      | text: Str {
  lf                  | "\n"
  cr_lf               | "\r\n"
  cr                  | "\r"
  line_separator      | "\u{2028}"
  paragraph_separator | "\u{2029}"
}

// Replaces each LF of the text with the next of the endings, going round them.
pub fn saved_with(text: Str, endings: [Ending]) -> Text {
  var saved = ""
  for at, line in text.split('\n').list() {
    if at > 0 {
      ending = endings[(at - 1) % endings.size]

      // An LF straight after a CR would be the rest of that ending, and not another.
      saved.add(if ending is :lf and saved.ends_with("\r") { "\r\n" } else { ending.text })
    }

    saved.add(line)
  }

  saved
}

pub fn chord_names(lines: [List<Piece>]) -> List<Text> {
  lines.flat_map(pieces => pieces.filter(piece => piece.is_chord)).map(piece => "{piece.text}")
}

fn is_gap(piece: Piece) -> Bool { piece is :space | :tab | :wide_space }

fn as_typed(piece: Piece) -> Text {
  if piece.is_chord { "[{piece.text}]" } else { piece.text }
}

// Cuts text into letters, each with its accent.
fn letters_of(text: Str) -> List<Text> {
  var letters = List<Text>()
  for c in text.chars {
    if c == '\u{301}' { letters[letters.size - 1].push_char(c) } else { letters.push("{c}") }
  }

  letters
}

fn columns_of(text: Str) -> Int {
  letters_of(text).sum(letter => if letter == "さ" { 2 } else { 1 })
}

fn is_latin(letter: Str) -> Bool { letter[0] is 'a'..='z' }

fn is_chord_line(line: Str) -> Bool { line.trim().get(0) is some('A'..='G') }

// What the leader put between a letter and the one before it.
type Gap = nothing | space | line_break
data Letter { text: Text, gap: Gap }

// Where a chord is played: after so many letters, and on the next one or else before it.
data Cue { letters_before: Int, has_syllable: Bool }

fn read_song(lines: [List<Piece>]) -> (List<Letter>, List<Cue>) {
  var letters = List<Letter>(), cues = List<Cue>()
  for pieces in lines {
    var gap = Gap.line_break
    for at, piece in pieces {
      if piece.is_chord {
        has_syllable = pieces.get(at + 1) is some(next) and not next.is_chord and not is_gap(next)
        cues.push(Cue { letters_before: letters.size, has_syllable })
      } else if is_gap(piece) {
        if gap is :nothing { gap = :space }
      } else {
        for text in letters_of(if piece is :escape { "\u{fffd}" } else { piece.text }) {
          letters.push(Letter { text, gap })
          gap = :nothing
        }
      }
    }
  }

  (letters, cues)
}

// A letter or a chord's name, where it's printed.
data Mark { text: Text, row: Int, column: Int }

// Returns the letters and the chords. Chords that touched would be read as one name.
fn read_marks(sheet: [Str]) -> (List<Mark>, List<Mark>) {
  var letters = List<Mark>(), chords = List<Mark>()
  for row, line in sheet {
    var column = 0
    if is_chord_line(line) {
      for text in line.split(' ') {
        if not text.is_empty() { chords.push(Mark { text, row, column }) }
        column += columns_of(text) + 1
      }
    } else {
      for text in letters_of(line) {
        if text != " " { letters.push(Mark { text, row, column }) }
        column += columns_of(text)
      }
    }
  }

  (letters, chords)
}

// Expects the marks to be the song's letters, in the same words and lines, with hyphens added only
// inside a word. Returns them without the added hyphens.
fn expect_words(marks: [Mark], letters: [Letter]) -> List<Mark> {
  var found = List<Mark>()
  for at, mark in marks {
    expect found.size < letters.size
    letter = letters[found.size]
    is_mid_word =
      letter.gap is :nothing and is_latin(letters[found.size - 1].text) and is_latin(letter.text)
    if mark.text == letter.text {
      found.push(mark)
    } else {
      expect mark.text == "-" and is_mid_word
    }

    if at > 0 and marks[at - 1].row == mark.row {
      is_touching = marks[at - 1].column + columns_of(marks[at - 1].text) == mark.column
      expect letter.gap is not :line_break
      if is_touching { expect letter.gap is :nothing } else { expect not is_mid_word }
    }
  }

  expect found.size == letters.size
  found
}

// A chord's name or a letter, with the row of words that it's printed in or above, or else a space.
type Role = chord | letter | space
data Item { role: Role, columns: Int, row: Int? = none }

// Returns the items of each line, as they were typed.
fn find_items(lines: [List<Piece>], letters: [Mark], chords: [Mark]) -> List<List<Item>> {
  var found = List<List<Item>>(), letter_count = 0, chord_count = 0
  for pieces in lines {
    var items = List<Item>()
    for piece in pieces {
      if piece.is_chord {
        mark = chords[chord_count]
        items.push(Item { role: :chord, columns: columns_of(mark.text), row: mark.row + 1 })
        chord_count += 1
      } else if is_gap(piece) {
        column = items.filter(item => item.role is not :chord).sum(item => item.columns)
        columns = if piece is :tab { 8 - column % 8 } else if piece is :space { 1 } else { 2 }
        items.push(Item { role: :space, columns })
      } else {
        for _ in letters_of(piece.text) {
          mark = letters[letter_count]
          items.push(Item { role: :letter, columns: columns_of(mark.text), row: mark.row })
          letter_count += 1
        }
      }
    }

    found.push(items)
  }

  found
}

// How wide the items are on a row by themselves.
fn columns_needed(items: [Item]) -> Int {
  var column = 0, next_chord = 0
  for item in items {
    if item.role is :chord {
      column = max(column, next_chord)
      next_chord = column + item.columns + 1
    } else {
      column += item.columns
    }
  }

  max(column, next_chord - 1)
}

fn expect_on_one_row_if_they_fit(items: [Item], page_width: Int) {
  rows = items.filter_map(item => item.row)
  if columns_needed(items) <= page_width { expect rows.min() == rows.max() }
}

// Expects each word to be whole, if it fits the page with its own chords, and to share its row with
// a chord that stands by itself before it, if the two fit.
fn expect_kept_together(line: [Item], page_width: Int) {
  var start = 0, lone_chord: Int? = none
  for spaceless in line.split_where(item => item.role is :space) {
    if spaceless.find_where(item => item.role is :letter) is some(first)
        and spaceless.find_last_where(item => item.role is :letter) is some(last) {
      expect_on_one_row_if_they_fit(line[start + max(first - 1, 0)..start + last + 1], page_width)
      if first == 0 and lone_chord is some(at) {
        expect_on_one_row_if_they_fit(line[at..start + last + 1], page_width)
      }

      lone_chord = none
    } else if not spaceless.is_empty() {
      lone_chord = start + spaceless.size - 1
    }

    start += spaceless.size + 1
  }
}

// Expects the sheet to fit the page, and to have the song's words with a chord wherever the song
// has one, and to part nothing that belongs on one row. Returns the names of those chords.
pub fn expect_singable(sheet: [Str], lines: [List<Piece>], page_width: Int) -> List<Text> {
  (letters, cues) = read_song(lines)
  (marks, chords) = read_marks(sheet)
  sung = expect_words(marks, letters)
  expect cues == chords.map(chord => Cue {
    letters_before: sung.count(mark => (mark.row, mark.column) < (chord.row + 1, chord.column)),
    has_syllable: sung.any(mark => (mark.row, mark.column) == (chord.row + 1, chord.column)),
  })

  for line in find_items(lines, sung, chords) { expect_kept_together(line, page_width) }

  names = chords.map(chord => chord.text)
  for line in sheet {
    expect columns_of(line) <= page_width or names.any(name => name == line) or line == "さ"
  }

  names
}
