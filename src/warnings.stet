// Finds and words the warnings, which tell of chords that a shift or a capo can't move.
import unicode
import ./cell
import ./chord
import ./song

// A stray is a bracket that isn't a chord but seems to hold one, such as [G C] or [D/f#]. It stays
// among the words, and so in the old key. `text` is what's inside it. Lines are counted from 1.
pub type Warning = stray(line_number: Int, text: Text) | no_chords

pub fn Warning.message(self) -> Text {
  claim every byte in result.bytes { byte >= ' ' and byte != 127 }

  match self {
    :stray(line_number, text) =>
      "line {line_number}: [{cell.printable(text)}] isn't a chord, so it stays as written"
    :no_chords => "no chords in brackets were found"
  }
}

// Unicode doesn't count the two zero-width spaces as spaces, but they can hide in a pasted name.
fn is_separator(c: Char) -> Bool {
  c.is_space() or c is '\u{200b}' | '\u{feff}' | ',' | '/' | '(' | ')' | '|' | ':' | '-'
}

fn is_stray(bracketed: Str) -> Bool {
  // Most brackets are in one piece, so this first test saves reading their names again.
  bracketed.chars.any(is_separator)
    and chord.parse(bracketed) is none
    and unicode.split_where(bracketed, is_separator).any(piece => chord.parse(piece) is not none)
}

// This reads the text and not the lyrics, where "[Intro: [G] C]" would seem to be one bracket.
pub fn find_all(song_text: Str, has_chords: Bool) -> List<Warning> {
  var found = List<Warning>()
  for at, line in song.with_lf_endings(song_text).lines() {
    for after_open in line.split('[').list()[1..] {
      if after_open.cut(']') is (text, some(_)) and is_stray(text) {
        found.push(:stray(line_number: at + 1, text))
      }
    }
  }

  if not has_chords { found.push(:no_chords) }
  found
}
