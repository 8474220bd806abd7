// Finds the brackets that aren't chords but seem to hold one, such as [G C] and [D/f#]. They stay
// among the words, so a shift or a capo leaves them in the old key.
import printf
import unicode
import ./chord
import ./song

// `text` is what's between the brackets. Lines are counted from 1.
pub data Stray { line_number: Int, text: Text }

// Control characters are shown as they are on the sheet.
pub fn Stray.warning(self) -> Text {
  claim every byte in result.bytes { byte >= ' ' and byte != 127 }

  shown = printf.replace_control_chars(@text.replace("\t", " "))
  "line {@line_number}: [{shown}] isn't a chord, so it stays as written"
}

// Unicode doesn't count the two zero-width spaces as spaces, but they can hide in a pasted name.
fn is_separator(c: Char) -> Bool {
  c.is_space() or c is '\u{200b}' | '\u{feff}' | ',' | '/' | '(' | ')' | '|' | ':' | '-'
}

fn is_stray(bracketed: Str) -> Bool {
  // Most brackets are in one piece, so this first test saves reading their names again.
  bracketed.chars.any(is_separator)
    and chord.parse(bracketed) is none
    and unicode.split_where(bracketed, is_separator).any(piece => chord.parse(piece) is not none)
}

// This reads the text and not the lyrics, where "[Intro: [G] C]" would seem to be one bracket.
pub fn find_all(song_text: Str) -> List<Stray> {
  var found = List<Stray>()
  for at, line in song.with_lf_endings(song_text).lines() {
    for after_open in line.split('[').list()[1..] {
      if after_open.cut(']') is (text, some(_)) and is_stray(text) {
        found.push(Stray { line_number: at + 1, text })
      }
    }
  }

  found
}
