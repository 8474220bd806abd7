// Notes as they're written, and the pitches that they stand for.

// Semitones above C, in any octave. C# and Db are two notes with one pitch.
pub type Pitch = Int where 0 <= it < 12

pub fn raise(pitch: Pitch, semitones: Int) -> Pitch {
  claim result == (pitch + semitones).floor_mod(12)

  (pitch + semitones.floor_mod(12)) % 12
}

pub table Letter | symbol: Str | pitch: Pitch | fifths: Int {
  c              | "C"         | 0            | 0
  d              | "D"         | 2            | 2
  e              | "E"         | 4            | 4
  f              | "F"         | 5            | -1
  g              | "G"         | 7            | 1
  a              | "A"         | 9            | 3
  b              | "B"         | 11           | 5
}

// A count of sharps, or of flats if it's negative.
pub type Accidental = Int where -2 <= it <= 2

pub data Note { letter: Letter, accidental: Accidental = 0 }

pub fn Note.pitch(self) -> Pitch {
  claim result == ([0, 2, 4, 5, 7, 9, 11][Int(@letter)] + @accidental).floor_mod(12)

  raise(@letter.pitch, @accidental)
}

// A note's place on the line of fifths, … Eb Bb F C G D A E B F# C# …, where C is 0. A key's notes
// are seven in a row there, and the two spellings of a pitch are twelve apart.
pub fn Note.fifths(self) -> Int { @letter.fifths + 7 * @accidental }

// The places of the notes that need at most one sign, from Fb to B#.
pub type Fifths = Int where -8 <= it <= 12

const letters_by_fifths: [Letter; 7] = [:f, :c, :g, :d, :a, :e, :b]

pub fn at_fifths(fifths: Fifths) -> Note {
  claim result.fifths() == fifths and -1 <= result.accidental <= 1
  claim result.pitch() == (7 * fifths).floor_mod(12)

  Note {
    letter: letters_by_fifths[(fifths + 1).floor_mod(7)],
    accidental: (fifths + 1).floor_div(7),
  }
}

// Returns the first place on the line of fifths, from `flattest` on, whose note has this pitch.
pub fn first_fifths(pitch: Pitch, flattest: Int) -> Int {
  flattest + (7 * pitch - flattest).floor_mod(12)
}

pub spec fn Note.spelling(self) -> [u8] {
  letter = "CDEFGAB".bytes[Int(@letter)]
  match @accidental {
    -2 => [letter, 'b', 'b']
    -1 => [letter, 'b']
    0 => [letter]
    1 => [letter, '#']
    else => [letter, '#', '#']
  }
}

pub Note is Shown {
  fn text(self) -> Text {
    claim result == @spelling()

    sign = if @accidental < 0 { "b" } else { "#" }
    "{@letter.symbol}{sign.repeat(@accidental.abs())}"
  }
}

// The double signs come first, so that they aren't read as single ones.
const signs: List<(Text, Accidental)> = [
  ("##", 2),
  ("♯♯", 2),
  ("𝄪", 2),
  ("bb", -2),
  ("♭♭", -2),
  ("𝄫", -2),
  ("#", 1),
  ("♯", 1),
  ("b", -1),
  ("♭", -1),
  ("♮", 0),
]

pub spec fn has_sign_first(text: [u8]) -> Bool {
  text.starts_with("#")
    or text.starts_with("♯")
    or text.starts_with("𝄪")
    or text.starts_with("b")
    or text.starts_with("♭")
    or text.starts_with("𝄫")
    or text.starts_with("♮")
}

pub fn starts_with_sign(text: Str) -> Bool {
  claim result == has_sign_first(text)

  signs.any(((sign, _)) => text.starts_with(sign))
}

// Reads the note that `text` begins with, and returns it with the rest of the text.
pub fn read_prefix(text: Str) -> (Note, Str)? {
  claim every note: Note {
    if text.bytes.strip_prefix(note.spelling()) is some(after) and not has_sign_first(after) {
      result is some((found, rest)) and found == note and rest == after
    }
  }

  letter = try Letter.all.first_where(each_letter => text.starts_with(each_letter.symbol))
  after_letter = try text.strip_prefix(letter.symbol)
  for (sign, accidental) in signs {
    if after_letter.strip_prefix(sign) is some(rest) { return (Note { letter, accidental }, rest) }
  }

  (Note { letter }, after_letter)
}

pub fn parse(text: Str) -> Note? {
  claim every note: Note {
    if text == note.spelling() { result == note }
  }

  claim if text.ends_with(")") { result is none }

  (note, rest) = try read_prefix(text)
  if rest.is_empty() { note } else { none }
}

test "a note reads back as it's written" (note: Note) { expect parse("{note}") == note }

expect parse("B♭")?.pitch() == 10
expect parse(each("D♯♯", "D𝄪"))?.pitch() == 4
expect parse(each("D♭♭", "D𝄫"))?.pitch() == 0
expect parse("B♮") == parse("B")
expect parse("Cb")?.pitch() == 11
expect parse("B#")?.pitch() == 0
expect parse("H") is none
expect parse("C#b") is none
