// Chord names, such as G, F#m7 and D/F#.
import ./note { Note }
import ./quality { Tones, Triad }

pub data Chord { root: Note, quality: Text, tones: Tones, bass: Note? }

pub fn Chord.triad(self) -> Triad { quality.triad_of(@tones) }

// Returns none if `name` isn't a chord.
pub fn parse(name: Str) -> Chord? {
  (root, rest) = try note.read_prefix(name)

  // Not every slash comes before a bass note: C6/9 has none.
  (before_slash, after_slash) = rest.cut_last('/')
  bass = if after_slash is some(text) { note.parse(text) } else { none }
  written = if bass is none { rest } else { before_slash }
  tones = try quality.tones_of(written)

  // Without parentheses, F#b5 would be shifted to Gb5, which is a different chord on G flat.
  starts_with_sign = ["b", "#", "♭", "♯"].any(sign => written.starts_with(sign))
  Chord { root, quality: if starts_with_sign { "({written})" } else { written }, tones, bass }
}

pub data NotAChord { name: Text }

// Reads names that are separated by spaces or commas, other than those inside "C7(b9, #11)".
pub fn parse_list(names: Str) -> List<Chord> {
  var chords = List<Chord>(), start = 0, depth = 0
  for at, byte in names.bytes {
    if byte == '(' { depth += 1 }
    if byte == ')' { depth -= 1 }
    if depth == 0 and (byte == ',' or byte.is_space()) {
      push_named(edit chords, names[start..at])
      start = at + 1
    }
  }

  push_named(edit chords, names[start..])
  chords
}

fn push_named(edit chords: List<Chord>, name: Str) {
  if not name.is_empty() { chords.push(parse(name) else fail NotAChord { name }) }
}

pub Chord is Shown {
  fn text(self) -> Text {
    if @bass is some(bass) { "{@root}{@quality}/{bass}" } else { "{@root}{@quality}" }
  }
}
