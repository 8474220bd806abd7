// Chord names, such as G, F#m7 and D/F#.
import ./note { Note, Pitch }
import ./quality { Meaning, Tones, Triad }

pub data Chord { root: Note, quality: Text, tones: Tones, says_minor: Bool, bass: Note? }

pub fn Chord.triad(self) -> Triad { quality.triad_of(@tones) }

// A chord apart from its spelling, so that A#m7 and Bbmin7 are one shape.
pub data Shape { root: Pitch, tones: Tones, bass: Pitch }

pub fn shape_of(chord: Chord) -> Shape {
  claim result.root == chord.root.pitch() and result.tones == chord.tones
  claim result.bass == if chord.bass is some(bass) { bass.pitch() } else { result.root }

  Shape { root: chord.root.pitch(), tones: chord.tones, bass: (chord.bass else chord.root).pitch() }
}

pub spec fn lowered(shape: Shape, semitones: Int) -> Shape {
  Shape {
    root: (shape.root - semitones).floor_mod(12),
    tones: shape.tones,
    bass: (shape.bass - semitones).floor_mod(12),
  }
}

// Behind a capo at fret 2, the shape that makes a sound is that sound lowered by 2.
pub fn lower(shape: Shape, semitones: Pitch) -> Shape {
  claim result == lowered(shape, semitones)

  root = note.raise(shape.root, -semitones)
  Shape { ..shape, root, bass: note.raise(shape.bass, -semitones) }
}

// Not every slash comes before a bass note: C6/9 has none.
fn split_bass(text: Str) -> (Str, Note?) {
  claim if result.1 is none { result.0 == text }
  claim every bass: Note {
    slash = text.size - bass.spelling().size - 1
    if slash >= 0 and text[slash] == '/' and text.bytes[slash + 1..] == bass.spelling() {
      result.0 == text.bytes[..slash] and result.1 == bass
    }
  }

  if text.cut_last('/') is (before_slash, some(after_slash))
      and note.parse(after_slash) is some(bass) {
    return (before_slash, bass)
  }

  (text, none)
}

// Whether the chord is what its quality means, and that can't be taken for a part of any root or
// bass.
pub spec fn Chord.is_readable(self) -> Bool {
  quality.meaning_of(@quality) returns _
    and quality.meaning_of(@quality) == Meaning { tones: @tones, says_minor: @says_minor }
    and not note.has_sign_first(@quality)
    and (@bass is not none or (split_bass(@quality) returns _ and split_bass(@quality).1 is none))
}

pub spec fn Chord.spelling(self) -> [u8] {
  upper = @root.spelling() + @quality.bytes
  if @bass is some(bass) { upper + ['/'] + bass.spelling() } else { upper }
}

fn with_quality(root: Note, written: Str, bass: Note?) -> Chord? {
  Meaning { tones, says_minor } = try quality.meaning_of(written)
  Chord { root, quality: written, tones, says_minor, bass }
}

// Returns none if `name` isn't a chord.
pub fn parse(name: Str) -> Chord? {
  claim if result is some(chord) { chord.is_readable() }

  (root, rest) = try note.read_prefix(name)
  (written, bass) = split_bass(rest)
  chord = try with_quality(root, written, bass)
  if not note.starts_with_sign(written) { return chord }

  // Without parentheses, F#b5 would be shifted to Gb5, which is a different chord on G flat.
  with_quality(root, "({written})", bass)
}

// A chord's printed name is read as that chord, whatever its root and bass are.
pub proof fn name_reads_back(chord: Chord, name: Str) {
  require chord.is_readable(), name == chord.spelling()
  claim parse(name) == chord

  after_root = name.bytes[chord.root.spelling().size..]
  prove not note.has_sign_first(after_root)
  if note.read_prefix(name) is some((_, rest)) {
    prove split_bass(rest).0 == chord.quality and split_bass(rest).1 == chord.bass
  }
}

pub data NotAChord { name: Text }

// Reads names that are separated by spaces or commas, other than those inside "C7(b9, #11)".
pub fn parse_list(names: Str) -> List<Chord> {
  claim if succeeds {
    every chord in result { chord.is_readable() }
  }

  var chords = List<Chord>(), start = 0, depth = 0
  for at, byte in names.bytes {
    if byte == '(' { depth += 1 }
    if byte == ')' { depth -= 1 }
    if depth == 0 and (byte == ',' or byte.is_space()) {
      push_named(edit chords, names[start..at])
      start = at + 1
    }
  }

  push_named(edit chords, names[start..])
  chords
}

fn push_named(edit chords: List<Chord>, name: Str) {
  if not name.is_empty() { chords.push(parse(name) else fail NotAChord { name }) }
}

pub Chord is Shown {
  fn text(self) -> Text {
    claim result == @spelling()

    if @bass is some(bass) { "{@root}{@quality}/{bass}" } else { "{@root}{@quality}" }
  }
}
