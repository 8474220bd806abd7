// Major and minor keys.
import ./note { Note, Pitch }

// `tonic` is the key note's place on the line of fifths when the signature is empty: C or A.
// `flattest` picks the usual twelve keys, which include F# and Ebm and not Gb and D#m.
pub table Mode | suffix: Str | tonic: Int | flattest: Int {
  major        | ""          | 0          | -5
  minor        | "m"         | 3          | -6
}

// A count of sharps, or of flats if it's negative.
pub type Signature = Int where -7 <= it <= 7

pub data Key { signature: Signature, mode: Mode }

fn usual_key(tonic: Pitch, mode: Mode) -> Key {
  claim result.tonic().pitch() == tonic and result.mode == mode

  Key { signature: note.first_fifths(tonic, mode.flattest + mode.tonic) - mode.tonic, mode }
}

// A key that would need double signs, such as A#, becomes the usual one that sounds the same.
pub fn Key.on(tonic: Note, mode: Mode) -> Key {
  claim result.tonic().pitch() == tonic.pitch() and result.mode == mode
  claim every key: Key {
    if key.tonic() == tonic and key.mode == mode { result == key }
  }

  signature = Signature.of(tonic.fifths() - mode.tonic) else return usual_key(tonic.pitch(), mode)
  Key { signature, mode }
}

pub fn Key.tonic(self) -> Note {
  // With no sharps or flats it's C or A, and each sharp raises it by a fifth.
  claim result.pitch() == ((if @mode is :major { 0 } else { 9 }) + 7 * @signature).floor_mod(12)
  claim result.fifths() == (if @mode is :major { 0 } else { 3 }) + @signature

  note.at_fifths(@signature + @mode.tonic)
}

pub fn Key.shifted(self, semitones: Int) -> Key {
  claim result.tonic().pitch() == (@tonic().pitch() + semitones).floor_mod(12)
  claim result.mode == @mode

  // An octave keeps the key's name. Any other shift gives at most five signs, or else F# or Ebm.
  claim if semitones % 12 == 0 {
    result == self
  } else {
    -5 <= result.signature <= 5 or result.signature == if @mode is :major { 6 } else { -6 }
  }

  if semitones % 12 == 0 { self } else { usual_key(note.raise(@tonic().pitch(), semitones), @mode) }
}

// Returns the note of the key's scale that has this pitch, if there is one.
pub fn Key.scale_note(self, pitch: Pitch) -> Note? {
  fifths = note.first_fifths(pitch, @signature - 1)
  if fifths <= @signature + 5 { note.at_fifths(fifths) } else { none }
}

pub Key is Shown {
  fn text(self) -> Text {
    claim result == @tonic().spelling() + if @mode is :minor { "m".bytes } else { "".bytes }

    "{@tonic()}{@mode.suffix}"
  }
}

pub Key is FromText {
  misfit = "must be a key, such as G, Bb or F#m"

  fn read(text: Str) -> Key? {
    (tonic, rest) = try note.read_prefix(text)
    match rest.trim_start() {
      "" | "maj" | "major" => Key.on(tonic, :major)
      "m" | "min" | "minor" => Key.on(tonic, :minor)
      else => none
    }
  }
}
