// Shifts a chord, and spells it to suit its new key. How it was spelled before plays no part, so a
// song that has A# for Bb still comes out right.
import ./chord { Chord }
import ./key { Key }
import ./note { Fifths, Note, Pitch }
import ./quality { Tones, Triad }

// Spells a pitch that isn't in the key, as near as it can to the twelve notes from `flattest` on.
// They're held between Gb and A#, so that a white piano key is never called E#, Cb or F##.
fn outside_note(pitch: Pitch, flattest: Int) -> Note {
  claim result.pitch() == pitch and -1 <= result.accidental <= 1
  claim not is_white_with_sign(result)

  note.at_fifths(note.first_fifths(pitch, flattest.clamp(-6, -1)))
}

// The flattest root that each kind of chord has in C major, which keeps all of the chord's notes
// close to the key. So C major has Db and Ab, but C#m and G#m, and Ebm but D#dim.
table flattest_root(triad: Triad) -> Int {
  :major or :augmented or :thirdless => -5
  :minor                             => -3
  :diminished                        => -1
}

fn spell_root(pitch: Pitch, triad: Triad, key: Key) -> Note {
  claim result.pitch() == pitch and note_suits(result, key) and has_usual_sign(result, triad, key)

  key.scale_note(pitch) else outside_note(pitch, key.signature + flattest_root(triad))
}

// Returns the note that's `distance` fifths from the root, if it has this pitch and one sign at
// most.
fn chord_note(pitch: Pitch, root: Note, distance: Int?) -> Note? {
  found = note.at_fifths(try Fifths.of(root.fifths() + try distance))
  if found.pitch() == pitch { found } else { none }
}

// A bass that's the chord's own third or fifth is spelled as that, as in E/G# and never E/Ab.
fn third_or_fifth(pitch: Pitch, root: Note, tones: Tones) -> Note? {
  claim if result is some(bass) {
    bass.pitch() == pitch and is_third_or_fifth(bass, root, tones) == true
  }

  claim every bass: Note {
    if result is none and bass.pitch() == pitch { is_third_or_fifth(bass, root, tones) is none }
  }

  triad = quality.triad_of(tones)
  chord_note(pitch, root, triad.third)
    else chord_note(pitch, root, triad.fifth)
    else chord_note(pitch, root, quality.altered_fifth(tones))
}

// Spells a bass that's outside the key to lie near its root. Of the sevenths, only the diminished
// one is too flat for that.
fn outside_bass(pitch: Pitch, root: Note, tones: Tones) -> Note {
  claim result.pitch() == pitch and -1 <= result.accidental <= 1 and not is_white_with_sign(result)
  claim has_seventh_sign(result, root, tones)

  is_diminished_7 = quality.has_diminished_7(tones) and pitch == note.raise(root.pitch(), 9)
  outside_note(pitch, root.fifths() - if is_diminished_7 { 9 } else { 5 })
}

fn spell_bass(pitch: Pitch, root: Note, tones: Tones, key: Key) -> Note {
  claim result.pitch() == pitch and bass_suits(result, root, tones, key)

  third_or_fifth(pitch, root, tones)
    else key.scale_note(pitch)
    else outside_bass(pitch, root, tones)
}

// The claims go by letters and scale steps, and know nothing of the line of fifths.
spec fn is_above(high: Note, low: Note, semitones: Int) -> Bool {
  high.pitch() == (low.pitch() + semitones).floor_mod(12)
}

// Whether the root and the bass have both moved by `semitones`, and nothing else has changed.
pub spec fn has_moved(moved: Chord, chord: Chord, semitones: Int) -> Bool {
  is_above(moved.root, chord.root, semitones)
    and moved.quality == chord.quality
    and moved.tones == chord.tones
    and moved.says_minor == chord.says_minor
    and match (moved.bass, chord.bass) {
      (some(moved_bass), some(bass)) => is_above(moved_bass, bass, semitones)
      (none, none) => true
      else => false
    }
}

pub spec fn have_moved(moved: [Chord], chords: [Chord], semitones: Int) -> Bool {
  moved.size == chords.size and every at, chord in chords { has_moved(moved[at], chord, semitones) }
}

spec fn scale_step(key: Key, degree: Int) -> Int {
  require 0 <= degree < 7

  if key.mode is :major { [0, 2, 4, 5, 7, 9, 11][degree] } else { [0, 2, 3, 5, 7, 8, 10][degree] }
}

// Whether a note that sounds like a step of the key's scale has that step's letter.
spec fn follows_scale(note: Note, key: Key) -> Bool {
  every degree in 0..7 {
    if is_above(note, key.tonic(), scale_step(key, degree)) {
      Int(note.letter) == (Int(key.tonic().letter) + degree) % 7
    }
  }
}

spec fn is_in_scale(note: Note, key: Key) -> Bool {
  any degree in 0..7 { is_above(note, key.tonic(), scale_step(key, degree)) }
}

spec fn is_white_with_sign(note: Note) -> Bool {
  note.accidental != 0 and note.pitch() is 0 | 2 | 4 | 5 | 7 | 9 | 11
}

// Nobody has to read a double sign, or a note such as Cb in a key that doesn't have it.
spec fn note_suits(note: Note, key: Key) -> Bool {
  -1 <= note.accidental <= 1
    and follows_scale(note, key)
    and if is_white_with_sign(note) { is_in_scale(note, key) }
}

// Whether a root on a black piano key outside the scale has the sign that its like has in C major:
// Db Eb F# Ab Bb, or C#m Ebm F#m G#m Bbm, or always a sharp if the chord is diminished.
spec fn has_usual_sign(root: Note, triad: Triad, key: Key) -> Bool {
  major_tonic = key.tonic().pitch() + if key.mode is :minor { 3 } else { 0 }
  step = (root.pitch() - major_tonic).floor_mod(12)
  is_sharp = triad is :diminished or step == 6 or (triad is :minor and step is 1 | 8)
  root.accidental == 0 or is_in_scale(root, key) or (root.accidental > 0) == is_sharp
}

// Whether the note sounds like a flat or sharp fifth that the chord has in place of the plain one.
spec fn is_altered_fifth(note: Note, root: Note, tones: Tones) -> Bool {
  not tones[7]
    and if tones[6] { is_above(note, root, 6) } else { tones[8] and is_above(note, root, 8) }
}

// How many letters above the root a note should be, if it sounds like the chord's third or fifth.
spec fn letters_above(note: Note, root: Note, tones: Tones) -> Int? {
  triad = quality.triad_of(tones)
  third = if triad is :minor | :diminished { 3 } else { 4 }
  fifth = if triad is :diminished { 6 } else if triad is :augmented { 8 } else { 7 }
  if triad is not :thirdless and is_above(note, root, third) { return 2 }
  if is_above(note, root, fifth) or is_altered_fifth(note, root, tones) { 4 } else { none }
}

// Whether the note sounds like the chord's seventh, be it major, minor or diminished.
spec fn is_seventh(note: Note, root: Note, tones: Tones) -> Bool {
  if tones[10] { return is_above(note, root, 10) }
  if tones[11] { return is_above(note, root, 11) }
  quality.triad_of(tones) is :diminished and tones[9] and is_above(note, root, 9)
}

// Whether the note is written `letters` above the root, or none if that would take a double sign.
spec fn has_letter(note: Note, root: Note, letters: Int) -> Bool? {
  letter = (Int(root.letter) + letters).floor_mod(7)
  sharps = (note.pitch() - [0, 2, 4, 5, 7, 9, 11][letter]).floor_mod(12)
  if sharps is 11 | 0 | 1 { Int(note.letter) == letter } else { none }
}

// Whether the note is written as the chord's third or fifth, or none if it can't be.
spec fn is_third_or_fifth(note: Note, root: Note, tones: Tones) -> Bool? {
  opaque

  has_letter(note, root, try letters_above(note, root, tones))
}

// Whether a note with a sign, if it sounds like the chord's seventh, is written as that.
spec fn has_seventh_sign(note: Note, root: Note, tones: Tones) -> Bool {
  opaque

  note.accidental == 0 or not is_seventh(note, root, tones) or (has_letter(note, root, 6) else true)
}

// A bass that's the chord's third or fifth has that letter, if one sign is enough. Any other suits
// the key, and a seventh has its own letter where that leaves a choice of sign.
spec fn bass_suits(bass: Note, root: Note, tones: Tones, key: Key) -> Bool {
  is_third_or_fifth(bass, root, tones)
    else (note_suits(bass, key) and (is_in_scale(bass, key) or has_seventh_sign(bass, root, tones)))
}

pub spec fn is_spelled_for(chord: Chord, key: Key) -> Bool {
  opaque

  // `note_suits` says this of the root outright. For a bass it rests on `has_letter`'s arithmetic,
  // where a slip could let a double sign through.
  claim if result and chord.bass is some(bass) { -1 <= bass.accidental <= 1 }

  note_suits(chord.root, key)
    and has_usual_sign(chord.root, chord.triad(), key)
    and if chord.bass is some(bass) {
      bass_suits(bass, chord.root, chord.tones, key)
        // One pitch never has two names in a chord, as in G#/Ab.
        and if bass.pitch() == chord.root.pitch() { bass == chord.root }
    }
}

pub fn shift(chord: Chord, semitones: Int, new_key: Key) -> Chord {
  claim has_moved(result, chord, semitones)
  claim is_spelled_for(result, new_key)
  claim never panics

  root = spell_root(note.raise(chord.root.pitch(), semitones), chord.triad(), new_key)
  bass = chord.bass.map(low => {
    spell_bass(note.raise(low.pitch(), semitones), root, chord.tones, new_key)
  })

  Chord { ..chord, root, bass }
}
