// A model of chords, keys and the capo, in which a chord is only numbers and a suffix. It uses none
// of the program's code.

pub type Step = Int where 0 <= it < 12

pub type Kind = major | minor | diminished | augmented | no_third

pub table Form    | suffix: Str | kind: Kind  | notes: [Int] {
  major           | ""          | :major      | [0, 4, 7]
  seventh         | "7"         | :major      | [0, 4, 7, 10]
  added_9         | "add9"      | :major      | [0, 2, 4, 7]
  ninth           | "9"         | :major      | [0, 2, 4, 7, 10]
  sharp_9         | "7#9"       | :major      | [0, 3, 4, 7, 10]
  minor           | "m"         | :minor      | [0, 3, 7]
  minor_7         | "min7"      | :minor      | [0, 3, 7, 10]
  diminished      | "dim"       | :diminished | [0, 3, 6]
  half_diminished | "m7b5"      | :diminished | [0, 3, 6, 10]
  augmented       | "aug"       | :augmented  | [0, 4, 8]
  power           | "5"         | :no_third   | [0, 7]
  suspended       | "sus4"      | :no_third   | [0, 5, 7]
  suspended_7     | "7sus4"     | :no_third   | [0, 5, 7, 10]
  minor_suspended | "m7sus4"    | :no_third   | [0, 5, 7, 10]
  minor_power     | "-(no3)"    | :no_third   | [0, 7]
  no_fifth        | "sus4(no5)" | :no_third   | [0, 5]
}

pub table Bass   | step: Int {
  on_root        | 0
  on_minor_third | 3
  on_major_third | 4
  on_fifth       | 7
  on_seventh     | 10
}

pub data Grip { root: Step, form: Form, bass: Bass }

pub data Scale { tonic: Step, is_minor: Bool }

pub const sharp_names = ["C", "C#", "D", "D#", "E", "F", "F#", "G", "G#", "A", "A#", "B"]

pub fn Scale.name(self) -> Text { "{sharp_names[@tonic]}{if @is_minor { "m" } else { "" }}" }

pub fn Scale.up(self, semitones: Int) -> Scale {
  Scale { ..self, tonic: (@tonic + semitones).floor_mod(12) }
}

pub fn Grip.name(self) -> Text {
  upper = "{sharp_names[@root]}{@form.suffix}"
  if @bass is :on_root { upper } else { "{upper}/{sharp_names[(@root + @bass.step) % 12]}" }
}

pub fn Grip.up(self, semitones: Int) -> Grip {
  Grip { ..self, root: (@root + semitones).floor_mod(12) }
}

pub fn all_up(grips: [Grip], semitones: Int) -> List<Grip> { grips.map(grip => grip.up(semitones)) }

// Whether one of the grips has this one's shape, under any name.
pub fn Grip.is_among(self, grips: [Grip]) -> Bool {
  grips.any(grip => grip.root == @root and grip.form.notes == @form.notes and grip.bass == @bass)
}

// Returns the pitch of the note that a name begins with, and the rest of the name.
fn read_pitch(name: Str) -> (Int, Str) {
  natural = "C.D.EF.G.A.B".bytes.find(name[0]) else panic("{name} isn't a note")
  if name[1..].strip_prefix("#") is some(rest) { return (natural + 1, rest) }
  if name[1..].strip_prefix("b") is some(rest) { return (natural - 1, rest) }
  if name[1..].strip_prefix("♭") is some(rest) { return (natural - 1, rest) }
  (natural, name[1..])
}

pub fn Grip.read(name: Str) -> Grip {
  (upper, lower) = name.cut('/')
  (root, suffix) = read_pitch(upper)
  (low, _) = read_pitch(lower else upper)
  form = Form.all.first_where(known => known.suffix == suffix) else panic("{name} has no form")
  bass = Bass.all.first_where(known => known.step == (low - root).floor_mod(12))
    else panic("{name} has another bass")
  Grip { root: root.floor_mod(12), form, bass }
}

// Returns the first grip of each shape that isn't known.
pub fn to_learn(played: [Grip], known: [Grip]) -> List<Grip> {
  var unknown = List<Grip>()
  for grip in played {
    if not grip.is_among(known) and not grip.is_among(unknown) { unknown.push(grip) }
  }

  unknown
}

// Returns the lowest of the frets that leave least to learn.
pub fn best_fret(heard: [Grip], known: [Grip], max_fret: Int) -> Int {
  counts = List.filled_by(max_fret + 1, fret => to_learn(all_up(heard, -fret), known).size)
  counts.find_min_by(count => count) else panic("fret 0 is always tried")
}

// Returns the text with a sharp's or a white key's name for every note, as the model prints them.
pub fn with_sharps(text: Str) -> Text {
  var plain: Text = text
  for (sign, semitones) in [("b", -1), ("#", 1)] {
    for pitch, name in sharp_names {
      if name.size == 1 {
        plain = plain.replace("{name}{sign}", sharp_names[(pitch + semitones).floor_mod(12)])
      }
    }
  }

  plain
}
