// A slow model of --easy, in which a chord is only numbers and a suffix. It uses none of the
// program's code.

pub type Step = Int where 0 <= it < 12

type Kind = major | minor | diminished | augmented | no_third

pub table Form    | suffix: Str | kind: Kind  | notes: [Int] {
  major           | ""          | :major      | [0, 4, 7]
  seventh         | "7"         | :major      | [0, 4, 7, 10]
  added_9         | "add9"      | :major      | [0, 2, 4, 7]
  ninth           | "9"         | :major      | [0, 2, 4, 7, 10]
  sharp_9         | "7#9"       | :major      | [0, 3, 4, 7, 10]
  minor           | "m"         | :minor      | [0, 3, 7]
  minor_7         | "min7"      | :minor      | [0, 3, 7, 10]
  diminished      | "dim"       | :diminished | [0, 3, 6]
  half_diminished | "m7b5"      | :diminished | [0, 3, 6, 10]
  augmented       | "aug"       | :augmented  | [0, 4, 8]
  power           | "5"         | :no_third   | [0, 7]
  suspended       | "sus4"      | :no_third   | [0, 5, 7]
  suspended_7     | "7sus4"     | :no_third   | [0, 5, 7, 10]
  minor_suspended | "m7sus4"    | :no_third   | [0, 5, 7, 10]
  minor_power     | "-(no3)"    | :no_third   | [0, 7]
  no_fifth        | "sus4(no5)" | :no_third   | [0, 5]
}

pub table Bass   | step: Int {
  on_root        | 0
  on_minor_third | 3
  on_major_third | 4
  on_seventh     | 10
}

pub data Grip { root: Step, form: Form, bass: Bass }

pub data Scale { tonic: Step, is_minor: Bool }

const sharp_names = ["C", "C#", "D", "D#", "E", "F", "F#", "G", "G#", "A", "A#", "B"]

pub fn Scale.name(self) -> Text { "{sharp_names[@tonic]}{if @is_minor { "m" } else { "" }}" }

pub fn Scale.up(self, semitones: Int) -> Scale {
  Scale { ..self, tonic: (@tonic + semitones).floor_mod(12) }
}

pub fn Grip.name(self) -> Text {
  upper = "{sharp_names[@root]}{@form.suffix}"
  if @bass is :on_root { upper } else { "{upper}/{sharp_names[(@root + @bass.step) % 12]}" }
}

pub fn Grip.up(self, semitones: Int) -> Grip {
  Grip { ..self, root: (@root + semitones).floor_mod(12) }
}

// Whether one of the grips has this one's shape, under any name.
pub fn Grip.is_among(self, grips: [Grip]) -> Bool {
  grips.any(grip => grip.root == @root and grip.form.notes == @form.notes and grip.bass == @bass)
}

fn Grip.says_minor(self) -> Bool {
  @form.suffix.starts_with("m") or @form.suffix.starts_with("-")
}

fn Grip.may_replace(self, chord: Grip) -> Bool {
  @root == chord.root
    and (@bass == chord.bass or @bass is :on_root)
    and @form.kind == chord.form.kind
    and @form.notes.all(step => chord.form.notes.has(step))
}

// Returns what the player is shown for a chord of the song, in the key that's played.
pub fn Grip.eased(self, song: [Grip], known: [Grip], key: Scale) -> Grip {
  if @is_among(known) { return self }
  for size in reverse 1..=12 {
    for bass in [@bass, :on_root] {
      for grip in known {
        if grip.form.notes.size == size and grip.bass == bass and grip.may_replace(self) {
          return grip
        }
      }
    }
  }

  if @form.kind is not :no_third or not @form.notes.has(7) { return self }
  scale = if key.is_minor { [0, 2, 3, 5, 7, 8, 10] } else { [0, 2, 4, 5, 7, 9, 11] }
  step = (@root - key.tonic).floor_mod(12)
  is_major = match @bass {
    :on_major_third => true
    :on_minor_third => false
    :on_root | :on_seventh if @is_among(song.filter(grip => grip.says_minor())) => false
    :on_root | :on_seventh => scale.has((step + 4) % 12) or step == 7
  }

  plain = Grip { root: @root, form: if is_major { :major } else { :minor }, bass: :on_root }
  if known.has(plain) { plain } else { self }
}

// What the player is shown at one fret. Each swap is a stand-in and its chord.
pub data Advice { shown: List<Grip>, unfamiliar: List<Grip>, swaps: List<(Grip, Grip)> }

pub fn advice_for(played: [Grip], known: [Grip], key: Scale) -> Advice {
  var advice = Advice { shown: [], unfamiliar: [], swaps: [] }
  for at, chord in played {
    shown = chord.eased(played, known, key)
    advice.shown.push(shown)
    if chord.is_among(played[..at]) { continue }
    if not shown.is_among(known) { advice.unfamiliar.push(shown) }
    if shown != chord { advice.swaps.push((shown, chord)) }
  }

  advice
}

// Returns the text with a sharp's or a white key's name for every note, as the model prints them.
pub fn with_sharps(text: Str) -> Text {
  var plain: Text = text
  for (sign, semitones) in [("b", -1), ("#", 1)] {
    for pitch, name in sharp_names {
      if name.size == 1 {
        plain = plain.replace("{name}{sign}", sharp_names[(pitch + semitones).floor_mod(12)])
      }
    }
  }

  plain
}
