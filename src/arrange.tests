import ./song

// A model in which a chord is only numbers and a suffix. It shares no arithmetic with the program.
type Step = Int where 0 <= it < 12
type Kind = major | minor | seventh | over_third
data Played { root: Step, kind: Kind }

const sharp_names = ["C", "C#", "D", "D#", "E", "F", "F#", "G", "G#", "A", "A#", "B"]

fn Played.up(self, semitones: Int) -> Played {
  Played { ..self, root: (@root + semitones).floor_mod(12) }
}

fn Played.name(self) -> Text {
  root = sharp_names[@root]
  match @kind {
    :major => root
    :minor => "{root}m"
    :seventh => "{root}7"
    :over_third => "{root}/{sharp_names[(@root + 4) % 12]}"
  }
}

fn parsed(chords: [Played]) -> List<Chord> {
  chord.parse_list(chords.map(played => played.name()).join(" "))
}

fn shapes(chords: [Played]) -> List<chord.Shape> { parsed(chords).map(chord.shape_of) }

fn to_learn(chords: [Played], known: [Played], semitones: Int) -> List<Played> {
  var unknown = List<Played>()
  for played in chords {
    if not known.has(played.up(semitones)) { unknown.push_unique(played.up(semitones)) }
  }

  unknown
}

test "the advice matches a search of every fret" (
  first: Played,
  others: List<Played>,
  known: List<Played>,
  semitones: i8,
  max_fret: Fret,
) {
  chords = [first] + others
  counts = List.filled_by(max_fret + 1, fret => to_learn(chords, known, Int(semitones) - fret).size)
  fret = counts.find(counts.min() else panic("fret 0 is always tried"))
    else panic("the least is one of them")

  written = song.parse(chords.map(played => "[{played.name()}]la").join("\n"))
  request = Request { shift: :by_semitones(semitones), player: Player(parsed(known), max_fret) }

  arranged = arrange(written, request) else panic("the song has a chord")
  advice = arranged.capo else panic("there's a player")

  expect advice.fret == fret
  expect advice.unfamiliar.map(chord.shape_of)
    == shapes(to_learn(chords, known, Int(semitones) - fret))
  shown = arranged.song.lines.flat_map(line => line.changes.map(change => change.name)).join(" ")
  expect chord.parse_list(shown).map(chord.shape_of)
    == shapes(chords.map(played => played.up(Int(semitones) - fret)))
}

// Returns the last chord on the sheet, for a player who knows every major and minor chord.
fn last_eased(names: Str, key: Key, semitones: Int) -> Chord {
  known = chord.parse_list(sharp_names.map(root => "{root} {root}m").join(" "))
  player = Player(known, max_fret: 7, wants_stand_ins: true)
  written = song.parse(names.words().map(name => "[{name}]la").join("\n"))
  arranged = arrange(written, Request { from: key, shift: :by_semitones(semitones), player })
    else panic("the song has a chord")
  arranged.song.chords().last() else panic("the song has a chord")
}

test "a shape that's named as minor is played as minor, unless its bass is the major third" (
  root: Step,
  key: Key,
  semitones: i8,
) {
  for minor in ["m", "mi", "min", "Min", "-", "–"] {
    for rest in ["sus2", "7sus4", "9sus", "13sus4", "(no3)", "6(omit3)", "(maj7)sus4", "add9sus4"] {
      for step in [0, 3, 4, 7] {
        ending = "{rest}/{sharp_names[(root + step) % 12]}"
        named = "{sharp_names[root]}{minor}{ending}"
        unnamed = "{sharp_names[root]}{ending}"
        for names in [named, "{named} {unnamed}", "{unnamed} {named}"] {
          expect last_eased(names, key, semitones).quality == if step == 4 { "" } else { "m" }
        }
      }
    }
  }
}
