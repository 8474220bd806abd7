import ./models/guitar { Grip, Step, all_up, sharp_names }
import ./song

// With few kinds of chord, a player often knows some of a song's.
type Common = Int where 0 <= it < 4

fn common_grips(drawn: [(Step, Common)]) -> List<Grip> {
  kinds = ["C", "Cm", "C7", "C/E"]
  drawn.map(((root, kind)) => Grip.read(kinds[kind]).up(root))
}

fn parsed(grips: [Grip]) -> List<Chord> {
  chord.parse_list(grips.map(grip => grip.name()).join(" "))
}

fn shapes(grips: [Grip]) -> List<chord.Shape> { parsed(grips).map(chord.shape_of) }

test "the advice matches a search of every fret" (
  first: (Step, Common),
  others: List<(Step, Common)>,
  drawn_known: List<(Step, Common)>,
  semitones: i8,
  max_fret: Fret,
) {
  grips = common_grips([first] + others)
  known = common_grips(drawn_known)
  fret = guitar.best_fret(all_up(grips, semitones), known, max_fret)
  played = all_up(grips, Int(semitones) - fret)

  written = song.parse(grips.map(grip => "[{grip.name()}]la").join("\n"))
  request = Request { shift: :by_semitones(semitones), player: Player(parsed(known), max_fret) }
  arranged = arrange(written, request) else panic("the song has a chord")
  advice = arranged.advice else panic("there's a player")

  expect advice.fret == fret
  expect advice.unfamiliar.map(chord.shape_of) == shapes(guitar.to_learn(played, known))
  shown = arranged.song.lines.flat_map(line => line.changes.map(change => change.name)).join(" ")
  expect chord.parse_list(shown).map(chord.shape_of) == shapes(played)
}

// Returns the last chord on the sheet, for a player who knows every major and minor chord.
fn last_eased(names: Str, key: Key, semitones: Int) -> Chord {
  known = chord.parse_list(sharp_names.map(root => "{root} {root}m").join(" "))
  player = Player(known, max_fret: 7, wants_stand_ins: true)
  written = song.parse(names.words().map(name => "[{name}]la").join("\n"))
  arranged = arrange(written, Request { from: key, shift: :by_semitones(semitones), player })
    else panic("the song has a chord")
  arranged.song.chords().last() else panic("the song has a chord")
}

test "a shape that's named as minor is played as minor, unless its bass is the major third" (
  root: Step,
  key: Key,
  semitones: i8,
) {
  for minor in ["m", "mi", "min", "Min", "-", "–"] {
    for rest in ["sus2", "7sus4", "9sus", "13sus4", "(no3)", "6(omit3)", "(maj7)sus4", "add9sus4"] {
      for step in [0, 3, 4, 7] {
        ending = "{rest}/{sharp_names[(root + step) % 12]}"
        named = "{sharp_names[root]}{minor}{ending}"
        unnamed = "{sharp_names[root]}{ending}"
        for names in [named, "{named} {unnamed}", "{unnamed} {named}"] {
          expect last_eased(names, key, semitones).quality == if step == 4 { "" } else { "m" }
        }
      }
    }
  }
}
