// The whole command, on generated songs and players. Its sheets are compared with the models'.
import server/scenarios { run_command }
import ../capo { Fret }
import ../main { no_chords_warning, with_tool }
import ../models/beginner
import ../models/guitar { Grip, Scale, all_up }
import ../models/reading { NarrowPage, Piece }

const usual_keys = ["C", "Db", "D", "Eb", "E", "F", "F#", "G", "Ab", "A", "Bb", "B"]

fn key_above_g(semitones: Int) -> Text { usual_keys[(7 + semitones).floor_mod(12)] }

const shapes = ["C", "D", "A#", "Bm7b5", "Dbm7b5", "Am7b5", "C/G", "Gb/Db"]

type KnownShape = Int where 0 <= it < 8

data Sheet { heading: Text, chords: List<Text> }

// Prints the song, and expects a heading that fits the page above a sheet that can be sung from.
fn singable_sheet(options: Str, lines: [List<Piece>], width: Int) -> Sheet {
  run = run_command("{options} -w {width}", input: reading.song_text(lines))
  warnings: Text = if reading.chord_names(lines).is_empty() { no_chords_warning } else { "" }
  expect (run.exit_code, run.stderr) == (0, warnings)
  (heading, some(body)) = run.stdout.cut_text("\n\n") else panic("there's no heading")
  expect heading.lines().all(line => line.size <= width)
  Sheet { heading, chords: reading.expect_singable(body.lines(), lines, width) }
}

// A narrow page may cut a heading anywhere, so headings are compared without their spaces.
fn unspaced(heading: Str) -> Text { heading.words().list().join("") }

fn list_or_none(items: [Text]) -> Text {
  if items.is_empty() { "none" } else { items.join(", ") }
}

test "the heading and the shapes on a sheet are right for its song and its player" (
  lines: List<List<Piece>>,
  semitones: i8,
  known_shapes: List<KnownShape>,
  max_fret: Fret,
  width: NarrowPage,
) with scenarios {
  with_tool(() => {
    known = known_shapes.map(at => "{shapes[at]}")
    options = "-f G -b {semitones} -k '{known.join(",")}' --max-capo {max_fret}"
    shown = singable_sheet(options, lines, width)

    heard = all_up(reading.chord_names(lines).map(name => Grip.read(name)), semitones)
    known_grips = known.map(name => Grip.read(name))
    fret = guitar.best_fret(heard, known_grips, max_fret)
    played = shown.chords.map(name => Grip.read(name))
    expect all_up(played, fret) == heard

    key = if semitones % 12 == 0 { "G" } else { "{key_above_g(semitones)} (from G)" }
    played_in = key_above_g(Int(semitones) - fret)
    position = if fret == 0 { "none" } else { "fret {fret} (play in {played_in})" }
    unknown = guitar.to_learn(played, known_grips).map(grip => {
      shown.chords[played.find(grip) else panic("it's on the sheet")]
    })

    expected = "Key: {key} Capo: {position} Unfamiliar shapes: {list_or_none(unknown)}"
    expect unspaced(shown.heading) == unspaced(expected)
  })
}

test "--mark stars just the listed shapes, changes nothing else, and leaves the sheet singable" (
  lines: List<List<Piece>>,
  semitones: i8?,
  known_shapes: List<KnownShape>,
  is_easy: Bool,
  max_fret: Fret,
  width: NarrowPage,
) with scenarios {
  with_tool(() => {
    known = known_shapes.map(at => "{shapes[at]}").join(",")
    var options = "-f G -k '{known}' --max-capo {max_fret}"
    if semitones is some(shift) { options.add(" -b {shift}") }
    if is_easy { options.add(" -e") }

    plain = singable_sheet(options, lines, 200)
    expect not plain.heading.contains("*") and not plain.chords.any(name => name.contains("*"))
    var expected = plain.heading.lines().map(line => "{line}")
    names = expected[2].trim_prefix("Unfamiliar shapes: ").replace(",", "")
    listed = names.words().filter(name => name != "none").map(name => "{name}")
    expected[2] = "Unfamiliar shapes: {list_or_none(listed.map(name => "{name}*"))}"

    marked = singable_sheet("{options} -m", lines, width)
    expect unspaced(marked.heading) == unspaced(expected.join(""))
    expect marked.chords == plain.chords.map(name => {
      if listed.any(other => Grip.read(other) == Grip.read(name)) { "{name}*" } else { name }
    })
  })
}

// Moves a drawn shape to where one of the song's roots is played at fret 0, 2, 5 or 7, so that it
// often fits the song, and several frets compete.
fn near_song(drawn: Grip, heard: [Grip]) -> Grip {
  Grip { ..drawn, root: heard[drawn.root % 3].root }.up(-[0, 2, 5, 7][drawn.root / 3])
}

test "with --easy, the capo, the heading, the chords and any stars match a slow model's" (
  drawn_song: [Grip; 6],
  drawn_known: List<[Grip; 8]>,
  key: Scale,
  semitones: i8,
  max_fret: Fret,
) with scenarios {
  with_tool(() => {
    heard = drawn_song.map(grip => Grip { ..grip, root: drawn_song[grip.root % 3].root })
    written = all_up(heard, -Int(semitones))
    known = drawn_known.flat_map(grips => grips.map(grip => near_song(grip, heard)))
    by_fret = List.filled_by(max_fret + 1, tried => {
      moved = Int(semitones) - tried
      beginner.advice_for(all_up(written, moved), known, key.up(moved))
    })

    fret = by_fret.find_min_by(tried => (tried.unfamiliar.size, tried.swaps.size))
      else panic("fret 0 is always tried")
    advice = by_fret[fret]
    played_in = key.up(Int(semitones) - fret).name()
    swaps = advice.swaps.map(((stand_in, chord)) => "{stand_in.name()} for {chord.name()}")

    names = known.map(grip => grip.name()).join(",")
    options = "-e -f {key.name()} -b {semitones} -k '{names}' --max-capo {max_fret} -w 200"
    input = written.map(grip => "[{grip.name()}]la\n").join("")
    for (option, star) in [("", ""), ("--mark", "*")] {
      run = run_command("{options} {option}", input)
      expect (run.exit_code, run.stderr) == (0, "")
      unfamiliar = advice.unfamiliar.map(grip => grip.name() + star)
      shown = advice.shown.map(grip => if grip.is_among(known) {
        grip.name()
      } else {
        grip.name() + star
      })

      expect guitar.with_sharps(run.stdout).lines()[1..].join("\n")
        == [
          if fret == 0 { "Capo: none" } else { "Capo: fret {fret} (play in {played_in})" },
          "Unfamiliar shapes: {list_or_none(unfamiliar)}",
          "Easier shapes: {list_or_none(swaps)}",
          "",
          shown.map(name => "{name}\nla").join("\n"),
        ].join("\n")
    }
  })
}

test "the words are spaced and wrapped for the stand-ins" (
  lines: List<List<Piece>>,
  width: NarrowPage,
) with scenarios {
  with_tool(() => {
    expect singable_sheet("-e -f G -k 'Gbdim,D#' --max-capo 0", lines, width).chords
      == reading.chord_names(lines).map(name => name.replace("m7b5", "dim").replace("♭/B♭", "b"))
  })
}
