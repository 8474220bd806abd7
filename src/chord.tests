import ./models/notation { Extra, Kind, Notation }
import ./named { chord_named }

fn tones(name: Str) -> List<Int> {
  var found = List<Int>()
  for tone, sounds in chord_named(name).tones {
    if sounds { found.push(tone) }
  }

  found
}

fn expect_tones(names: [Str], expected: [Int]) {
  for name in names { expect (name, tones(name)) == (name, expected.list()) }
}

test "a chord's name is printed as it was read" {
  name = each(
    "G",
    "Bb",
    "F#m",
    "Ebmaj7",
    "D/F#",
    "Am7/G",
    "C6/9",
    "C6/9/E",
    "Bm7b5",
    "E7#9",
    "Asus",
    "G7sus4",
    "Cadd9",
    "Emadd9",
    "Am(maj7)",
    "C7(b9,#11)",
    "C7(b9, #11)",
    "E5",
    "F##dim",
    "G*",
  )
  expect parse(name)?.text() == name
}

test "a name that's put together from the usual parts is a chord" (written: Notation) {
  chord = chord_named(written.name())
  expect chord.root.pitch() == written.root.pitch
  expect chord.quality == written.quality()
  expect chord.bass?.pitch() == written.bass?.pitch
}

test "a chord has the notes that its name gives, and no others" (written: Notation) {
  expect_tones([written.name()], written.tones())
}

test "any two extras give their notes to any kind of chord, in either order" (drawn: Notation) {
  for kind in Kind.all {
    for first in Extra.all {
      for second in Extra.all {
        written = Notation { ..drawn, kind, extras: [first, second, none] }
        expect_tones([written.name()], written.tones())
      }
    }
  }
}

test "words and labels aren't chords" {
  word = each(
    "",
    "Bridge",
    "Chorus",
    "Coda",
    "End",
    "Ending",
    "Bass",
    "Add",
    "Amen",
    "Go",
    "Do",
    "Dim",
    "Fade",
    "Capo 2",
    "A1",
    "B52",
    "N.C.",
    "x2",
    "am",
    "H7",
    "G C",
    " G",
    "G/",
    "G/H",
    "A,",
    "A()",
    "B)",
    "C7(b9",
    "F#b5,b9",
    "Emm",
    "C/E/G",
    "A/m",
    "C//9",
    "A (2)",
    "B(2 )",
    "Add 2",
  )
  expect parse(word) is none
}

test "a name gives the chord's tones" {
  expect tones("C") == [0, 4, 7]
  expect_tones(["Cm", "Cmin", "C-"], [0, 3, 7])
  expect_tones(["Cmaj7", "CM7", "CΔ", "CΔ7", "Cma7", "C7M"], [0, 4, 7, 11])
  expect_tones(["Cm7b5", "Cø", "Cø7", "Cm7(♭5)", "Cm7-5"], [0, 3, 6, 10])
  expect_tones(["Cdim7", "C°7", "Co7"], [0, 3, 6, 9])
  expect_tones(["Caug", "C+", "C(#5)"], [0, 4, 8])
  expect_tones(["Csus", "Csus4", "C4"], [0, 5, 7])
  expect_tones(["C69", "C6/9", "C6add9"], [0, 2, 4, 7, 9])
  expect_tones(["Cm9", "C-9"], [0, 2, 3, 7, 10])
  expect_tones(["C7b9", "C7-9"], [0, 1, 4, 7, 10])
  expect_tones(["C13", "C7(9,13)"], [0, 2, 4, 7, 9, 10])
  expect_tones(["Cm13", "C-13"], [0, 2, 3, 7, 9, 10])
  expect tones("C5") == [0, 7]
}

test "extensions, alterations and omissions give their tones" {
  expect_tones(["Cmi", "Cm*"], [0, 3, 7])
  expect_tones(["Cdim", "C°", "Cº", "Cmb5"], [0, 3, 6])
  expect_tones(["CØ", "Cmi7♭5"], [0, 3, 6, 10])
  expect_tones(["CMaj7", "CMAJ7", "C∆", "C△"], [0, 4, 7, 11])
  expect_tones(["Cmaj9", "Cma9"], [0, 2, 4, 7, 11])
  expect_tones(["C6", "Cadd6", "Cadd13"], [0, 4, 7, 9])
  expect_tones(["C9", "C7/9"], [0, 2, 4, 7, 10])
  expect_tones(["C+9", "C9♯5", "C9+5"], [0, 2, 4, 8, 10])
  expect_tones(["C11", "C9/11"], [0, 2, 4, 5, 7, 10])
  expect_tones(["Csus2", "C2"], [0, 2, 7])
  expect_tones(["Cadd9", "Cadd2"], [0, 2, 4, 7])
  expect_tones(["Cadd11", "Cadd4", "C/4"], [0, 4, 5, 7])
  expect_tones(["C7♭9", "C7addb9"], [0, 1, 4, 7, 10])
  expect_tones(["C7#9", "C7♯9", "C7+9", "C7add#9"], [0, 3, 4, 7, 10])
  expect_tones(["C7#11", "C7♯11", "C7+11", "C7#4", "C7♯4", "C7add#11"], [0, 4, 6, 7, 10])
  expect_tones(["C7b13", "C7♭13", "C7-13", "C7b6", "C7♭6", "C7addb13"], [0, 4, 7, 8, 10])
  expect_tones(["Calt", "C7alt"], [0, 1, 3, 4, 6, 8, 10])
  expect_tones(["C7no3", "C7(omit3)", "Cm7no3"], [0, 7, 10])
  expect_tones(["C7no5", "C7(omit5)"], [0, 4, 10])
  expect_tones(["Cmiomit5", "Cm(no5th)"], [0, 3])
  expect_tones(["Cma11", "C^11"], [0, 2, 4, 5, 7, 11])
  expect_tones(["Cma13", "Cmaj7/9/13"], [0, 2, 4, 7, 9, 11])
  expect_tones(["Cm/maj7", "Cm#7", "C–Δ"], [0, 3, 7, 11])
  expect_tones(["Csus24", "CSus2Sus4"], [0, 2, 5, 7])
}

test "a major seventh joins a diminished one, and replaces a minor one" {
  expect_tones(["Cdim7(maj7)", "Cdim7maj7", "Co7M7", "C°7Δ", "Cdim(maj7,7)"], [0, 3, 6, 9, 11])
  expect_tones(["Cdim(maj7)", "CdimΔ7", "C°7M"], [0, 3, 6, 11])
  expect_tones(["Cdim(maj9)", "Cdim△9"], [0, 2, 3, 6, 11])
  expect_tones(["Cm9(maj7)", "Cm(maj9)"], [0, 2, 3, 7, 11])
}

test "a sign after the root's own is set apart from it" {
  expect parse("F#b5")?.text() == "F#(b5)"
  expect parse("B♭♯9")?.text() == "Bb(♯9)"
  expect tones("F#b5") == [0, 4, 6]
  expect tones("Gb5") == [0, 7]
}

test "a list is separated by spaces or commas" {
  expect parse_list(" G,C, D\tC7(b9, #11),").map(found => "{found}")
    == ["G", "C", "D", "C7(b9, #11)"]
  expect parse_list("G Hm C") fails NotAChord { name: "Hm" }
}
