// These tests run the real main on a simulated machine.
import server/scenarios { CommandResult, run_command }
import ./models/beginner
import ./models/brackets { Token }
import ./models/guitar { Grip, Scale, all_up }
import ./models/reading { Ending, NarrowPage, Piece }

const grace = "A[G]mazing [G7]grace, how [C]sweet the [G]sound\n"

fn with_tool(scene: fn()) {
  scenarios.run(main, autostart: false, files: [("grace.txt", grace)], scene)
}

fn printed(lines: [Str]) -> CommandResult { CommandResult { stdout: lines.join("\n") + "\n" } }

fn warning(line_number: Int, bracket: Str) -> Text {
  "songsheet: line {line_number}: {bracket} isn't a chord, so it stays as written\n"
}

const no_chords_warning = "songsheet: no chords in brackets were found\n"

fn warned(lines: [Str], warnings: [Text]) -> CommandResult {
  CommandResult { ..printed(lines), stderr: warnings.join("") }
}

fn refused(exit_code: Int, message: Str) -> CommandResult {
  CommandResult { exit_code, stderr: "songsheet: {message}\n" }
}

test "the song comes from a file or standard input" with scenarios {
  with_tool(() => {
    expected = printed([" G      G7         C         G", "Amazing grace, how sweet the sound"])
    expect run_command("grace.txt") == expected
    expect run_command("", input: grace) == expected
    expect run_command("-", input: grace) == expected
    expect run_command("", input: "") == CommandResult {}
  })
}

test "a song that can't be read is reported" with scenarios {
  with_tool(() => {
    expect run_command("lost.txt") == refused(1, "\"lost.txt\": no such file or folder")
    expect run_command("", input: [0xff]) == refused(1, "the song isn't UTF-8 text")
  })
}

test "a lone CR, U+2028 or U+2029 ends a line" with scenarios {
  with_tool(() => {
    for end in ["\r", "\u{2028}", "\u{2029}"] {
      expect run_command("", input: "[G]Row your boat{end}[D]down the [G]stream{end}[G C D]{end}")
        == printed(["G", "Row your boat", "D        G", "down the stream", "[G C D]"])
    }
  })
}

test "a song gives the same result, whichever line endings it's saved with" (
  lines: List<List<Piece>>,
  is_last_line_ended: Bool,
  mixed: List<Ending>,
) with scenarios {
  with_tool(() => {
    ended = reading.song_text(lines)
    text: Text = if is_last_line_ended { ended } else { ended.trim_suffix("\n") }
    expected = run_command("--by 2", input: text)
    for ending in Ending.all {
      expect run_command("--by 2", input: reading.saved_with(text, [ending])) == expected
    }

    expect run_command("--by 2", input: reading.saved_with(text, mixed + [:cr])) == expected
  })
}

test "--width wraps the sheet" with scenarios {
  with_tool(() => {
    expect run_command("grace.txt --width 20")
      == printed([" G      G7", "Amazing grace, how", "C         G", "sweet the sound"])
    expect run_command("grace.txt -w 0") == refused(2, "--width: has to be at least 1 (see --help)")
  })
}

test "a chord that's typed before a space wraps with the next word" with scenarios {
  with_tool(() => {
    expect run_command("--width 26", input: "[C] Row your boat, gently [G7] down the stream\n")
      == printed(["C", " Row your boat, gently", "G7", " down the stream"])
    input = "Row your [C] [G] gently on\nRow your boat[G] gently\n"
      + "Row your boat [G] [C]gently\n[G] unquestionablest\n"
    expect run_command("--width 16", input) == printed(
      ["         C", "Row your", "G", " gently on"]
        + ["             G", "Row your boat", "gently"]
        + ["              G", "Row your boat", "C", "gently"]
        + ["G", "", "unquestionablest"]
    )
  })
}

test "a run of chords is broken to keep its word whole" with scenarios {
  with_tool(() => {
    expect run_command("--width 24", input: "[G][Em][Cmaj7][Dsus4][D]A[G]mazing grace\n")
      == printed(["G Em Cmaj7 Dsus4", "D G", "A-mazing grace"])
  })
}

test "--to and --by shift the song" with scenarios {
  with_tool(() => {
    expected = printed([
      "Key: Bb (from G)",
      "",
      " Bb     Bb7        Eb        Bb",
      "Amazing grace, how sweet the sound",
    ])
    for shift in ["--to Bb", "--to A#", "--by 3", "--by +3", "--by -9", "--by 15"] {
      expect run_command("grace.txt {shift}") == expected
    }
  })
}

test "--from overrides the guess" with scenarios {
  with_tool(() => {
    expect run_command("--to E", input: "[D]la [C]la [G]la [D]la")
      == printed(["Key: E (from D)", "", "E  D  A  E", "la la la la"])
    expect run_command("--from G --to E", input: "[D]la [C]la [G]la [D]la")
      == printed(["Key: E (from G)", "", "B  A  E  B", "la la la la"])
  })
}

test "chords are respelled only when they're shifted, and other words never are" with scenarios {
  with_tool(() => {
    input = "[Bridge] [F]la [A♯]la [F]la"
    expect run_command("", input) == printed(["         F  A♯ F", "[Bridge] la la la"])
    expect run_command("--by 0", input)
      == printed(["Key: F", "", "         F  Bb F", "[Bridge] la la la"])
    expect run_command("--to D", input: "[Coda] la") == warned(["[Coda] la"], [no_chords_warning])
  })
}

test "no chord is left behind in the old key" with scenarios {
  with_tool(() => {
    input = "[G]a [Em/maj7]b [Cadd♭9]c [D7/b9]d [G(no3rd)]e [DSus4]f [G/B♮]g"
    expect run_command("--to A", input) == printed([
      "Key: A (from G)",
      "",
      "A F#m/maj7 Dadd♭9 E7/b9 A(no3rd) ESus4 A/C#",
      "a b        c      d     e        f     g",
    ])
  })
}

test "chords that stay in the old key get a warning" with scenarios {
  with_tool(() => {
    expect run_command("--from G --to A", input: "[G C D]\n[G]Row, [D/f#]row\n") == warned(
      ["Key: A (from G)", "", "[G C D]", "A", "Row, [D/f#]row"],
      [warning(1, "[G C D]"), warning(2, "[D/f#]")],
    )
    expect run_command("--by 2", input: "[Intro: G C]\n\n[(G)]Row, [G ]row, [C(dim)]row\n")
      == warned(
        ["[Intro: G C]", "", "[(G)]Row, [G ]row, [C(dim)]row"],
        [
          warning(1, "[Intro: G C]"),
          warning(3, "[(G)]"),
          warning(3, "[G ]"),
          warning(3, "[C(dim)]"),
          no_chords_warning,
        ],
      )
    input = "[G]Row\u{2028}[C]your\r\n\r[D]boat\u{2029}[G]home [G-C]\n"
    expect run_command("--from G --by 2", input) == warned(
      ["Key: A (from G)", "", "A", "Row", "D", "your", "", "E", "boat", "A", "home [G-C]"],
      [warning(5, "[G-C]")],
    )
  })
}

test "a song with no bracketed chords gets a warning" with scenarios {
  with_tool(() => {
    expect run_command("--from G --to A", input: "G       C\nAmazing grace\n")
      == warned(["Key: A (from G)", "", "G       C", "Amazing grace"], [no_chords_warning])
    expect run_command(each("--to A", "--by 0", "--knows G"), input: "")
      == CommandResult { stderr: no_chords_warning }
    expect run_command("--from G", input: "la") == printed(["la"])
    expect run_command("--from G --to Am", input: "la") == run_command("grace.txt --to Am")
  })
}

test "labels get no warning" with scenarios {
  with_tool(() => {
    input = "[Bridge]\n[G]Row, [N.C.]row [Co]your [D]boat\n[D.C. al Coda]\n"
    expect run_command("--from G --to A", input) == printed([
      "Key: A (from G)",
      "",
      "[Bridge]",
      "A                       E",
      "Row, [N.C.]row [Co]your boat",
      "[D.C. al Coda]",
    ])
  })
}

test "there's no warning without --to, --by or --knows, or with an error" with scenarios {
  with_tool(() => {
    input = "[G]la [G C]"
    expect run_command("--from G --width 20", input) == printed(["G", "la [G C]"])
    expect run_command("--knows em", input) == refused(2, "--knows: \"em\" isn't a chord")
    expect run_command("--to Am", input) == run_command("grace.txt --to Am")
  })
}

test "a warning has the whole bracket, and none of its control characters" with scenarios {
  with_tool(() => {
    expect run_command("--by 0", input: "[G\t\u{1b}\u{0}\u{7f}\u{9b}\u{202e}]").stderr
      == warning(1, "[G {"\u{fffd}".repeat(5)}]") + no_chords_warning
    long = "[G {"\"é\" ".repeat(2000)}]"
    expect run_command("--by 0", input: long).stderr == warning(1, long) + no_chords_warning
  })
}

test "there's a warning for just the brackets that leave a name behind, and for no chords" (
  drawn: List<List<List<Token>>>,
  ending: Ending,
) with scenarios {
  with_tool(() => {
    var text = "", expected = ""
    for at, groups in drawn {
      line = brackets.line_of(groups)
      text.add("{brackets.text_of(line)}\n")
      for bracket in brackets.to_warn_of(line) { expected.add(warning(at + 1, bracket)) }
    }

    if not drawn.any(groups => brackets.has_chord(brackets.line_of(groups))) {
      expected.add(no_chords_warning)
    }

    for options in ["--from G --to A", "--by 0", "--knows G", "--knows G --mark"] {
      run = run_command(options, input: reading.saved_with(text, [ending]))
      expect (run.exit_code, run.stderr) == (0, expected)
    }
  })
}

test "a shift that makes no sense is refused" with scenarios {
  with_tool(() => {
    expect run_command("grace.txt --to Am") == refused(
      2,
      "the song is taken to be in G, and can't be shifted to a minor key: "
        + "try --to A, or give its real key with --from",
    )
    expect run_command("grace.txt --to H")
      == refused(2, "--to must be a key, such as G, Bb or F#m (see --help)")
    expect run_command("grace.txt --to A --by 2")
      == refused(2, "give --to or --by, and not both (see --help)")
  })
}

test "--knows chooses a capo, and the sheet shows the shapes to play" with scenarios {
  with_tool(() => {
    expect run_command("grace.txt --to Bb --knows 'A D' -k E,Em") == printed([
      "Key: Bb (from G)",
      "Capo: fret 1 (play in A)",
      "Unfamiliar shapes: A7",
      "",
      " A      A7         D         A",
      "Amazing grace, how sweet the sound",
    ])
    expect run_command("--knows G,C,D --max-capo 11", input: "[F]la [A♯]la [C]la [F]la")
      == printed([
        "Key: F",
        "Capo: fret 10 (play in G)",
        "Unfamiliar shapes: none",
        "",
        "G  C  D  G",
        "la la la la",
      ])
    expect run_command("--knows G,C,D --max-capo 0", input: "[F]la [Bb]la [C]la [F]la") == printed([
      "Key: F",
      "Capo: none",
      "Unfamiliar shapes: F, Bb",
      "",
      "F  Bb C  F",
      "la la la la",
    ])
  })
}

test "the capo goes no higher than fret 7, unless --max-capo says so" with scenarios {
  with_tool(() => {
    input = "[G]Row, [Em]row, [C]row your [D]boat\n"
    options = "--from G --knows G,C,D,Em,A"
    in_g = ["Unfamiliar shapes: none", "", "G    Em   C        D", "Row, row, row your boat"]
    in_d = ["Unfamiliar shapes: Bm", "", "D    Bm   G        A", "Row, row, row your boat"]
    expect run_command("{options} --to D", input)
      == printed(["Key: D (from G)", "Capo: fret 7 (play in G)"] + in_g)
    expect run_command("{options} --to Eb", input)
      == printed(["Key: Eb (from G)", "Capo: fret 1 (play in D)"] + in_d)
    expect run_command("{options} --to F#", input)
      == printed(["Key: F# (from G)", "Capo: fret 4 (play in D)"] + in_d)
    expect run_command("{options} --to F# --max-capo 11", input)
      == printed(["Key: F# (from G)", "Capo: fret 11 (play in G)"] + in_g)
    expect run_command("--help").stdout.contains("no higher than this fret (default: 7)")
  })
}

test "the shapes are spelled for the key that's played, and not the one that's heard"
    with scenarios {
  with_tool(() => {
    expect run_command("--knows E,F#m,B/D#", input: "[F]lah [Gm]lah [C/E]laah [Dm]lah [F]lah")
      == printed([
        "Key: F",
        "Capo: fret 1 (play in E)",
        "Unfamiliar shapes: C#m",
        "",
        "E   F#m B/D# C#m E",
        "lah lah laah lah lah",
      ])
  })
}

test "a shape is known by its notes, however its name is written" with scenarios {
  with_tool(() => {
    input = "[Em2]a [C(9)]b [G6(9)]c [B13b9]d [Em2]e"
    sheet = ["", "Em2 C(9) G6(9) B13b9 Em2", "a   b    c     d     e"]
    expect run_command("--knows Emadd9,Cadd9,G6/9,B7b9add13 --max-capo 0", input)
      == printed(["Key: Em", "Capo: none", "Unfamiliar shapes: none"] + sheet)
    expect run_command("--knows Esus2,C9,G13 --max-capo 0", input)
      == printed(["Key: Em", "Capo: none", "Unfamiliar shapes: Em2, C(9), G6(9), B13b9"] + sheet)
  })
}

test "a sharp ninth or a second seventh makes another shape" with scenarios {
  with_tool(() => {
    input = "[E7#9sus4]One [E7sus4#9]two [E7#9(no3)]three [E7(no3)#9]four [Cdim7(maj7)]five\n"
    expect run_command("--from E --knows 'E7sus4,E7(no3),Cdim(maj7)' --mark --max-capo 0", input)
      == printed([
        "Key: E",
        "Capo: none",
        "Unfamiliar shapes: E7#9sus4*, E7#9(no3)*, Cdim7(maj7)*",
        "",
        "E7#9sus4* E7sus4#9* E7#9(no3)* E7(no3)#9* Cdim7(maj7)*",
        "One       two       three      four       five",
      ])
    diminished = "[Cdim7(maj7)]One [C]two\n"
    expect run_command("--from C --knows C,Cdim7 --easy --max-capo 0", input: diminished)
      == printed([
        "Key: C",
        "Capo: none",
        "Unfamiliar shapes: none",
        "Easier shapes: Cdim7 for Cdim7(maj7)",
        "",
        "Cdim7 C",
        "One   two",
      ])
  })
}

test "a mistake in the capo's options is refused" with scenarios {
  with_tool(() => {
    expect run_command("grace.txt --knows G,em") == refused(2, "--knows: \"em\" isn't a chord")
    expect run_command("grace.txt --max-capo 5")
      == refused(2, "--max-capo needs --knows (see --help)")
    expect run_command("grace.txt -k G --max-capo 12")
      == refused(2, "--max-capo: has to be from 0 to 11 (see --help)")
  })
}

test "--easy replaces chords with stand-ins that the player knows" with scenarios {
  with_tool(() => {
    input = "A[G]mazing [G7/B]grace, how [Cmaj7]sweet the [G]sound, like [Dsus4]me[D]\n"
    expect run_command("--knows G,C,D,Em,Am {each("--easy", "-e")}", input) == printed([
      "Key: G",
      "Capo: none",
      "Unfamiliar shapes: none",
      "Easier shapes: G for G7/B, C for Cmaj7, D for Dsus4",
      "",
      " G      G          C         G           D D",
      "Amazing grace, how sweet the sound, like me",
    ])
    expect run_command("--help").stdout.contains("-e, --easy")
  })
}

test "the fullest stand-in is shown, under the name that the player gave it" with scenarios {
  with_tool(() => {
    options = "--from G --knows G,G/B,G7,D,D/F#,Am,Amin7,Cadd9,C6,Em7 --easy --max-capo 0"
    input = "[G9/B]One [D7/F#]two [Am9]three [C6/9]four [Em7]five\n"
    expect run_command(options, input) == printed([
      "Key: G",
      "Capo: none",
      "Unfamiliar shapes: none",
      "Easier shapes: G7 for G9/B, D/F# for D7/F#, Amin7 for Am9, Cadd9 for C6/9",
      "",
      "G7  D/F# Amin7 Cadd9 Em7",
      "One two  three four  five",
    ])
  })
}

test "a chord with no stand-in stays whole, and is unfamiliar" with scenarios {
  with_tool(() => {
    options = "--from Am --easy --max-capo 0"
    thirdless = "[Asus2]One [Esus4]two [D5]three [G7sus4]four [Csus4]five\n"
    expect run_command("{options} --knows A,Am,Em,E,D,Dm,G,Gsus4,Cm", input: thirdless) == printed([
      "Key: Am",
      "Capo: none",
      "Unfamiliar shapes: Csus4",
      "Easier shapes: Am for Asus2, E for Esus4, Dm for D5, Gsus4 for G7sus4",
      "",
      "Am  E   Dm    Gsus4 Csus4",
      "One two three four  five",
    ])
    input = "[Bm7b5]One [E7#9]two [Caug]three [Am/G]four [Fmaj7]five [Amin/G]six\n"
    expect run_command("{options} --knows Bm,Em,C,Am,Am7,G", input) == printed([
      "Key: Am",
      "Capo: none",
      "Unfamiliar shapes: Bm7b5, E7#9, Caug, Fmaj7",
      "Easier shapes: Am for Am/G",
      "",
      "Bm7b5 E7#9 Caug  Am   Fmaj7 Am",
      "One   two  three four five  six",
    ])
  })
}

test "a third in the bass picks the stand-in for a chord that has none" with scenarios {
  with_tool(() => {
    options = "--from C --knows C,A,Am,D,Dm,G,Gm --easy --max-capo 0"
    input = "[Asus2/C#]One [D5/F#]two [Gsus4/Bb]three [Asus2/E]four\n"
    expect run_command(options, input) == printed([
      "Key: C",
      "Capo: none",
      "Unfamiliar shapes: none",
      "Easier shapes: A for Asus2/C#, D for D5/F#, Gm for Gsus4/Bb, Am for Asus2/E",
      "",
      "A   D   Gm    Am",
      "One two three four",
    ])

    // Am can't stand in, so the capo goes where G can.
    expect run_command("--from C --knows Am,G --easy", input: "[Asus2/C#]One\n") == printed([
      "Key: C",
      "Capo: fret 2 (play in Bb)",
      "Unfamiliar shapes: none",
      "Easier shapes: G for Gsus2/B",
      "",
      "G",
      "One",
    ])
  })
}

test "a name that says minor picks the stand-in for its shape" with scenarios {
  with_tool(() => {
    options = "--from Am --easy --max-capo 0"
    input = "[Am]One [Em7sus4]two [Em7]three [Esus2]four\n"
    expect run_command("{options} --knows Am,Em,E", input) == printed([
      "Key: Am",
      "Capo: none",
      "Unfamiliar shapes: none",
      "Easier shapes: Em for Em7sus4, Em for Em7, E for Esus2",
      "",
      "Am  Em  Em    E",
      "One two three four",
    ])
    mixed = "[E7sus4]One [Em7sus4]two [Em7sus4/G#]three [Gminsus2]four\n"
    expect run_command("{options} --knows Em,E,G --mark", input: mixed) == printed([
      "Key: Am",
      "Capo: none",
      "Unfamiliar shapes: Gminsus2*",
      "Easier shapes: Em for E7sus4, E for Em7sus4/G#",
      "",
      "Em  Em  E     Gminsus2*",
      "One two three four",
    ])
  })
}

test "the capo is chosen with the stand-ins in" with scenarios {
  with_tool(() => {
    options = "--from D --to Bb --knows G,C,D,Em,Am,A7 --easy --width 32"
    input = "[Dmaj7]Row, [Bm7]row, [Gadd9]row your [A7]boat\n"
    expect run_command(options, input) == printed([
      "Key: Bb (from D)",
      "Capo: fret 3 (play in G)",
      "Unfamiliar shapes: none",
      "Easier shapes: G for Gmaj7, Em",
      "for Em7, C for Cadd9, D for D7",
      "",
      "G    Em   C        D",
      "Row, row, row your boat",
    ])
  })
}

test "a fret at which nothing is replaced wins a tie" with scenarios {
  with_tool(() => {
    all_known = ["Unfamiliar shapes: none", "Easier shapes: none", ""]
    expect run_command("--from G --knows G,C,D,A7 --easy", input: "[G]Row, [C]row your [D7]boat\n")
      == printed(
        ["Key: G", "Capo: fret 5 (play in D)"]
          + all_known
          + ["D    G        A7", "Row, row your boat"]
      )
    input = "[G]Row, [C]row your [D]boat\n"
    expect run_command("--from G --to A --knows G,C,D --easy", input) == printed(
      ["Key: A (from G)", "Capo: fret 2 (play in G)"]
        + all_known
        + ["G    C        D", "Row, row your boat"]
    )
  })
}

test "a stand-in is spelled as the sheet's other chords are" with scenarios {
  with_tool(() => {
    options = "--from F --knows A#/D,Gb/Bb,F#b5 --easy --max-capo 0"
    input = "[A♯7/C𝄪]a [Bb7/D]b [F♯9/A♯]c [G♭7b5]d [C♯m]e"
    expect run_command(options, input) == printed([
      "Key: F",
      "Capo: none",
      "Unfamiliar shapes: C#m",
      "Easier shapes: A#/C## for A#7/C##, F#/A# for F#9/A#, Gb(b5) for Gb7b5",
      "",
      "A#/C## Bb/D F#/A# Gb(b5) C♯m",
      "a      b    c     d      e",
    ])
    expect run_command("{options} --by 0", input) == printed([
      "Key: F",
      "Capo: none",
      "Unfamiliar shapes: C#m",
      "Easier shapes: Bb/D for Bb7/D, Gb/Bb for Gb9/Bb, Gb(b5) for Gb7b5",
      "",
      "Bb/D Bb/D Gb/Bb Gb(b5) C#m",
      "a    b    c     d      e",
    ])

    // The bass is the seventh of Bdim7, but not of Bdim.
    expect run_command(
      "--from C --by 0 --knows Bdim/Ab -e --max-capo 0",
      input: "[Bdim7/G#]a",
    ).stdout.contains("Easier shapes: Bdim/G# for Bdim7/Ab\n\nBdim/G#\n")
  })
}

test "--easy changes neither the guess of the key nor the warnings" with scenarios {
  with_tool(() => {
    expect run_command("--knows G,C -e --max-capo 0", input: "[Gmaj7]a [Cmaj7]b [G7 C]") == warned(
      [
        "Key: C",
        "Capo: none",
        "Unfamiliar shapes: none",
        "Easier shapes: G for Gmaj7, C for Cmaj7",
        "",
        "G C",
        "a b [G7 C]",
      ],
      [warning(1, "[G7 C]")],
    )
    expect run_command("--knows G -e", input: "la") == warned(["la"], [no_chords_warning])
    expect run_command("--from G --knows G -e", input: "la") == warned(
      ["Key: G", "Capo: none", "Unfamiliar shapes: none", "Easier shapes: none", "", "la"],
      [no_chords_warning],
    )
  })
}

test "--easy is refused without --knows" with scenarios {
  with_tool(() => {
    expect run_command(each("--easy", "-e --max-capo 3"), input: "[G7]Row\n")
      == refused(2, "--easy needs --knows (see --help)")
  })
}

test "--mark stars each unfamiliar chord, and its name in the heading" with scenarios {
  with_tool(() => {
    input = "[G]Amazing [Em]grace, how [C]sweet the [Em]sound\n"
    expect run_command("--from G --knows G,C,D --mark --max-capo 0", input) == printed([
      "Key: G",
      "Capo: none",
      "Unfamiliar shapes: Em*",
      "",
      "G       Em*        C         Em*",
      "Amazing grace, how sweet the sound",
    ])
    expect run_command("--help").stdout.contains("-m, --mark")
  })
}

test "stars go by the chords that are shown behind the capo" with scenarios {
  with_tool(() => {
    input = "[D]Row, row, [Bm]row your [G]little [A]boat\n"
    expect run_command("--from D --to Bb --knows G,C,D -m", input) == printed([
      "Key: Bb (from D)",
      "Capo: fret 3 (play in G)",
      "Unfamiliar shapes: Em*",
      "",
      "G         Em*      C      D",
      "Row, row, row your little boat",
    ])
    expect run_command("--from A --knows G,C,D --mark", input: "[A]Row, [D]row your [E]boat\n")
      == printed([
        "Key: A",
        "Capo: fret 2 (play in G)",
        "Unfamiliar shapes: none",
        "",
        "G    C        D",
        "Row, row your boat",
      ])
  })
}

test "a stand-in has no star, and a chord that's left without one does" with scenarios {
  with_tool(() => {
    options = "--easy --mark --max-capo 0"
    input = "[G]Amazing [G7/B]grace, how [Bm]sweet the [Dsus4]sound\n"
    expect run_command("--from G --knows G,C,D {options}", input) == printed([
      "Key: G",
      "Capo: none",
      "Unfamiliar shapes: Bm*",
      "Easier shapes: G for G7/B, D for Dsus4",
      "",
      "G       G          Bm*       D",
      "Amazing grace, how sweet the sound",
    ])
    thirdless = "[Asus2/C#]Morning has [Esus2/G#]broken, like the [C]first\n"
    expect run_command("--from C --knows C,Am,E,Esus2 {options}", input: thirdless) == printed([
      "Key: C",
      "Capo: none",
      "Unfamiliar shapes: Asus2/C#*",
      "Easier shapes: Esus2 for Esus2/G#",
      "",
      "Asus2/C#*   Esus2            C",
      "Morning has broken, like the first",
    ])
  })
}

test "every spelling of an unfamiliar shape has a star, and a label has none" with scenarios {
  with_tool(() => {
    input = "[Chorus]\n[A#m7]Morning and [Bbmin7]evening, the [F♯]shining [G]light\n"
    expect run_command("--from G --knows G --mark --max-capo 0", input) == printed([
      "Key: G",
      "Capo: none",
      "Unfamiliar shapes: A#m7*, F#*",
      "",
      "[Chorus]",
      "A#m7*       Bbmin7*      F♯*     G",
      "Morning and evening, the shining light",
    ])
    expect run_command("--knows G --mark", input: "la [Bm F]")
      == warned(["la [Bm F]"], [warning(1, "[Bm F]"), no_chords_warning])
  })
}

test "a name keeps a footnote star of its own under --mark" with scenarios {
  with_tool(() => {
    expect run_command(
      "--from G --knows G --mark --max-capo 0",
      input: "[G*]One [Bm*]two [Bm]three",
    )
      == printed([
        "Key: G",
        "Capo: none",
        "Unfamiliar shapes: Bm**",
        "",
        "G*  Bm** Bm*",
        "One two  three",
      ])
  })
}

test "--mark is refused without --knows" with scenarios {
  with_tool(() => {
    expect run_command(each("--mark", "-m --to A", "-m --max-capo 3"), input: "[G]Row\n")
      == refused(2, "--mark needs --knows (see --help)")
  })
}

const usual_keys = ["C", "Db", "D", "Eb", "E", "F", "F#", "G", "Ab", "A", "Bb", "B"]

fn key_above_g(semitones: Int) -> Text { usual_keys[(7 + semitones).floor_mod(12)] }

const shapes = ["C", "D", "A#", "Bm7b5", "Dbm7b5", "Am7b5", "C/G", "Gb/Db"]

type KnownShape = Int where 0 <= it < 8

data Sheet { heading: Text, chords: List<Text> }

// Prints the song, and expects a heading that fits the page above a sheet that can be sung from.
fn singable_sheet(options: Str, lines: [List<Piece>], width: Int) -> Sheet {
  run = run_command("{options} -w {width}", input: reading.song_text(lines))
  warnings: Text = if reading.chord_names(lines).is_empty() { no_chords_warning } else { "" }
  expect (run.exit_code, run.stderr) == (0, warnings)
  (heading, some(body)) = run.stdout.cut_text("\n\n") else panic("there's no heading")
  expect heading.lines().all(line => line.size <= width)
  Sheet { heading, chords: reading.expect_singable(body.lines(), lines, width) }
}

// A narrow page may cut a heading anywhere, so headings are compared without their spaces.
fn unspaced(heading: Str) -> Text { heading.words().list().join("") }

fn list_or_none(items: [Text]) -> Text {
  if items.is_empty() { "none" } else { items.join(", ") }
}

test "the heading and the shapes on a sheet are right for its song and its player" (
  lines: List<List<Piece>>,
  semitones: i8,
  known_shapes: List<KnownShape>,
  max_fret: Fret,
  width: NarrowPage,
) with scenarios {
  with_tool(() => {
    known = known_shapes.map(at => "{shapes[at]}")
    options = "-f G -b {semitones} -k '{known.join(",")}' --max-capo {max_fret}"
    shown = singable_sheet(options, lines, width)

    heard = all_up(reading.chord_names(lines).map(name => Grip.read(name)), semitones)
    known_grips = known.map(name => Grip.read(name))
    fret = guitar.best_fret(heard, known_grips, max_fret)
    played = shown.chords.map(name => Grip.read(name))
    expect all_up(played, fret) == heard

    key = if semitones % 12 == 0 { "G" } else { "{key_above_g(semitones)} (from G)" }
    played_in = key_above_g(Int(semitones) - fret)
    position = if fret == 0 { "none" } else { "fret {fret} (play in {played_in})" }
    unknown = guitar.to_learn(played, known_grips).map(grip => {
      shown.chords[played.find(grip) else panic("it's on the sheet")]
    })

    expected = "Key: {key} Capo: {position} Unfamiliar shapes: {list_or_none(unknown)}"
    expect unspaced(shown.heading) == unspaced(expected)
  })
}

test "--mark stars just the listed shapes, changes nothing else, and leaves the sheet singable" (
  lines: List<List<Piece>>,
  semitones: i8?,
  known_shapes: List<KnownShape>,
  is_easy: Bool,
  max_fret: Fret,
  width: NarrowPage,
) with scenarios {
  with_tool(() => {
    known = known_shapes.map(at => "{shapes[at]}").join(",")
    var options = "-f G -k '{known}' --max-capo {max_fret}"
    if semitones is some(shift) { options.add(" -b {shift}") }
    if is_easy { options.add(" -e") }

    plain = singable_sheet(options, lines, 200)
    expect not plain.heading.contains("*") and not plain.chords.any(name => name.contains("*"))
    var expected = plain.heading.lines().map(line => "{line}")
    names = expected[2].trim_prefix("Unfamiliar shapes: ").replace(",", "")
    listed = names.words().filter(name => name != "none").map(name => "{name}")
    expected[2] = "Unfamiliar shapes: {list_or_none(listed.map(name => "{name}*"))}"

    marked = singable_sheet("{options} -m", lines, width)
    expect unspaced(marked.heading) == unspaced(expected.join(""))
    expect marked.chords == plain.chords.map(name => {
      if listed.any(other => Grip.read(other) == Grip.read(name)) { "{name}*" } else { name }
    })
  })
}

// Moves a drawn shape to where one of the song's roots is played at fret 0, 2, 5 or 7, so that it
// often fits the song, and several frets compete.
fn near_song(drawn: Grip, heard: [Grip]) -> Grip {
  Grip { ..drawn, root: heard[drawn.root % 3].root }.up(-[0, 2, 5, 7][drawn.root / 3])
}

test "with --easy, the capo, the heading, the chords and any stars match a slow model's" (
  drawn_song: [Grip; 6],
  drawn_known: List<[Grip; 8]>,
  key: Scale,
  semitones: i8,
  max_fret: Fret,
) with scenarios {
  with_tool(() => {
    heard = drawn_song.map(grip => Grip { ..grip, root: drawn_song[grip.root % 3].root })
    written = all_up(heard, -Int(semitones))
    known = drawn_known.flat_map(grips => grips.map(grip => near_song(grip, heard)))
    by_fret = List.filled_by(max_fret + 1, tried => {
      moved = Int(semitones) - tried
      beginner.advice_for(all_up(written, moved), known, key.up(moved))
    })

    fret = by_fret.find_min_by(tried => (tried.unfamiliar.size, tried.swaps.size))
      else panic("fret 0 is always tried")
    advice = by_fret[fret]
    played_in = key.up(Int(semitones) - fret).name()
    swaps = advice.swaps.map(((stand_in, chord)) => "{stand_in.name()} for {chord.name()}")

    names = known.map(grip => grip.name()).join(",")
    options = "-e -f {key.name()} -b {semitones} -k '{names}' --max-capo {max_fret} -w 200"
    input = written.map(grip => "[{grip.name()}]la\n").join("")
    for (option, star) in [("", ""), ("--mark", "*")] {
      run = run_command("{options} {option}", input)
      expect (run.exit_code, run.stderr) == (0, "")
      unfamiliar = advice.unfamiliar.map(grip => grip.name() + star)
      shown = advice.shown.map(grip => if grip.is_among(known) {
        grip.name()
      } else {
        grip.name() + star
      })

      expect guitar.with_sharps(run.stdout).lines()[1..].join("\n")
        == [
          if fret == 0 { "Capo: none" } else { "Capo: fret {fret} (play in {played_in})" },
          "Unfamiliar shapes: {list_or_none(unfamiliar)}",
          "Easier shapes: {list_or_none(swaps)}",
          "",
          shown.map(name => "{name}\nla").join("\n"),
        ].join("\n")
    }
  })
}

test "the words are spaced and wrapped for the stand-ins" (
  lines: List<List<Piece>>,
  width: NarrowPage,
) with scenarios {
  with_tool(() => {
    expect singable_sheet("-e -f G -k 'Gbdim,D#' --max-capo 0", lines, width).chords
      == reading.chord_names(lines).map(name => name.replace("m7b5", "dim").replace("♭/B♭", "b"))
  })
}
