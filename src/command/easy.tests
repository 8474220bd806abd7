// The whole command, with --easy.
import server/scenarios { run_command }
import ../main { no_chords_warning, printed, refused, warned, warning, with_tool }

test "--easy replaces chords with stand-ins that the player knows" with scenarios {
  with_tool(() => {
    input = "A[G]mazing [G7/B]grace, how [Cmaj7]sweet the [G]sound, like [Dsus4]me[D]\n"
    expect run_command("--knows G,C,D,Em,Am {each("--easy", "-e")}", input) == printed([
      "Key: G",
      "Capo: none",
      "Unfamiliar shapes: none",
      "Easier shapes: G for G7/B, C for Cmaj7, D for Dsus4",
      "",
      " G      G          C         G           D D",
      "Amazing grace, how sweet the sound, like me",
    ])
    expect run_command("--help").stdout.contains("-e, --easy")
  })
}

test "the fullest stand-in is shown, under the name that the player gave it" with scenarios {
  with_tool(() => {
    options = "--from G --knows G,G/B,G7,D,D/F#,Am,Amin7,Cadd9,C6,Em7 --easy --max-capo 0"
    input = "[G9/B]One [D7/F#]two [Am9]three [C6/9]four [Em7]five\n"
    expect run_command(options, input) == printed([
      "Key: G",
      "Capo: none",
      "Unfamiliar shapes: none",
      "Easier shapes: G7 for G9/B, D/F# for D7/F#, Amin7 for Am9, Cadd9 for C6/9",
      "",
      "G7  D/F# Amin7 Cadd9 Em7",
      "One two  three four  five",
    ])
  })
}

test "a chord with no stand-in stays whole, and is unfamiliar" with scenarios {
  with_tool(() => {
    options = "--from Am --easy --max-capo 0"
    thirdless = "[Asus2]One [Esus4]two [D5]three [G7sus4]four [Csus4]five\n"
    expect run_command("{options} --knows A,Am,Em,E,D,Dm,G,Gsus4,Cm", input: thirdless) == printed([
      "Key: Am",
      "Capo: none",
      "Unfamiliar shapes: Csus4",
      "Easier shapes: Am for Asus2, E for Esus4, Dm for D5, Gsus4 for G7sus4",
      "",
      "Am  E   Dm    Gsus4 Csus4",
      "One two three four  five",
    ])
    input = "[Bm7b5]One [E7#9]two [Caug]three [Am/G]four [Fmaj7]five [Amin/G]six\n"
    expect run_command("{options} --knows Bm,Em,C,Am,Am7,G", input) == printed([
      "Key: Am",
      "Capo: none",
      "Unfamiliar shapes: Bm7b5, E7#9, Caug, Fmaj7",
      "Easier shapes: Am for Am/G",
      "",
      "Bm7b5 E7#9 Caug  Am   Fmaj7 Am",
      "One   two  three four five  six",
    ])
  })
}

test "a third in the bass picks the stand-in for a chord that has none" with scenarios {
  with_tool(() => {
    options = "--from C --knows C,A,Am,D,Dm,G,Gm --easy --max-capo 0"
    input = "[Asus2/C#]One [D5/F#]two [Gsus4/Bb]three [Asus2/E]four\n"
    expect run_command(options, input) == printed([
      "Key: C",
      "Capo: none",
      "Unfamiliar shapes: none",
      "Easier shapes: A for Asus2/C#, D for D5/F#, Gm for Gsus4/Bb, Am for Asus2/E",
      "",
      "A   D   Gm    Am",
      "One two three four",
    ])

    // Am can't stand in, so the capo goes where G can.
    expect run_command("--from C --knows Am,G --easy", input: "[Asus2/C#]One\n") == printed([
      "Key: C",
      "Capo: fret 2 (play in Bb)",
      "Unfamiliar shapes: none",
      "Easier shapes: G for Gsus2/B",
      "",
      "G",
      "One",
    ])
  })
}

test "a name that says minor picks the stand-in for its shape" with scenarios {
  with_tool(() => {
    options = "--from Am --easy --max-capo 0"
    input = "[Am]One [Em7sus4]two [Em7]three [Esus2]four\n"
    expect run_command("{options} --knows Am,Em,E", input) == printed([
      "Key: Am",
      "Capo: none",
      "Unfamiliar shapes: none",
      "Easier shapes: Em for Em7sus4, Em for Em7, E for Esus2",
      "",
      "Am  Em  Em    E",
      "One two three four",
    ])
    mixed = "[E7sus4]One [Em7sus4]two [Em7sus4/G#]three [Gminsus2]four\n"
    expect run_command("{options} --knows Em,E,G --mark", input: mixed) == printed([
      "Key: Am",
      "Capo: none",
      "Unfamiliar shapes: Gminsus2*",
      "Easier shapes: Em for E7sus4, E for Em7sus4/G#",
      "",
      "Em  Em  E     Gminsus2*",
      "One two three four",
    ])
  })
}

test "a shape is still named as minor after a shift and behind a capo" with scenarios {
  with_tool(() => {
    input = "[Am]One [E7sus4]two [F]three [Em7sus4]four\n"
    expect run_command("--from Am --to Bm --knows Am,Em,E,G --easy --mark", input) == printed([
      "Key: Bm (from Am)",
      "Capo: fret 2 (play in Am)",
      "Unfamiliar shapes: F*",
      "Easier shapes: Em for E7sus4",
      "",
      "Am  Em  F*    Em",
      "One two three four",
    ])
  })
}

test "the capo is chosen with the stand-ins in" with scenarios {
  with_tool(() => {
    options = "--from D --to Bb --knows G,C,D,Em,Am,A7 --easy --width 32"
    input = "[Dmaj7]Row, [Bm7]row, [Gadd9]row your [A7]boat\n"
    expect run_command(options, input) == printed([
      "Key: Bb (from D)",
      "Capo: fret 3 (play in G)",
      "Unfamiliar shapes: none",
      "Easier shapes: G for Gmaj7, Em",
      "for Em7, C for Cadd9, D for D7",
      "",
      "G    Em   C        D",
      "Row, row, row your boat",
    ])
  })
}

test "a fret at which nothing is replaced wins a tie" with scenarios {
  with_tool(() => {
    all_known = ["Unfamiliar shapes: none", "Easier shapes: none", ""]
    expect run_command("--from G --knows G,C,D,A7 --easy", input: "[G]Row, [C]row your [D7]boat\n")
      == printed(
        ["Key: G", "Capo: fret 5 (play in D)"]
          + all_known
          + ["D    G        A7", "Row, row your boat"]
      )
    input = "[G]Row, [C]row your [D]boat\n"
    expect run_command("--from G --to A --knows G,C,D --easy", input) == printed(
      ["Key: A (from G)", "Capo: fret 2 (play in G)"]
        + all_known
        + ["G    C        D", "Row, row your boat"]
    )
  })
}

test "a stand-in is spelled as the sheet's other chords are" with scenarios {
  with_tool(() => {
    options = "--from F --knows A#/D,Gb/Bb,F#b5 --easy --max-capo 0"
    input = "[A♯7/C𝄪]a [Bb7/D]b [F♯9/A♯]c [G♭7b5]d [C♯m]e"
    expect run_command(options, input) == printed([
      "Key: F",
      "Capo: none",
      "Unfamiliar shapes: C#m",
      "Easier shapes: A#/C## for A#7/C##, F#/A# for F#9/A#, Gb(b5) for Gb7b5",
      "",
      "A#/C## Bb/D F#/A# Gb(b5) C♯m",
      "a      b    c     d      e",
    ])
    expect run_command("{options} --by 0", input) == printed([
      "Key: F",
      "Capo: none",
      "Unfamiliar shapes: C#m",
      "Easier shapes: Bb/D for Bb7/D, Gb/Bb for Gb9/Bb, Gb(b5) for Gb7b5",
      "",
      "Bb/D Bb/D Gb/Bb Gb(b5) C#m",
      "a    b    c     d      e",
    ])

    // The bass is the seventh of Bdim7, but not of Bdim.
    expect run_command(
      "--from C --by 0 --knows Bdim/Ab -e --max-capo 0",
      input: "[Bdim7/G#]a",
    ).stdout.contains("Easier shapes: Bdim/G# for Bdim7/Ab\n\nBdim/G#\n")
  })
}

test "--easy changes neither the guess of the key nor the warnings" with scenarios {
  with_tool(() => {
    expect run_command("--knows G,C -e --max-capo 0", input: "[Gmaj7]a [Cmaj7]b [G7 C]") == warned(
      [
        "Key: C",
        "Capo: none",
        "Unfamiliar shapes: none",
        "Easier shapes: G for Gmaj7, C for Cmaj7",
        "",
        "G C",
        "a b [G7 C]",
      ],
      [warning(1, "[G7 C]")],
    )
    expect run_command("--knows G -e", input: "la") == warned(["la"], [no_chords_warning])
    expect run_command("--from G --knows G -e", input: "la") == warned(
      ["Key: G", "Capo: none", "Unfamiliar shapes: none", "Easier shapes: none", "", "la"],
      [no_chords_warning],
    )
  })
}

test "--easy is refused without --knows" with scenarios {
  with_tool(() => {
    expect run_command(each("--easy", "-e --max-capo 3"), input: "[G7]Row\n")
      == refused(2, "--easy needs --knows (see --help)")
  })
}
