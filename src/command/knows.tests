// The whole command, with --knows and --max-capo.
import server/scenarios { run_command }
import ../main { printed, refused, with_tool }

test "--knows chooses a capo, and the sheet shows the shapes to play" with scenarios {
  with_tool(() => {
    expect run_command("grace.txt --to Bb --knows 'A D' -k E,Em") == printed([
      "Key: Bb (from G)",
      "Capo: fret 1 (play in A)",
      "Unfamiliar shapes: A7",
      "",
      " A      A7         D         A",
      "Amazing grace, how sweet the sound",
    ])
    expect run_command("--knows G,C,D --max-capo 11", input: "[F]la [A♯]la [C]la [F]la")
      == printed([
        "Key: F",
        "Capo: fret 10 (play in G)",
        "Unfamiliar shapes: none",
        "",
        "G  C  D  G",
        "la la la la",
      ])
    expect run_command("--knows G,C,D --max-capo 0", input: "[F]la [Bb]la [C]la [F]la") == printed([
      "Key: F",
      "Capo: none",
      "Unfamiliar shapes: F, Bb",
      "",
      "F  Bb C  F",
      "la la la la",
    ])
  })
}

test "the capo goes no higher than fret 7, unless --max-capo says so" with scenarios {
  with_tool(() => {
    input = "[G]Row, [Em]row, [C]row your [D]boat\n"
    options = "--from G --knows G,C,D,Em,A"
    in_g = ["Unfamiliar shapes: none", "", "G    Em   C        D", "Row, row, row your boat"]
    in_d = ["Unfamiliar shapes: Bm", "", "D    Bm   G        A", "Row, row, row your boat"]
    expect run_command("{options} --to D", input)
      == printed(["Key: D (from G)", "Capo: fret 7 (play in G)"] + in_g)
    expect run_command("{options} --to Eb", input)
      == printed(["Key: Eb (from G)", "Capo: fret 1 (play in D)"] + in_d)
    expect run_command("{options} --to F#", input)
      == printed(["Key: F# (from G)", "Capo: fret 4 (play in D)"] + in_d)
    expect run_command("{options} --to F# --max-capo 11", input)
      == printed(["Key: F# (from G)", "Capo: fret 11 (play in G)"] + in_g)
    expect run_command("--help").stdout.contains("no higher than this fret (default: 7)")
  })
}

test "the shapes are spelled for the key that's played, and not the one that's heard"
    with scenarios {
  with_tool(() => {
    expect run_command("--knows E,F#m,B/D#", input: "[F]lah [Gm]lah [C/E]laah [Dm]lah [F]lah")
      == printed([
        "Key: F",
        "Capo: fret 1 (play in E)",
        "Unfamiliar shapes: C#m",
        "",
        "E   F#m B/D# C#m E",
        "lah lah laah lah lah",
      ])
  })
}

test "a shape is known by its notes, however its name is written" with scenarios {
  with_tool(() => {
    input = "[Em2]a [C(9)]b [G6(9)]c [B13b9]d [Em2]e"
    sheet = ["", "Em2 C(9) G6(9) B13b9 Em2", "a   b    c     d     e"]
    expect run_command("--knows Emadd9,Cadd9,G6/9,B7b9add13 --max-capo 0", input)
      == printed(["Key: Em", "Capo: none", "Unfamiliar shapes: none"] + sheet)
    expect run_command("--knows Esus2,C9,G13 --max-capo 0", input)
      == printed(["Key: Em", "Capo: none", "Unfamiliar shapes: Em2, C(9), G6(9), B13b9"] + sheet)
  })
}

test "a sharp ninth or a second seventh makes another shape" with scenarios {
  with_tool(() => {
    input = "[E7#9sus4]One [E7sus4#9]two [E7#9(no3)]three [E7(no3)#9]four [Cdim7(maj7)]five\n"
    expect run_command("--from E --knows 'E7sus4,E7(no3),Cdim(maj7)' --mark --max-capo 0", input)
      == printed([
        "Key: E",
        "Capo: none",
        "Unfamiliar shapes: E7#9sus4*, E7#9(no3)*, Cdim7(maj7)*",
        "",
        "E7#9sus4* E7sus4#9* E7#9(no3)* E7(no3)#9* Cdim7(maj7)*",
        "One       two       three      four       five",
      ])
    diminished = "[Cdim7(maj7)]One [C]two\n"
    expect run_command("--from C --knows C,Cdim7 --easy --max-capo 0", input: diminished)
      == printed([
        "Key: C",
        "Capo: none",
        "Unfamiliar shapes: none",
        "Easier shapes: Cdim7 for Cdim7(maj7)",
        "",
        "Cdim7 C",
        "One   two",
      ])
  })
}

test "C7(maj7) is Cmaj7, and C/4 keeps its third where C(4) doesn't" with scenarios {
  with_tool(() => {
    input = "[C7(maj7)]One [C/4]two [C(4)]three [C7(b9)13]four [Cmaj7*]five\n"
    expect run_command("--from C --knows Cmaj7,Cadd4,C13b9 --mark --max-capo 0", input) == printed([
      "Key: C",
      "Capo: none",
      "Unfamiliar shapes: C(4)*",
      "",
      "C7(maj7) C/4 C(4)* C7(b9)13 Cmaj7*",
      "One      two three four     five",
    ])
  })
}

test "a mistake in the capo's options is refused" with scenarios {
  with_tool(() => {
    expect run_command("grace.txt --knows G,em") == refused(2, "--knows: \"em\" isn't a chord")
    expect run_command("grace.txt --max-capo 5")
      == refused(2, "--max-capo needs --knows (see --help)")
    expect run_command("grace.txt -k G --max-capo 12")
      == refused(2, "--max-capo: has to be from 0 to 11 (see --help)")
  })
}
