// The whole command, with --mark.
import server/scenarios { run_command }
import ../main { no_chords_warning, printed, refused, warned, warning, with_tool }

test "--mark stars each unfamiliar chord, and its name in the heading" with scenarios {
  with_tool(() => {
    input = "[G]Amazing [Em]grace, how [C]sweet the [Em]sound\n"
    expect run_command("--from G --knows G,C,D --mark --max-capo 0", input) == printed([
      "Key: G",
      "Capo: none",
      "Unfamiliar shapes: Em*",
      "",
      "G       Em*        C         Em*",
      "Amazing grace, how sweet the sound",
    ])
    expect run_command("--help").stdout.contains("-m, --mark")
  })
}

test "stars go by the chords that are shown behind the capo" with scenarios {
  with_tool(() => {
    input = "[D]Row, row, [Bm]row your [G]little [A]boat\n"
    expect run_command("--from D --to Bb --knows G,C,D -m", input) == printed([
      "Key: Bb (from D)",
      "Capo: fret 3 (play in G)",
      "Unfamiliar shapes: Em*",
      "",
      "G         Em*      C      D",
      "Row, row, row your little boat",
    ])
    expect run_command("--from A --knows G,C,D --mark", input: "[A]Row, [D]row your [E]boat\n")
      == printed([
        "Key: A",
        "Capo: fret 2 (play in G)",
        "Unfamiliar shapes: none",
        "",
        "G    C        D",
        "Row, row your boat",
      ])
  })
}

test "a stand-in has no star, and a chord that's left without one does" with scenarios {
  with_tool(() => {
    options = "--easy --mark --max-capo 0"
    input = "[G]Amazing [G7/B]grace, how [Bm]sweet the [Dsus4]sound\n"
    expect run_command("--from G --knows G,C,D {options}", input) == printed([
      "Key: G",
      "Capo: none",
      "Unfamiliar shapes: Bm*",
      "Easier shapes: G for G7/B, D for Dsus4",
      "",
      "G       G          Bm*       D",
      "Amazing grace, how sweet the sound",
    ])
    thirdless = "[Asus2/C#]Morning has [Esus2/G#]broken, like the [C]first\n"
    expect run_command("--from C --knows C,Am,E,Esus2 {options}", input: thirdless) == printed([
      "Key: C",
      "Capo: none",
      "Unfamiliar shapes: Asus2/C#*",
      "Easier shapes: Esus2 for Esus2/G#",
      "",
      "Asus2/C#*   Esus2            C",
      "Morning has broken, like the first",
    ])
  })
}

test "every spelling of an unfamiliar shape has a star, and a label has none" with scenarios {
  with_tool(() => {
    input = "[Chorus]\n[A#m7]Morning and [Bbmin7]evening, the [F♯]shining [G]light\n"
    expect run_command("--from G --knows G --mark --max-capo 0", input) == printed([
      "Key: G",
      "Capo: none",
      "Unfamiliar shapes: A#m7*, F#*",
      "",
      "[Chorus]",
      "A#m7*       Bbmin7*      F♯*     G",
      "Morning and evening, the shining light",
    ])
    expect run_command("--knows G --mark", input: "la [Bm F]")
      == warned(["la [Bm F]"], [warning(1, "[Bm F]"), no_chords_warning])
  })
}

test "a name keeps a footnote star of its own under --mark" with scenarios {
  with_tool(() => {
    expect run_command(
      "--from G --knows G --mark --max-capo 0",
      input: "[G*]One [Bm*]two [Bm]three",
    )
      == printed([
        "Key: G",
        "Capo: none",
        "Unfamiliar shapes: Bm**",
        "",
        "G*  Bm** Bm*",
        "One two  three",
      ])
  })
}

test "--mark is refused without --knows" with scenarios {
  with_tool(() => {
    expect run_command(each("--mark", "-m --to A", "-m --max-capo 3"), input: "[G]Row\n")
      == refused(2, "--mark needs --knows (see --help)")
  })
}
