// The whole command, with --width.
import server/scenarios { run_command }
import ../main { printed, refused, with_tool }

test "--width wraps the sheet" with scenarios {
  with_tool(() => {
    expect run_command("grace.txt --width 20")
      == printed([" G      G7", "Amazing grace, how", "C         G", "sweet the sound"])
    expect run_command("grace.txt -w 0") == refused(2, "--width: has to be at least 1 (see --help)")
  })
}

test "a chord that's typed before a space wraps with the next word" with scenarios {
  with_tool(() => {
    expect run_command("--width 26", input: "[C] Row your boat, gently [G7] down the stream\n")
      == printed(["C", " Row your boat, gently", "G7", " down the stream"])
    input = "Row your [C] [G] gently on\nRow your boat[G] gently\n"
      + "Row your boat [G] [C]gently\n[G] unquestionablest\n"
    expect run_command("--width 16", input) == printed(
      ["         C", "Row your", "G", " gently on"]
        + ["             G", "Row your boat", "gently"]
        + ["              G", "Row your boat", "C", "gently"]
        + ["G", "", "unquestionablest"]
    )
  })
}

test "a run of chords is broken to keep its word whole" with scenarios {
  with_tool(() => {
    expect run_command("--width 24", input: "[G][Em][Cmaj7][Dsus4][D]A[G]mazing grace\n")
      == printed(["G Em Cmaj7 Dsus4", "D G", "A-mazing grace"])
  })
}

test "a word that's wider than the page is cut, and its run of chords is broken" with scenarios {
  with_tool(() => {
    expect run_command("--width 8", input: "[Am][C]halle[G]lujah\nhallelujah\n")
      == printed(["Am", "C", "halle", "G", "lujah", "halleluj", "ah"])
  })
}
