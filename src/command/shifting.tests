// The whole command, with --to, --by and --from.
import server/scenarios { run_command }
import ../main { no_chords_warning, printed, refused, warned, with_tool }

test "--to and --by shift the song" with scenarios {
  with_tool(() => {
    expected = printed([
      "Key: Bb (from G)",
      "",
      " Bb     Bb7        Eb        Bb",
      "Amazing grace, how sweet the sound",
    ])
    for shift in ["--to Bb", "--to A#", "--by 3", "--by +3", "--by -9", "--by 15"] {
      expect run_command("grace.txt {shift}") == expected
    }
  })
}

test "--from overrides the guess" with scenarios {
  with_tool(() => {
    expect run_command("--to E", input: "[D]la [C]la [G]la [D]la")
      == printed(["Key: E (from D)", "", "E  D  A  E", "la la la la"])
    expect run_command("--from G --to E", input: "[D]la [C]la [G]la [D]la")
      == printed(["Key: E (from G)", "", "B  A  E  B", "la la la la"])
  })
}

test "chords are respelled only when they're shifted, and other words never are" with scenarios {
  with_tool(() => {
    input = "[Bridge] [F]la [A♯]la [F]la"
    expect run_command("", input) == printed(["         F  A♯ F", "[Bridge] la la la"])
    expect run_command("--by 0", input)
      == printed(["Key: F", "", "         F  Bb F", "[Bridge] la la la"])
    expect run_command("--to D", input: "[Coda] la") == warned(["[Coda] la"], [no_chords_warning])
  })
}

test "no chord is left behind in the old key" with scenarios {
  with_tool(() => {
    input = "[G]a [Em/maj7]b [Cadd♭9]c [D7/b9]d [G(no3rd)]e [DSus4]f [G/B♮]g"
    expect run_command("--to A", input) == printed([
      "Key: A (from G)",
      "",
      "A F#m/maj7 Dadd♭9 E7/b9 A(no3rd) ESus4 A/C#",
      "a b        c      d     e        f     g",
    ])
  })
}

test "a shift that makes no sense is refused" with scenarios {
  with_tool(() => {
    expect run_command("grace.txt --to Am") == refused(
      2,
      "the song is taken to be in G, and can't be shifted to a minor key: "
        + "try --to A, or give its real key with --from",
    )
    expect run_command("grace.txt --to H")
      == refused(2, "--to must be a key, such as G, Bb or F#m (see --help)")
    expect run_command("grace.txt --to A --by 2")
      == refused(2, "give --to or --by, and not both (see --help)")
  })
}
