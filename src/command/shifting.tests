// The whole command, with --to, --by and --from.
import server/scenarios { run_command, write_file }
import ../main { no_chords_warning, printed, refused, warned, with_tool }

test "--to and --by shift the song" with scenarios {
  with_tool(() => {
    expected = printed([
      "Key: Bb (from G)",
      "",
      " Bb     Bb7        Eb        Bb",
      "Amazing grace, how sweet the sound",
    ])
    for shift in ["--to Bb", "--to A#", "--by 3", "--by +3", "--by -9", "--by 15"] {
      expect run_command("grace.txt {shift}") == expected
    }
  })
}

test "--from overrides the guess" with scenarios {
  with_tool(() => {
    expect run_command("--to E", input: "[D]la [C]la [G]la [D]la")
      == printed(["Key: E (from D)", "", "E  D  A  E", "la la la la"])
    expect run_command("--from G --to E", input: "[D]la [C]la [G]la [D]la")
      == printed(["Key: E (from G)", "", "B  A  E  B", "la la la la"])
  })
}

test "chords are respelled only when they're shifted, and other words never are" with scenarios {
  with_tool(() => {
    input = "[Bridge] [F]la [A♯]la [F]la"
    expect run_command("", input) == printed(["         F  A♯ F", "[Bridge] la la la"])
    expect run_command("--by 0", input)
      == printed(["Key: F", "", "         F  Bb F", "[Bridge] la la la"])
    expect run_command("--to D", input: "[Coda] la") == warned(["[Coda] la"], [no_chords_warning])
  })
}

test "no chord is left behind in the old key" with scenarios {
  with_tool(() => {
    input = "[G]a [Em/maj7]b [Cadd♭9]c [D7/b9]d [G(no3rd)]e [DSus4]f [G/B♮]g"
    expect run_command("--to A", input) == printed([
      "Key: A (from G)",
      "",
      "A F#m/maj7 Dadd♭9 E7/b9 A(no3rd) ESus4 A/C#",
      "a b        c      d     e        f     g",
    ])
  })
}

test "a minor song is shifted down, and its bass is spelled as the chord's third" with scenarios {
  with_tool(() => {
    write_file("song.txt", "[Chorus]\n[Am]Down in the [E7/G#]valley, [F]so [Am]low\n")
    expect run_command("song.txt --by -3") == printed([
      "Key: F#m (from Am)",
      "",
      "[Chorus]",
      "F#m         C#7/E#  D  F#m",
      "Down in the valley, so low",
    ])
  })
}

test "chords outside the key are spelled to stay near it" with scenarios {
  with_tool(() => {
    input = "[G]One [F#b5]two [F#dim7/D#]three [D#]four [G#m]five\n"
    expect run_command("--from G --to C", input) == printed([
      "Key: C (from G)",
      "",
      "C   B(b5) Bdim7/Ab Ab   C#m",
      "One two   three    four five",
    ])
  })
}

test "a shift that makes no sense is refused" with scenarios {
  with_tool(() => {
    expect run_command("grace.txt --to Am") == refused(
      2,
      "the song is taken to be in G, and can't be shifted to a minor key: "
        + "try --to A, or give its real key with --from",
    )
    expect run_command("--to D", input: "[Am]Down in the [E7]valley, [Am]low [G C]\n") == refused(
      2,
      "the song is taken to be in Am, and can't be shifted to a major key: "
        + "try --to Dm, or give its real key with --from",
    )
    expect run_command("grace.txt --to H")
      == refused(2, "--to must be a key, such as G, Bb or F#m (see --help)")
    expect run_command("grace.txt --to A --by 2")
      == refused(2, "give --to or --by, and not both (see --help)")
  })
}
