// The whole command's warnings.
import server/scenarios { CommandResult, run_command }
import ../main { no_chords_warning, printed, refused, warned, warning, with_tool }
import ../models/brackets { Token }
import ../models/reading { Ending }

test "chords that stay in the old key get a warning" with scenarios {
  with_tool(() => {
    expect run_command("--from G --to A", input: "[G C D]\n[G]Row, [D/f#]row\n") == warned(
      ["Key: A (from G)", "", "[G C D]", "A", "Row, [D/f#]row"],
      [warning(1, "[G C D]"), warning(2, "[D/f#]")],
    )
    expect run_command("--by 2", input: "[Intro: G C]\n\n[(G)]Row, [G ]row, [C(dim)]row\n")
      == warned(
        ["[Intro: G C]", "", "[(G)]Row, [G ]row, [C(dim)]row"],
        [
          warning(1, "[Intro: G C]"),
          warning(3, "[(G)]"),
          warning(3, "[G ]"),
          warning(3, "[C(dim)]"),
          no_chords_warning,
        ],
      )
    input = "[G]Row\u{2028}[C]your\r\n\r[D]boat\u{2029}[G]home [G-C]\n"
    expect run_command("--from G --by 2", input) == warned(
      ["Key: A (from G)", "", "A", "Row", "D", "your", "", "E", "boat", "A", "home [G-C]"],
      [warning(5, "[G-C]")],
    )
  })
}

test "a song with no bracketed chords gets a warning" with scenarios {
  with_tool(() => {
    expect run_command("--from G --to A", input: "G       C\nAmazing grace\n")
      == warned(["Key: A (from G)", "", "G       C", "Amazing grace"], [no_chords_warning])
    expect run_command(each("--to A", "--by 0", "--knows G"), input: "")
      == CommandResult { stderr: no_chords_warning }
    expect run_command("--from G", input: "la") == printed(["la"])
    expect run_command("--from G --to Am", input: "la") == run_command("grace.txt --to Am")
  })
}

test "labels get no warning" with scenarios {
  with_tool(() => {
    input = "[Bridge]\n[G]Row, [N.C.]row [Co]your [D]boat\n[D.C. al Coda]\n"
    expect run_command("--from G --to A", input) == printed([
      "Key: A (from G)",
      "",
      "[Bridge]",
      "A                       E",
      "Row, [N.C.]row [Co]your boat",
      "[D.C. al Coda]",
    ])
  })
}

test "there's no warning without --to, --by or --knows, or with an error" with scenarios {
  with_tool(() => {
    input = "[G]la [G C]"
    expect run_command("--from G --width 20", input) == printed(["G", "la [G C]"])
    expect run_command("--knows em", input) == refused(2, "--knows: \"em\" isn't a chord")
    expect run_command("--to Am", input) == run_command("grace.txt --to Am")
  })
}

test "a warning has the whole bracket, and none of its control characters" with scenarios {
  with_tool(() => {
    expect run_command("--by 0", input: "[G\t\u{1b}\u{0}\u{7f}\u{9b}\u{202e}]").stderr
      == warning(1, "[G {"\u{fffd}".repeat(5)}]") + no_chords_warning
    long = "[G {"\"é\" ".repeat(2000)}]"
    expect run_command("--by 0", input: long).stderr == warning(1, long) + no_chords_warning
  })
}

test "there's a warning for just the brackets that leave a name behind, and for no chords" (
  drawn: List<List<List<Token>>>,
  ending: Ending,
) with scenarios {
  with_tool(() => {
    var text = "", expected = ""
    for at, groups in drawn {
      line = brackets.line_of(groups)
      text.add("{brackets.text_of(line)}\n")
      for bracket in brackets.to_warn_of(line) { expected.add(warning(at + 1, bracket)) }
    }

    if not drawn.any(groups => brackets.has_chord(brackets.line_of(groups))) {
      expected.add(no_chords_warning)
    }

    for options in ["--from G --to A", "--by 0", "--knows G", "--knows G --mark"] {
      run = run_command(options, input: reading.saved_with(text, [ending]))
      expect (run.exit_code, run.stderr) == (0, expected)
    }
  })
}
