// These tests run the real main on a simulated machine, to see how it reads a song. Those in
// command/ try its options, and share the helpers that are here.
import server/scenarios { CommandResult, run_command }
import ./models/reading { Ending, Piece }

const grace = "A[G]mazing [G7]grace, how [C]sweet the [G]sound\n"

pub fn with_tool(scene: fn()) {
  scenarios.run(main, autostart: false, files: [("grace.txt", grace)], scene)
}

pub fn printed(lines: [Str]) -> CommandResult { CommandResult { stdout: lines.join("\n") + "\n" } }

pub fn warning(line_number: Int, bracket: Str) -> Text {
  "songsheet: line {line_number}: {bracket} isn't a chord, so it stays as written\n"
}

pub const no_chords_warning = "songsheet: no chords in brackets were found\n"

pub fn warned(lines: [Str], warnings: [Text]) -> CommandResult {
  CommandResult { ..printed(lines), stderr: warnings.join("") }
}

pub fn refused(exit_code: Int, message: Str) -> CommandResult {
  CommandResult { exit_code, stderr: "songsheet: {message}\n" }
}

test "the song comes from a file or standard input" with scenarios {
  with_tool(() => {
    expected = printed([" G      G7         C         G", "Amazing grace, how sweet the sound"])
    expect run_command("grace.txt") == expected
    expect run_command("", input: grace) == expected
    expect run_command("-", input: grace) == expected
    expect run_command("", input: "") == CommandResult {}
  })
}

test "a song that can't be read is reported" with scenarios {
  with_tool(() => {
    expect run_command(each("lost.txt", "lost.txt --by 2"))
      == refused(1, "\"lost.txt\": no such file or folder")
    expect run_command("", input: [0xff]) == refused(1, "the song isn't UTF-8 text")
  })
}

test "a song may have wide letters, accents and tabs" with scenarios {
  with_tool(() => {
    expect run_command("", input: "[Am7]さ[E]くら\n\tcafe\u{301} [G]noir\n[Am7]A[D]men\n")
      == printed([
        "Am7 E",
        "さ  くら",
        "             G",
        "        cafe\u{301} noir",
        "Am7 D",
        "A---men",
      ])
  })
}

test "a lone CR, U+2028 or U+2029 ends a line" with scenarios {
  with_tool(() => {
    for end in ["\r", "\u{2028}", "\u{2029}"] {
      expect run_command("", input: "[G]Row your boat{end}[D]down the [G]stream{end}[G C D]{end}")
        == printed(["G", "Row your boat", "D        G", "down the stream", "[G C D]"])
    }
  })
}

test "a song gives the same result, whichever line endings it's saved with" (
  lines: List<List<Piece>>,
  is_last_line_ended: Bool,
  mixed: List<Ending>,
) with scenarios {
  with_tool(() => {
    ended = reading.song_text(lines)
    text: Text = if is_last_line_ended { ended } else { ended.trim_suffix("\n") }
    expected = run_command("--by 2", input: text)
    for ending in Ending.all {
      expect run_command("--by 2", input: reading.saved_with(text, [ending])) == expected
    }

    expect run_command("--by 2", input: reading.saved_with(text, mixed + [:cr])) == expected
  })
}
