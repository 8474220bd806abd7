// These tests run the real main on a simulated machine.
import server/scenarios { CommandResult, run_command }

const grace = "A[G]mazing [G7]grace, how [C]sweet the [G]sound\n"

fn with_tool(scene: fn()) {
  scenarios.run(main, autostart: false, files: [("grace.txt", grace)], scene)
}

fn printed(lines: [Str]) -> CommandResult { CommandResult { stdout: lines.join("\n") + "\n" } }

fn refused(exit_code: Int, message: Str) -> CommandResult {
  CommandResult { exit_code, stderr: "songsheet: {message}\n" }
}

test "the song comes from a file or standard input" with scenarios {
  with_tool(() => {
    expected = printed([" G      G7         C         G", "Amazing grace, how sweet the sound"])
    expect run_command("grace.txt") == expected
    expect run_command("", input: grace) == expected
    expect run_command("-", input: grace) == expected
    expect run_command("", input: "") == CommandResult {}
  })
}

test "a song that can't be read is reported" with scenarios {
  with_tool(() => {
    expect run_command("lost.txt") == refused(1, "\"lost.txt\": no such file or folder")
    expect run_command("", input: [0xff]) == refused(1, "the song isn't UTF-8 text")
  })
}

test "--width wraps the sheet" with scenarios {
  with_tool(() => {
    expect run_command("grace.txt --width 20")
      == printed([" G      G7", "Amazing grace, how", "C         G", "sweet the sound"])
    expect run_command("grace.txt -w 0") == refused(2, "--width: has to be at least 1 (see --help)")
  })
}
