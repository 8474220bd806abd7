// The command line. This is the only module that reads or writes anything.
import cli
import io
import system
import ./layout { PageWidth }
import ./sheet
import ./song

// Prints a song with its [bracketed] chords above the words.
data Options {
  file: cli.FileOrDash?,  // the song (default: standard input)
  width: PageWidth = 80,  // wrap lines at this many columns
}

Options is cli.Cli { file as "FILE", width as "-w --width COLUMNS" }

fn report_error(exit_code: u8, message: Str) -> u8 {
  io.report(exit_code, "songsheet: {system.unquoted_line(message)}")
}

fn main() -> u8 {
  options = cli.read<Options>("songsheet") catch e { return cli.report(e) }
  input = io.reader_or_stdin(options.file?.path()).read_all() catch e {
    return report_error(1, "{e}")
  }

  text = input.utf8() else return report_error(1, "the song isn't UTF-8 text")
  io.write_stdout(sheet.draw(song.parse(text), options.width)) catch e {
    return report_error(1, "the sheet is incomplete: {e}")
  }

  0
}
