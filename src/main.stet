// The command line. This is the only module that reads or writes anything.
import cli
import io
import system
import ./arrange { Request }
import ./capo { Fret, Player }
import ./chord
import ./heading
import ./key { Key }
import ./layout { PageWidth }
import ./sheet
import ./shift { Shift, WrongMode }
import ./song { Song }
import ./star
import ./warnings

// Prints a song with its [bracketed] chords above the words.
data Options {
  file: cli.FileOrDash?,  // the song (default: standard input)
  to_key: Key?,           // shift the song to this key, such as D, Bb or F#m
  semitones: Int?,        // shift it up by this many semitones, or down if negative
  from_key: Key?,         // the key that it's written in (default: guessed from its chords)
  // choose a capo position for a player who knows these shapes, such as G,C,D,Em
  knows: List<Text>,
  // swap unknown chords for simpler ones from --knows, such as G for G7/B
  easy: Bool,
  // print * after each chord whose shape isn't in --knows, such as Bm*
  mark: Bool,
  max_capo: Fret?,        // put the capo no higher than this fret (default: 7)
  width: PageWidth = 80,  // wrap lines at this many columns
}
  where to_key is none or semitones is none, "give --to or --by, and not both",
    not easy or not knows.is_empty(), "--easy needs --knows",
    not mark or not knows.is_empty(), "--mark needs --knows",
    max_capo is none or not knows.is_empty(), "--max-capo needs --knows"

Options is cli.Cli {
  file as "FILE",
  to_key as "-t --to KEY",
  semitones as "-b --by SEMITONES",
  from_key as "-f --from KEY",
  knows as "-k --knows CHORDS",
  easy as "-e --easy",
  mark as "-m --mark",
  max_capo as "--max-capo FRET",
  width as "-w --width COLUMNS"
}

fn Options.shift(self) -> Shift? {
  if @to_key is some(asked) { return :to_key(asked) }
  :by_semitones(try @semitones)
}

fn Options.player(self) -> Player? {
  claim if succeeds and result is some(player) { player.max_fret == (@max_capo else 7) }
  claim if succeeds and result is some(player) { player.wants_stand_ins == @easy }

  if @knows.is_empty() { return none }
  listed = @knows.flat_map(names => chord.parse_list(names))
  Player(listed, @max_capo else capo.default_max_fret, wants_stand_ins: @easy)
}

// It takes the written song, so that a long one is freed before the sheet is drawn.
fn song_to_draw(take written: Song, request: Request, has_stars: Bool) -> Song {
  arrangement = arrange.arrange(written, request) else return written
  heading_lines = heading.lines_for(arrangement, has_stars)
  shown = if has_stars { star.starred_song(arrangement) } else { arrangement.song }
  shown.with_heading(heading_lines)
}

fn wrong_mode_message(wrong: WrongMode) -> Text {
  same_tonic = Key.on(wrong.asked.tonic(), wrong.old_key.mode)
  "the song is taken to be in {wrong.old_key}, and can't be shifted to a {wrong.asked.mode.name} "
    + "key: try --to {same_tonic}, or give its real key with --from"
}

fn report_error(exit_code: u8, message: Str) -> u8 {
  io.report(exit_code, "songsheet: {system.unquoted_line(message)}")
}

fn warn(song_text: Str, has_chords: Bool) uses Log {
  for found in warnings.find_all(song_text, has_chords) {
    Log.line("songsheet: {system.unquoted_line(found.message())}")
  }
}

fn main() -> u8 {
  // Warnings come only once the whole sheet is written, and never with an error.
  claim before warn(_, _) { io.write_stdout returned _ }
  claim if result != 0 { warn never called }

  options = cli.read<Options>("songsheet") catch e { return cli.report(e) }
  player = options.player() catch e {
    return report_error(2, "--knows: \"{e.name}\" isn't a chord")
  }

  request = Request { from: options.from_key, shift: options.shift(), player }
  input = io.reader_or_stdin(options.file?.path()).read_all() catch e {
    return report_error(1, "{e}")
  }

  text = input.utf8() else return report_error(1, "the song isn't UTF-8 text")
  written = song.parse(text)
  has_chords = written.has_chords()
  shown = song_to_draw(written, request, has_stars: options.mark) catch wrong {
    return report_error(2, wrong_mode_message(wrong))
  }

  drawn = sheet.draw(shown, options.width)
  io.write_stdout(drawn) catch e { return report_error(1, "the sheet is incomplete: {e}") }
  if request.may_move_chords() { warn(text, has_chords) }
  0
}
