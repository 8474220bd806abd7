part of arrange

proof fn chords_move_with_lines(moved: [Line], lines: [Line], semitones: Int) {
  require moved.size == lines.size
  require every at, line in lines { line_has_moved(moved[at], line, semitones) }
  claim transpose.have_moved(chords_in(moved), chords_in(lines), semitones)

  last = lines.size - 1
  if last >= 0 {
    chords_move_with_lines(moved[..last], lines[..last], semitones)
  }
}

// The search looks at the song as it's heard, and the heading at the song as it's played. This
// restates both in terms of the song as it's written.
proof fn advice_fits_written_song(
  written: Song,
  heard: Song,
  played: Song,
  player: Player,
  shift: Int,
  fret: Int,
) {
  require song_has_moved(heard, written, shift), song_has_moved(played, heard, -fret)
  require capo.is_best(fret, chords_in(heard.lines), player, 0)
  claim capo.is_best(fret, chords_in(written.lines), player, shift)
  claim capo.to_learn(chords_in(played.lines), player.known, 0).size
    == capo.to_learn(chords_in(written.lines), player.known, fret - shift).size

  sounds = chords_in(heard.lines)
  chords_move_with_lines(heard.lines, written.lines, shift)
  capo.moving_keeps_count(chords_in(played.lines), sounds, -fret, player.known, 0)

  // Every fret's count is the same for the written song, so the same fret is best.
  prove every other in 0..12 {
    capo.to_learn(sounds, player.known, other).size
      == capo.to_learn(chords_in(written.lines), player.known, other - shift).size
  } by {
    // Shifting the song up leaves as much to learn as moving the capo down by the same amount.
    capo.moving_keeps_count(sounds, chords_in(written.lines), shift, player.known, other)
  }
}

proof fn moves_add_up(written: Song, heard: Song, played: Song, shift: Int, fret: Int) {
  require song_has_moved(heard, written, shift), song_has_moved(played, heard, -fret)
  claim song_has_moved(played, written, shift - fret)
}
