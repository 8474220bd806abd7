part of arrange

proof fn chords_move_with_lines(moved: [Line], lines: [Line], semitones: Int) {
  require moved.size == lines.size
  require every at, line in lines { shift.line_has_moved(moved[at], line, semitones) }
  claim transpose.have_moved(chords_in(moved), chords_in(lines), semitones)

  last = lines.size - 1
  if last >= 0 {
    chords_move_with_lines(moved[..last], lines[..last], semitones)
  }
}

// The search looks at the song as it's heard, and the heading at the song as it's played. This
// restates both in terms of the song as it's written.
proof fn advice_fits_written_song(
  written: Song,
  heard: Song,
  played: Song,
  context: Context,
  player: Player,
  shift: Int,
  fret: Fret,
) {
  require song_has_moved(heard, written, shift), song_has_moved(played, heard, -fret)
  require capo.is_best(fret, chords_in(heard.lines), context, player, 0)
  claim capo.is_best(fret, chords_in(written.lines), context, player, shift)
  claim capo.burden(chords_in(played.lines), player, context.behind_capo(fret), 0)
    == capo.burden(chords_in(written.lines), player, context.behind_capo(fret), fret - shift)

  sounds = chords_in(heard.lines)
  chords_move_with_lines(heard.lines, written.lines, shift)
  capo.moving_keeps_count(
    chords_in(played.lines),
    sounds,
    -fret,
    player,
    context.behind_capo(fret),
    0,
  )

  // Every fret's count is the same for the written song, so the same fret is best.
  prove every other in 0..12 {
    capo.burden(sounds, player, context.behind_capo(other), other)
      == capo.burden(chords_in(written.lines), player, context.behind_capo(other), other - shift)
  } by {
    // Shifting the song up leaves as much to learn as moving the capo down by the same amount.
    capo.moving_keeps_count(
      sounds,
      chords_in(written.lines),
      shift,
      player,
      context.behind_capo(other),
      other,
    )
  }
}

proof fn moves_add_up(written: Song, heard: Song, played: Song, shift: Int, fret: Int) {
  require song_has_moved(heard, written, shift), song_has_moved(played, heard, -fret)
  claim song_has_moved(played, written, shift - fret)
}

proof fn easing_follows_move(
  written: Song,
  played: Song,
  eased: Song,
  semitones: Int,
  player: Player,
  context: Context,
) {
  require song_has_moved(played, written, semitones)
  require easy.is_eased(eased, played, player, context)
  claim song_is_moved_or_eased(eased, written, semitones, player, context)
  claim if context.is_respelled and song_is_spelled_for(played, context.key) {
    song_is_spelled_for(eased, context.key)
  }
}

proof fn chords_ease_with_lines(eased: [Line], lines: [Line], player: Player, context: Context) {
  require eased.size == lines.size
  require every at, line in lines { easy.line_is_eased(eased[at], line, player, context) }

  claim capo.are_eased(chords_in(eased), chords_in(lines), player.known, context)

  last = lines.size - 1
  if last >= 0 {
    chords_ease_with_lines(eased[..last], lines[..last], player, context)
  }
}

// The capo's search counts the song before its stand-ins are in, and the heading counts it after.
proof fn easing_fits_counts(played: Song, eased: Song, player: Player, context: Context) {
  require player.wants_stand_ins, easy.is_eased(eased, played, player, context)
  claim capo.burden(chords_in(played.lines), player, context, 0)
    == (
      capo.to_learn(chords_in(eased.lines), player.known, 0).size,
      capo.to_learn(chords_in(played.lines), player.known, 0)
        .filter(chord => stand_in.is_replaced(shape_of(chord), player.known, context)).size,
    )

  chords_ease_with_lines(eased.lines, played.lines, player, context)
  capo.replacing_counts_swaps(chords_in(played.lines), player, context)
  capo.easing_leaves_count(chords_in(eased.lines), chords_in(played.lines), player, context)
}
