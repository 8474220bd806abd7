// The rule that the stars are on just the chords that the player doesn't know.
part of star

spec fn stars_just_unknown(song: Song, player: Player) -> Bool {
  every line in song.lines {
    every change in line.changes {
      change.is_starred == not player.known.has(shape_of(change.chord))
    }
  }
}

// The player is never caught out by a chord that has no star, or put off one that they know.
pub proof fn stars_are_on_unknown_chords(song: Song, request: Request) {
  claim if request.player is some(player)
      and arrange.arrange(song, request) returns some(arranged) {
    stars_just_unknown(starred_song(arranged), player)
  } by {
    if request.player is some(player)
        and arrange.arrange(song, request) returns some(arranged)
        and arranged.advice is some(advice)
        and starred_song(arranged) returns starred {
      listed_stars_are_unknown(starred, arranged.song, advice.unfamiliar, player)
    }
  }
}

proof fn every_chord_is_counted(lines: [Line]) {
  claim every line in lines {
    every change in line.changes { chords_in(lines).has(change.chord) }
  }

  if not lines.is_empty() { every_chord_is_counted(lines[..lines.size - 1]) }
}

proof fn listed_stars_are_unknown(starred: Song, song: Song, listed: [Chord], player: Player) {
  require has_stars(starred, song, listed)
  require capo.lists_unknown(listed, chords_in(song.lines), player.known)
  claim stars_just_unknown(starred, player)

  every_chord_is_counted(song.lines)
  prove every chord in chords_in(song.lines) {
    listed.map(shape_of).has(shape_of(chord)) == not player.known.has(shape_of(chord))
  }
}
