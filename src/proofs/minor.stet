// The rule that a chord that's named as minor stays minor, whatever is asked of `arrange`.
part of arrange

spec fn stays_minor(shown: Chord, chord: Chord) -> Bool {
  if chord.says_minor and shown.tones[4] {
    chord.bass is some(bass) and bass.pitch() == (chord.root.pitch() + 4).floor_mod(12)
  }
}

spec fn song_stays_minor(shown: Song, song: Song) -> Bool {
  shown.lines.size == song.lines.size and every at, line in song.lines {
    shown.lines[at].changes.size == line.changes.size and every index, change in line.changes {
      stays_minor(shown.lines[at].changes[index].chord, change.chord)
    }
  }
}

// A chord that's named as minor is never played with a major third, unless that's its bass.
pub proof fn minor_chords_stay_minor(song: Song, request: Request) {
  claim if arrange(song, request) returns some(arranged) {
    song_stays_minor(arranged.song, song)
  } by {
    if arrange(song, request) returns some(arranged) {
      semitones = distance(arranged.old_key, arranged.key) - (arranged.advice?.fret else 0)
      if request.player is some(player)
          and player.wants_stand_ins
          and arranged.advice is some(advice) {
        easing_keeps_minor(arranged.song, song, arranged.old_key, semitones, player, advice.context)
      } else {
        // This keeps the search short.
        moving_keeps_minor(arranged.song, song, semitones)
      }
    }
  }
}

proof fn moving_keeps_minor(moved: Song, song: Song, semitones: Int) {
  require song_has_moved(moved, song, semitones)
  claim song_stays_minor(moved, song)
}

// A chord and its key move together, so a shape is named as minor in every key or in none.
proof fn easing_keeps_minor(
  shown: Song,
  song: Song,
  old_key: Key,
  semitones: Int,
  player: Player,
  context: Context,
) {
  require song_is_moved_or_eased(shown, song, semitones, player, context)
  require (distance(old_key, context.key) - semitones).floor_mod(12) == 0
  require every line in song.lines {
    every change in line.changes {
      if change.chord.says_minor {
        context.minor_shapes.has(from_key_note(shape_of(change.chord), old_key))
      }
    }
  }

  claim song_stays_minor(shown, song)

  prove every shape: Shape {
    from_key_note(lowered(shape, -semitones), context.key) == from_key_note(shape, old_key)
  }

  prove every shape: Shape {
    moved = lowered(shape, -semitones)
    (moved.bass == (moved.root + 4).floor_mod(12)) == (shape.bass == (shape.root + 4).floor_mod(12))
  }
}
