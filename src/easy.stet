// Puts stand-ins in place of a song's chords. The song and its context are already in the key
// that's played.
import ./capo { Player }
import ./chord { Chord, shape_of }
import ./context { Context }
import ./song { Change, Line, Song }
import ./stand_in
import ./transpose

pub data Swap { chord: Chord, stand_in: Chord }

pub Swap is Shown {
  fn text(self) -> Text {
    claim result == @stand_in.spelling() + " for ".bytes + @chord.spelling()

    "{@stand_in} for {@chord}"
  }
}

// Whether `shown` is the stand-in that the rules pick for the chord, and is named as they say.
pub spec fn stands_in(shown: Chord, chord: Chord, player: Player, context: Context) -> Bool {
  player.known.has(shape_of(shown))
    and stand_in.is_safe_for(shape_of(shown), shape_of(chord))
    and stand_in.keeps_minor(shape_of(shown), shape_of(chord), context)
    and (any at, listed in player.listed {
      stand_in.is_chosen(at, shape_of(chord), player.known, context)
        and shape_of(shown) == shape_of(listed)
        and shown.quality == listed.quality
    })
    and if context.is_respelled {
      transpose.is_spelled_for(shown, context.key)
    } else {
      shown.root == chord.root
        and (shown.bass is none or shown.bass == chord.bass or shown.bass == chord.root)
    }
}

pub spec fn change_is_eased(
  eased: Change,
  change: Change,
  player: Player,
  context: Context,
) -> Bool {
  if not stand_in.is_replaced(shape_of(change.chord), player.known, context) {
    return identical(eased, change)
  }

  eased.at == change.at
    and eased.is_starred == change.is_starred
    and eased.name == eased.chord.spelling()
    and stands_in(eased.chord, change.chord, player, context)
}

pub spec fn line_is_eased(eased: Line, line: Line, player: Player, context: Context) -> Bool {
  eased.lyric == line.lyric
    and eased.changes.size == line.changes.size
    and every at, change in line.changes {
      change_is_eased(eased.changes[at], change, player, context)
    }
}

// Whether each chord that has a stand-in has given its place to it, and nothing else has changed.
pub spec fn is_eased(eased: Song, song: Song, player: Player, context: Context) -> Bool {
  eased.lines.size == song.lines.size
    and every at, line in song.lines { line_is_eased(eased.lines[at], line, player, context) }
}

// The root and bass are the chord's own, and the rest of the name is the player's.
fn stand_in_for(chord: Chord, player: Player, context: Context) -> Chord? {
  claim (result is not none) == stand_in.is_replaced(shape_of(chord), player.known, context)
  claim if result is some(shown) {
    shown.is_readable() and stands_in(shown, chord, player, context)
  }

  listed = player.listed[try stand_in.find(shape_of(chord), player.known, context)]
  bass = listed.bass.map(low => {
    if chord.bass is some(own) and own.pitch() == low.pitch() { own } else { chord.root }
  })

  written = Chord { ..listed, root: chord.root, bass }
  if context.is_respelled { transpose.shift(written, 0, context.key) } else { written }
}

fn ease_change(change: Change, player: Player, context: Context) -> Change {
  claim change_is_eased(result, change, player, context)

  change.with_chord(stand_in_for(change.chord, player, context) else return change)
}

fn ease_line(line: Line, player: Player, context: Context) -> Line {
  claim line_is_eased(result, line, player, context)

  line.with_changes(line.changes.map(change => ease_change(change, player, context)))
}

pub fn ease(song: Song, player: Player, context: Context) -> Song {
  claim is_eased(result, song, player, context)

  Song { lines: song.lines.map(line => ease_line(line, player, context)) }
}

// Returns those of the chords that have a stand-in, each with it.
pub fn swaps(chords: [Chord], player: Player, context: Context) -> List<Swap> {
  claim result.map(swap => swap.chord)
    == chords.filter(chord => stand_in.is_replaced(shape_of(chord), player.known, context))
  claim every swap in result { stands_in(swap.stand_in, swap.chord, player, context) }

  chords.filter_map(chord => {
    Swap { chord, stand_in: try stand_in_for(chord, player, context) }
  })
}
