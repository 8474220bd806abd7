// Puts stand-ins in place of a song's chords. The song is already in the key that's played, and
// `is_respelled` says whether its chords were spelled for that key, or are as they were written.
import ./capo { Player }
import ./chord { Chord, shape_of }
import ./key { Key }
import ./song { Change, Line, Song }
import ./stand_in
import ./transpose

pub data Swap { chord: Chord, stand_in: Chord }

pub Swap is Shown {
  fn text(self) -> Text { "{@stand_in} for {@chord}" }
}

// The root and bass are the chord's own, and the rest of the name is the player's.
fn stand_in_for(chord: Chord, player: Player, key: Key, is_respelled: Bool) -> Chord? {
  listed = player.listed[try stand_in.find(shape_of(chord), player.known, key)]
  bass = listed.bass.map(low => {
    if chord.bass is some(own) and own.pitch() == low.pitch() { own } else { chord.root }
  })

  written = Chord { ..listed, root: chord.root, bass }
  if is_respelled { transpose.shift(written, 0, key) } else { written }
}

fn ease_change(change: Change, player: Player, key: Key, is_respelled: Bool) -> Change {
  change.with_chord(stand_in_for(change.chord, player, key, is_respelled) else return change)
}

fn ease_line(line: Line, player: Player, key: Key, is_respelled: Bool) -> Line {
  line.with_changes(line.changes.map(change => ease_change(change, player, key, is_respelled)))
}

pub fn ease(song: Song, player: Player, key: Key, is_respelled: Bool) -> Song {
  Song { lines: song.lines.map(line => ease_line(line, player, key, is_respelled)) }
}

// Returns those of the chords that have a stand-in, each with it.
pub fn swaps(chords: [Chord], player: Player, key: Key, is_respelled: Bool) -> List<Swap> {
  chords.filter_map(chord => {
    Swap { chord, stand_in: try stand_in_for(chord, player, key, is_respelled) }
  })
}
