// Stars the chords whose shapes the player has to learn, for --mark. It runs once the song is
// arranged, so it goes by the chords as they're shown.
import ./chord { Chord, Shape, shape_of }
import ./song { Line, Song }

fn star_line(line: Line, shapes: Set<Shape>) -> Line {
  line.with_changes(
    line.changes.map(change => change.with_star(shapes.has(shape_of(change.chord))))
  )
}

// Stars each chord that has the shape of a listed one, however it's spelled.
pub fn star_listed(song: Song, listed: [Chord]) -> Song {
  shapes = Set.of(listed.map(shape_of))
  Song { lines: song.lines.map(line => star_line(line, shapes)) }
}
