// Stars the chords whose shapes the player has to learn, for --mark. It runs once the song is
// arranged, so it goes by the chords as they're shown.
import ./arrange { Arrangement, Request }
import ./capo { Player }
import ./chord { Chord, Shape, shape_of }
import ./song { Line, Song, chords_in }

part proofs/star

spec fn line_has_stars(starred: Line, line: Line, shapes: [Shape]) -> Bool {
  starred.lyric == line.lyric
    and starred.changes.size == line.changes.size
    and every at, change in line.changes {
      shown = starred.changes[at]
      (shown.at, shown.name, shown.chord) == (change.at, change.name, change.chord)
        and shown.is_starred == shapes.has(shape_of(change.chord))
    }
}

// Whether just the chords that have a listed shape are starred, and nothing else has changed.
spec fn has_stars(starred: Song, song: Song, listed: [Chord]) -> Bool {
  starred.lines.size == song.lines.size and every at, line in song.lines {
    line_has_stars(starred.lines[at], line, listed.map(shape_of))
  }
}

fn star_line(line: Line, shapes: Set<Shape>) -> Line {
  claim line_has_stars(result, line, shapes.keys())

  line.with_changes(
    line.changes.map(change => change.with_star(shapes.has(shape_of(change.chord))))
  )
}

// Stars each chord that has the shape of a listed one, however it's spelled.
fn star_listed(song: Song, listed: [Chord]) -> Song {
  claim has_stars(result, song, listed)

  shapes = Set.of(listed.map(shape_of))
  Song { lines: song.lines.map(line => star_line(line, shapes)) }
}

// The song with a star on each chord whose shape the heading lists as unfamiliar.
pub fn starred_song(arranged: Arrangement) -> Song {
  claim if arranged.advice is some(advice) {
    has_stars(result, arranged.song, advice.unfamiliar)
  } else {
    identical(result, arranged.song)
  }

  advice = arranged.advice else return arranged.song
  star_listed(arranged.song, advice.unfamiliar)
}
