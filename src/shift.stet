// Shifts a whole song to a new key.
import ./key { Key }
import ./song { Change, Line, Song }
import ./transpose

pub type Shift = to_key(Key) | by_semitones(Int)

// Shifting can't turn a major song into a minor one, or back.
pub data WrongMode { old_key: Key, asked: Key }

// Whether the words are the same, and each chord has kept its place and moved by `semitones`.
pub spec fn line_has_moved(moved: Line, line: Line, semitones: Int) -> Bool {
  moved.lyric == line.lyric
    and moved.changes.size == line.changes.size
    and every at, change in line.changes {
      moved.changes[at].at == change.at
        and moved.changes[at].is_starred == change.is_starred
        and transpose.has_moved(moved.changes[at].chord, change.chord, semitones)
    }
}

pub spec fn song_has_moved(moved: Song, song: Song, semitones: Int) -> Bool {
  moved.lines.size == song.lines.size
    and every at, line in song.lines { line_has_moved(moved.lines[at], line, semitones) }
}

spec fn line_is_spelled_for(line: Line, key: Key) -> Bool {
  every change in line.changes {
    transpose.is_spelled_for(change.chord, key) and change.name == change.chord.spelling()
  }
}

pub spec fn song_is_spelled_for(song: Song, key: Key) -> Bool {
  every line in song.lines { line_is_spelled_for(line, key) }
}

pub spec fn distance(from: Key, to: Key) -> Int { to.tonic().pitch() - from.tonic().pitch() }

fn shift_change(change: Change, semitones: Int, new_key: Key) -> Change {
  claim result.at == change.at and transpose.has_moved(result.chord, change.chord, semitones)
  claim transpose.is_spelled_for(result.chord, new_key) and result.name == result.chord.spelling()
  claim result.is_starred == change.is_starred

  change.with_chord(transpose.shift(change.chord, semitones, new_key))
}

fn shift_line(line: Line, semitones: Int, new_key: Key) -> Line {
  claim line_has_moved(result, line, semitones) and line_is_spelled_for(result, new_key)

  line.with_changes(line.changes.map(change => shift_change(change, semitones, new_key)))
}

pub fn shift_song(song: Song, old_key: Key, new_key: Key) -> Song {
  claim song_has_moved(result, song, distance(old_key, new_key))
  claim song_is_spelled_for(result, new_key)

  semitones = new_key.tonic().pitch() - old_key.tonic().pitch()
  Song { lines: song.lines.map(line => shift_line(line, semitones, new_key)) }
}

pub fn target_key(old_key: Key, shift: Shift) -> Key {
  claim fails == (shift is :to_key(asked) and asked.mode != old_key.mode)

  match shift {
    :by_semitones(semitones) => old_key.shifted(semitones)
    :to_key(asked) if asked.mode == old_key.mode => asked
    :to_key(asked) => fail WrongMode { old_key, asked }
  }
}

pub proof fn octaves_dont_matter(moved: Song, song: Song, semitones: Int, other: Int) {
  require song_has_moved(moved, song, semitones), (semitones - other).floor_mod(12) == 0
  claim song_has_moved(moved, song, other)
}
