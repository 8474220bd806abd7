// Puts a whole song in the key that its leader asked for.
import ./guess
import ./key { Key }
import ./song { Change, Line, Song }
import ./transpose

pub type Shift = to_key(Key) | by_semitones(Int)

pub data Request { from: Key? = none, shift: Shift? = none }

pub data Arrangement { song: Song, old_key: Key, key: Key }

// Shifting can't turn a major song into a minor one, or back.
pub data WrongMode { old_key: Key, asked: Key }

fn shift_change(change: Change, semitones: Int, new_key: Key) -> Change {
  chord = transpose.shift(change.chord, semitones, new_key)
  Change { at: change.at, name: "{chord}", chord }
}

fn shift_line(line: Line, semitones: Int, new_key: Key) -> Line {
  Line { ..line, changes: line.changes.map(change => shift_change(change, semitones, new_key)) }
}

fn shift_song(song: Song, old_key: Key, new_key: Key) -> Song {
  semitones = new_key.tonic().pitch() - old_key.tonic().pitch()
  Song { lines: song.lines.map(line => shift_line(line, semitones, new_key)) }
}

fn target_key(old_key: Key, shift: Shift) -> Key {
  match shift {
    :by_semitones(semitones) => old_key.shifted(semitones)
    :to_key(asked) if asked.mode == old_key.mode => asked
    :to_key(asked) => fail WrongMode { old_key, asked }
  }
}

// Returns none if there's nothing to do: nothing was asked for, or the song has no key.
pub fn arrange(song: Song, request: Request) -> Arrangement? {
  shift = try request.shift
  old_key = try (request.from else guess.key_of(song.chords()))
  key = target_key(old_key, shift)
  Arrangement { song: shift_song(song, old_key, key), old_key, key }
}

// The lines that go above the song. They name the old key, so that a wrong guess is noticed.
pub fn Arrangement.heading(self) -> List<Text> {
  [if @key == @old_key { "Key: {@key}" } else { "Key: {@key} (from {@old_key})" }]
}
