// Puts a whole song in the key that its leader asked for, and in the shapes that suit its player.
import ./advise { Advice }
import ./capo { Fret, Player }
import ./chord { Chord, Shape, lowered, shape_of }
import ./context { Context, from_key_note }
import ./easy
import ./guess
import ./key { Key }
import ./shift { Shift, distance, shift_song, song_has_moved, song_is_spelled_for, target_key }
import ./song { Line, Song, chords_in }
import ./stand_in
import ./transpose

part proofs/arrange, proofs/minor

pub data Request { from: Key? = none, shift: Shift? = none, player: Player? = none }

// Whether it asks for a shift or a capo.
pub fn Request.may_move_chords(self) -> Bool { @shift is not none or @player is not none }

// `key` is the key that's heard. With a capo, the song's chords are the shapes to play.
pub data Arrangement { song: Song, old_key: Key, key: Key, advice: Advice? = none }

// Whether the chord has moved by `semitones`, or a safe shape that the player knows has taken its
// place. That happens just when the moved chord has a stand-in, and so never if it's known.
spec fn is_moved_or_eased(
  shown: Chord,
  chord: Chord,
  semitones: Int,
  player: Player,
  context: Context,
) -> Bool {
  moved = lowered(shape_of(chord), -semitones)
  if stand_in.is_replaced(moved, player.known, context) {
    not player.known.has(moved)
      and player.known.has(shape_of(shown))
      and stand_in.is_safe_for(shape_of(shown), moved)
      and stand_in.keeps_minor(shape_of(shown), moved, context)
  } else {
    transpose.has_moved(shown, chord, semitones)
  }
}

spec fn line_is_moved_or_eased(
  shown: Line,
  line: Line,
  semitones: Int,
  player: Player,
  context: Context,
) -> Bool {
  shown.lyric == line.lyric
    and shown.changes.size == line.changes.size
    and every at, change in line.changes {
      shown.changes[at].at == change.at
        and shown.changes[at].is_starred == change.is_starred
        and is_moved_or_eased(shown.changes[at].chord, change.chord, semitones, player, context)
    }
}

spec fn song_is_moved_or_eased(
  shown: Song,
  song: Song,
  semitones: Int,
  player: Player,
  context: Context,
) -> Bool {
  shown.lines.size == song.lines.size and every at, line in song.lines {
    line_is_moved_or_eased(shown.lines[at], line, semitones, player, context)
  }
}

// Returns the context of the song as it's heard, in `key`.
fn Request.heard_context(self, song: Song, old_key: Key, key: Key) -> Context {
  written = Context.as_written(song, old_key)
  if @shift is none { written } else { written.shifted_to(key) }
}

// Returns none if there's nothing to do: nothing was asked for, or the song has no key.
pub fn arrange(song: Song, request: Request) -> Arrangement? {
  // What's played, raised by the capo, is the song moved from its old key to its new one.
  claim if succeeds and result is some(arranged) {
    fret = arranged.advice?.fret else 0
    semitones = distance(arranged.old_key, arranged.key) - fret
    if request.player is some(player) and player.wants_stand_ins {
      arranged.advice is some(advice)
        and song_is_moved_or_eased(arranged.song, song, semitones, player, advice.context)
    } else {
      song_has_moved(arranged.song, song, semitones)
    }
  }

  claim if succeeds and result is some(arranged) {
    match request.shift {
      some(:to_key(asked)) => arranged.key == asked
      some(:by_semitones(semitones)) =>
        (distance(arranged.old_key, arranged.key) - semitones).floor_mod(12) == 0
      none => arranged.key == arranged.old_key
    }
  }

  claim if succeeds and result is some(arranged) and request.from is some(given) {
    arranged.old_key == given
  }

  // The chords are spelled for the key that they're played in. With no shift and no capo, they're
  // left as they were written, apart from any stand-ins.
  claim if succeeds and result is some(arranged) {
    if request.shift is none and (arranged.advice?.fret else 0) == 0 {
      if request.player is some(player) and player.wants_stand_ins {
        easy.is_eased(arranged.song, song, player, Context.as_written(song, arranged.old_key))
      } else {
        identical(arranged.song, song)
      }
    } else {
      song_is_spelled_for(arranged.song, arranged.advice?.context.key else arranged.key)
    }
  }

  // The capo raises the key that's played to the one that's heard. Stand-ins go by that key, and by
  // the shapes that the written song names as minor.
  claim if succeeds and result is some(arranged) and arranged.advice is some(advice) {
    played = advice.context
    distance(played.key, arranged.key).floor_mod(12) == advice.fret
      and played.key.mode == arranged.key.mode
      and (advice.fret > 0 or played.key == arranged.key)
      and identical(played.minor_shapes, Context.as_written(song, arranged.old_key).minor_shapes)
  }

  claim if succeeds and result is some(arranged) { arranged.key.mode == arranged.old_key.mode }

  // The capo is the best one for the song in its new key. The unfamiliar shapes are those on the
  // sheet that the player doesn't know. They and the swaps are as many as were counted for that
  // fret.
  claim if succeeds and result is some(arranged) and request.player is some(player) {
    written = chords_in(song.lines)
    semitones = distance(arranged.old_key, arranged.key)
    heard = request.heard_context(song, arranged.old_key, arranged.key)
    arranged.advice is some(advice)
      and heard.key == arranged.key
      and identical(advice.context, heard.behind_capo(advice.fret))
      and capo.is_best(advice.fret, written, heard, player, semitones)
      and capo.lists_unknown(advice.unfamiliar, chords_in(arranged.song.lines), player.known)
      and (advice.swaps is not none) == player.wants_stand_ins
      and (advice.unfamiliar.size, advice.swaps?.size else 0)
        == capo.burden(written, player, advice.context, advice.fret - semitones)
  }

  // A request is never ignored, and only a key in the other mode is refused.
  claim if fails {
    request.shift is some(:to_key(asked))
      and (request.from else guess.key_of(song.chords())) is some(old_key)
      and asked.mode != old_key.mode
  }

  claim if succeeds and result is none {
    (request.shift is none and request.player is none) or song.chords().is_empty()
  }

  claim if succeeds and result is some(arranged) {
    (arranged.advice is none) == (request.player is none)
  }

  if not request.may_move_chords() { return none }
  old_key = try (request.from else guess.key_of(song.chords()))
  key = if request.shift is some(asked) { target_key(old_key, asked) } else { old_key }
  shifted = if request.shift is none { song } else { shift_song(song, old_key, key) }
  player = request.player else return Arrangement { song: shifted, old_key, key }

  heard = request.heard_context(song, old_key, key)
  spec heard_song = shifted
  played = advise.with_capo(shifted, heard, player)
  spec semitones = distance(old_key, key)
  spec fret = played.advice.fret
  proof {
    moves_add_up(song, heard_song, played.song, semitones, fret)
    advice_fits_written_song(song, heard_song, played.song, heard, player, semitones, fret)
  }

  spec played_song = played.song
  shown = if player.wants_stand_ins { advise.with_stand_ins(played, player) } else { played }
  proof {
    if player.wants_stand_ins {
      context = shown.advice.context
      easing_follows_move(song, played_song, shown.song, semitones - fret, player, context)
      easing_fits_counts(played_song, shown.song, player, context)
    }
  }

  Arrangement { song: shown.song, old_key, key, advice: shown.advice }
}
