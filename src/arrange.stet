// Puts a whole song in the key that its leader asked for, and in the shapes that suit its player.
import ./capo { Fret, Player }
import ./chord { Chord, Shape, lowered, shape_of }
import ./context { Context, from_key_note }
import ./easy { Swap }
import ./guess
import ./key { Key }
import ./shift { Shift, distance, shift_song, song_has_moved, song_is_spelled_for, target_key }
import ./song { Line, Song, chords_in }
import ./stand_in
import ./transpose

part proofs/arrange, proofs/minor

pub data Request { from: Key? = none, shift: Shift? = none, player: Player? = none }

// Whether it asks for a shift or a capo.
pub fn Request.may_move_chords(self) -> Bool { @shift is not none or @player is not none }

// `context` has the key of the shapes, as they'd sound without the capo. `swaps` is none unless the
// player wants stand-ins.
pub data Capo { fret: Fret, context: Context, unfamiliar: List<Chord>, swaps: List<Swap>? = none }

// `key` is the key that's heard. With a capo, the song's chords are the shapes to play.
pub data Arrangement { song: Song, old_key: Key, key: Key, capo: Capo? = none }

// Whether the chord has moved by `semitones`, or a safe shape that the player knows has taken its
// place. That happens just when the moved chord has a stand-in, and so never if it's known.
spec fn is_moved_or_eased(
  shown: Chord,
  chord: Chord,
  semitones: Int,
  player: Player,
  context: Context,
) -> Bool {
  moved = lowered(shape_of(chord), -semitones)
  if stand_in.is_replaced(moved, player.known, context) {
    not player.known.has(moved)
      and player.known.has(shape_of(shown))
      and stand_in.is_safe_for(shape_of(shown), moved)
      and stand_in.keeps_minor(shape_of(shown), moved, context)
  } else {
    transpose.has_moved(shown, chord, semitones)
  }
}

spec fn line_is_moved_or_eased(
  shown: Line,
  line: Line,
  semitones: Int,
  player: Player,
  context: Context,
) -> Bool {
  shown.lyric == line.lyric
    and shown.changes.size == line.changes.size
    and every at, change in line.changes {
      shown.changes[at].at == change.at
        and shown.changes[at].is_starred == change.is_starred
        and is_moved_or_eased(shown.changes[at].chord, change.chord, semitones, player, context)
    }
}

spec fn song_is_moved_or_eased(
  shown: Song,
  song: Song,
  semitones: Int,
  player: Player,
  context: Context,
) -> Bool {
  shown.lines.size == song.lines.size and every at, line in song.lines {
    line_is_moved_or_eased(shown.lines[at], line, semitones, player, context)
  }
}

fn with_capo(take sounding: Arrangement, heard: Context, player: Player) -> Arrangement {
  proved require heard.key == sounding.key
  claim result.key == old sounding.key and result.old_key == old sounding.old_key
  claim result.capo is some(advice)
    and advice.fret == capo.best_fret((old sounding).song.chords(), heard, player)
    and song_has_moved(result.song, (old sounding).song, -advice.fret)
  claim result.capo is some(advice)
    and identical(advice.context, heard.behind_capo(advice.fret))
    and if advice.fret == 0 {
      identical(result.song, old sounding.song)
    } else {
      song_is_spelled_for(result.song, advice.context.key)
    }

  claim result.capo is some(advice)
    and capo.is_best(advice.fret, chords_in(old sounding.song.lines), heard, player, 0)
    and advice.swaps is none
    and advice.unfamiliar == capo.to_learn(chords_in(result.song.lines), player.known, 0)
    and capo.lists_unknown(advice.unfamiliar, chords_in(result.song.lines), player.known)

  fret = capo.best_fret(sounding.song.chords(), heard, player)
  context = heard.behind_capo(fret)
  spec before = sounding.song
  song = if fret == 0 { sounding.song } else { shift_song(sounding.song, heard.key, context.key) }

  // The two keys are a fret apart, give or take an octave.
  proof octaves_dont_matter(song, before, distance(heard.key, context.key), -fret)
  unfamiliar = player.unfamiliar(song.chords())
  Arrangement {
    song,
    old_key: sounding.old_key,
    key: sounding.key,
    capo: Capo { fret, context, unfamiliar },
  }
}

fn with_stand_ins(arranged: Arrangement, player: Player) -> Arrangement {
  claim result.key == arranged.key and result.old_key == arranged.old_key
  claim arranged.capo is some(before)
    and result.capo is some(after)
    and after.fret == before.fret
    and identical(after.context, before.context)
    and easy.is_eased(result.song, arranged.song, player, before.context)
    and after.unfamiliar == capo.to_learn(chords_in(result.song.lines), player.known, 0)
    and capo.lists_unknown(after.unfamiliar, chords_in(result.song.lines), player.known)
    and after.swaps == easy.swaps(before.unfamiliar, player, before.context)

  advice = arranged.capo else panic("the capo is placed first")
  song = easy.ease(arranged.song, player, advice.context)
  swaps = easy.swaps(advice.unfamiliar, player, advice.context)
  unfamiliar = player.unfamiliar(song.chords())
  Arrangement {
    song,
    old_key: arranged.old_key,
    key: arranged.key,
    capo: Capo { ..advice, unfamiliar, swaps },
  }
}

// Returns the context of the song as it's heard, in `key`.
fn Request.heard_context(self, song: Song, old_key: Key, key: Key) -> Context {
  written = Context.as_written(song, old_key)
  if @shift is none { written } else { written.shifted_to(key) }
}

// Returns none if there's nothing to do: nothing was asked for, or the song has no key.
pub fn arrange(song: Song, request: Request) -> Arrangement? {
  // What's played, raised by the capo, is the song moved from its old key to its new one.
  claim if succeeds and result is some(arranged) {
    fret = arranged.capo?.fret else 0
    semitones = distance(arranged.old_key, arranged.key) - fret
    if request.player is some(player) and player.wants_stand_ins {
      arranged.capo is some(advice)
        and song_is_moved_or_eased(arranged.song, song, semitones, player, advice.context)
    } else {
      song_has_moved(arranged.song, song, semitones)
    }
  }

  claim if succeeds and result is some(arranged) {
    match request.shift {
      some(:to_key(asked)) => arranged.key == asked
      some(:by_semitones(semitones)) =>
        (distance(arranged.old_key, arranged.key) - semitones).floor_mod(12) == 0
      none => arranged.key == arranged.old_key
    }
  }

  claim if succeeds and result is some(arranged) and request.from is some(given) {
    arranged.old_key == given
  }

  // The chords are spelled for the key that they're played in. With no shift and no capo, they're
  // left as they were written, apart from any stand-ins.
  claim if succeeds and result is some(arranged) {
    if request.shift is none and (arranged.capo?.fret else 0) == 0 {
      if request.player is some(player) and player.wants_stand_ins {
        easy.is_eased(arranged.song, song, player, Context.as_written(song, arranged.old_key))
      } else {
        identical(arranged.song, song)
      }
    } else {
      song_is_spelled_for(arranged.song, arranged.capo?.context.key else arranged.key)
    }
  }

  // The capo raises the key that's played to the one that's heard. Stand-ins go by that key, and by
  // the shapes that the written song names as minor.
  claim if succeeds and result is some(arranged) and arranged.capo is some(advice) {
    played = advice.context
    distance(played.key, arranged.key).floor_mod(12) == advice.fret
      and played.key.mode == arranged.key.mode
      and (advice.fret > 0 or played.key == arranged.key)
      and identical(played.minor_shapes, Context.as_written(song, arranged.old_key).minor_shapes)
  }

  claim if succeeds and result is some(arranged) { arranged.key.mode == arranged.old_key.mode }

  // The capo is the best one for the song in its new key. The unfamiliar shapes are those on the
  // sheet that the player doesn't know. They and the swaps are as many as were counted for that
  // fret.
  claim if succeeds and result is some(arranged) and request.player is some(player) {
    written = chords_in(song.lines)
    semitones = distance(arranged.old_key, arranged.key)
    heard = request.heard_context(song, arranged.old_key, arranged.key)
    arranged.capo is some(advice)
      and heard.key == arranged.key
      and identical(advice.context, heard.behind_capo(advice.fret))
      and capo.is_best(advice.fret, written, heard, player, semitones)
      and capo.lists_unknown(advice.unfamiliar, chords_in(arranged.song.lines), player.known)
      and (advice.swaps is not none) == player.wants_stand_ins
      and (advice.unfamiliar.size, advice.swaps?.size else 0)
        == capo.burden(written, player, advice.context, advice.fret - semitones)
  }

  // A request is never ignored, and only a key in the other mode is refused.
  claim if fails {
    request.shift is some(:to_key(asked))
      and (request.from else guess.key_of(song.chords())) is some(old_key)
      and asked.mode != old_key.mode
  }

  claim if succeeds and result is none {
    (request.shift is none and request.player is none) or song.chords().is_empty()
  }

  claim if succeeds and result is some(arranged) {
    (arranged.capo is none) == (request.player is none)
  }

  if not request.may_move_chords() { return none }
  old_key = try (request.from else guess.key_of(song.chords()))
  sounding = if request.shift is some(shift) {
    key = target_key(old_key, shift)
    Arrangement { song: shift_song(song, old_key, key), old_key, key }
  } else {
    Arrangement { song, old_key, key: old_key }
  }

  player = request.player else return sounding
  spec heard = sounding.song
  context = request.heard_context(song, old_key, sounding.key)
  arranged = with_capo(sounding, context, player)
  spec semitones = distance(old_key, arranged.key)
  spec fret = arranged.capo?.fret else 0
  proof {
    moves_add_up(song, heard, arranged.song, semitones, fret)
    advice_fits_written_song(song, heard, arranged.song, context, player, semitones, fret)
  }

  if not player.wants_stand_ins { return arranged }
  eased = with_stand_ins(arranged, player)
  proof {
    played = context.behind_capo(fret)
    easing_follows_move(song, arranged.song, eased.song, semitones - fret, player, played)
    easing_fits_counts(arranged.song, eased.song, player, played)
  }

  eased
}
