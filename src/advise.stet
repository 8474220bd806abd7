// Fits a song to its player: first by a capo, and then by any stand-ins.
import ./capo { Fret, Player }
import ./chord { Chord }
import ./context { Context }
import ./easy { Swap }
import ./shift { distance, shift_song, song_has_moved, song_is_spelled_for }
import ./song { Song, chords_in }

// `context` has the key of the shapes, as they'd sound without the capo. `swaps` is none unless the
// player wants stand-ins.
pub data Advice { fret: Fret, context: Context, unfamiliar: List<Chord>, swaps: List<Swap>? = none }

// A song whose chords are the shapes to play, and what its player has to be told.
pub data Advised { song: Song, advice: Advice }

spec fn Advised.lists_unfamiliar(self, player: Player) -> Bool {
  @advice.unfamiliar == capo.to_learn(chords_in(@song.lines), player.known, 0)
    and capo.lists_unknown(@advice.unfamiliar, chords_in(@song.lines), player.known)
}

// The song is as it's to be heard.
pub fn with_capo(take song: Song, heard: Context, player: Player) -> Advised {
  claim result.advice.fret == capo.best_fret((old song).chords(), heard, player)
  claim capo.is_best(result.advice.fret, chords_in(old song.lines), heard, player, 0)
  claim identical(result.advice.context, heard.behind_capo(result.advice.fret))
  claim song_has_moved(result.song, old song, -result.advice.fret)
  claim if result.advice.fret == 0 {
    identical(result.song, old song)
  } else {
    song_is_spelled_for(result.song, result.advice.context.key)
  }

  claim result.lists_unfamiliar(player) and result.advice.swaps is none

  fret = capo.best_fret(song.chords(), heard, player)
  context = heard.behind_capo(fret)
  played = if fret == 0 { song } else { shift_song(song, heard.key, context.key) }

  // The two keys are a fret apart, give or take an octave.
  proof shift.octaves_dont_matter(played, old song, distance(heard.key, context.key), -fret)
  unfamiliar = player.unfamiliar(played.chords())
  Advised { song: played, advice: Advice { fret, context, unfamiliar } }
}

pub fn with_stand_ins(played: Advised, player: Player) -> Advised {
  claim result.advice.fret == played.advice.fret
  claim identical(result.advice.context, played.advice.context)
  claim easy.is_eased(result.song, played.song, player, played.advice.context)
  claim result.lists_unfamiliar(player)
  claim result.advice.swaps == easy.swaps(played.advice.unfamiliar, player, played.advice.context)

  advice = played.advice
  song = easy.ease(played.song, player, advice.context)
  swaps = easy.swaps(advice.unfamiliar, player, advice.context)
  unfamiliar = player.unfamiliar(song.chords())
  Advised { song, advice: Advice { ..advice, unfamiliar, swaps } }
}
