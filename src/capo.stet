// Chooses where to put the capo.
import ./chord { Chord, Shape, lowered, shape_of }
import ./context { Context }
import ./stand_in
import ./transpose

part proofs/capo

// From the twelfth fret on, the same shapes come round again.
const last_fret = 11

// A higher capo leaves little room for a hand.
pub const default_max_fret = 7

// Fret 0 is no capo.
pub type Fret = Int where 0 <= it <= last_fret, "has to be from 0 to 11"

// `listed` has the chords that the player knows, as they named them, and `known` has their shapes.
pub type Player {
  pub readonly listed: List<Chord>,
  pub readonly known: List<Shape>,
  pub readonly max_fret: Fret,
  pub readonly wants_stand_ins: Bool,
}
  claim @known == @listed.map(shape_of)
  claim every chord in @listed { chord.is_readable() }

pub fn Player.new(
  take listed: List<Chord>,
  max_fret: Fret,
  wants_stand_ins: Bool = false,
) -> Player {
  proved require every chord in listed { chord.is_readable() }

  Player { known: listed.map(shape_of), listed, max_fret, wants_stand_ins }
}

// The claims start from the player's side: a capo raises every string of a shape that they know.
spec fn can_play(sound: Shape, known: [Shape], fret: Int) -> Bool {
  any shape in known {
    shape.tones == sound.tones
      and (shape.root + fret).floor_mod(12) == sound.root
      and (shape.bass + fret).floor_mod(12) == sound.bass
  }
}

spec fn left_to_learn(sounds: [Shape], known: [Shape], fret: Int) -> Int {
  sounds.count(sound => not can_play(sound, known, fret))
}

spec fn burden_of_shapes(
  sounds: [Shape],
  player: Player,
  played: Context,
  fret: Int,
) -> (Int, Int) {
  opaque

  unknown = left_to_learn(sounds, player.known, fret)
  if not player.wants_stand_ins { return (unknown, 0) }
  replaced = sounds.count(sound => stand_in.is_replaced(lowered(sound, fret), player.known, played))
  (unknown - replaced, replaced)
}

// The first chord of each shape that the player would have to learn, if their shapes sounded
// `semitones` higher.
pub spec fn to_learn(chords: [Chord], known: [Shape], semitones: Int) -> [Chord] {
  last = chords.last() else return []
  earlier = chords[..chords.size - 1]
  is_new = not earlier.any(chord => shape_of(chord) == shape_of(last))
  found = to_learn(earlier, known, semitones)
  if is_new and not can_play(shape_of(last), known, semitones) { found + [last] } else { found }
}

// How many of those shapes have a stand-in, if the player wants them.
pub spec fn to_replace(chords: [Chord], player: Player, played: Context, semitones: Int) -> Int {
  if not player.wants_stand_ins { return 0 }
  to_learn(chords, player.known, semitones).count(chord => {
    stand_in.is_replaced(lowered(shape_of(chord), semitones), player.known, played)
  })
}

// How many shapes are left unfamiliar, and how many are replaced.
pub spec fn burden(chords: [Chord], player: Player, played: Context, semitones: Int) -> (Int, Int) {
  opaque

  replaced = to_replace(chords, player, played, semitones)
  (to_learn(chords, player.known, semitones).size - replaced, replaced)
}

// Whether no allowed fret is less of a burden, and no lower one as little, when the chords are to
// sound in the key that's heard, `shift` semitones above how they're written.
pub spec fn is_best(
  fret: Fret,
  chords: [Chord],
  heard: Context,
  player: Player,
  shift: Int,
) -> Bool {
  fret <= player.max_fret and every other_fret in 0..player.max_fret + 1 {
    chosen = burden(chords, player, heard.behind_capo(fret), fret - shift)
    other = burden(chords, player, heard.behind_capo(other_fret), other_fret - shift)
    chosen < other or (chosen == other and fret <= other_fret)
  }
}

// Whether `listed` has just those of the chords' shapes that aren't known, once each.
pub spec fn lists_unknown(listed: [Chord], chords: [Chord], known: [Shape]) -> Bool {
  every found in listed { chords.has(found) and not known.has(shape_of(found)) }
    and every chord in chords {
      known.has(shape_of(chord)) or any found in listed { shape_of(found) == shape_of(chord) }
    }
    and every later in 0..listed.size {
      every at in 0..later { shape_of(listed[at]) != shape_of(listed[later]) }
    }
}

fn is_familiar(sound: Shape, known: [Shape], fret: Fret) -> Bool {
  claim result == can_play(sound, known, fret)

  known.has(chord.lower(sound, fret))
}

fn count_unfamiliar(sounds: [Shape], known: [Shape], fret: Fret) -> Int {
  claim result == left_to_learn(sounds, known, fret)

  sounds.count(sound => not is_familiar(sound, known, fret))
}

// Counts the shapes that are left unfamiliar, and then those that are replaced.
fn cost(sounds: [Shape], heard: Context, player: Player, fret: Fret) -> (Int, Int) {
  claim result == burden_of_shapes(sounds, player, heard.behind_capo(fret), fret)

  unknown = count_unfamiliar(sounds, player.known, fret)
  if not player.wants_stand_ins { return (unknown, 0) }
  played = heard.behind_capo(fret)
  replaced = sounds.count(sound => {
    stand_in.find(chord.lower(sound, fret), player.known, played) is not none
  })

  (unknown - replaced, replaced)
}

fn distinct_shapes(chords: [Chord]) -> List<Shape> {
  claim result == first_shapes(chords)

  var shapes = Set<Shape>()
  for at, chord in chords {
    invariant shapes.keys() == first_shapes(chords[..at])

    shapes.add(shape_of(chord))
  }

  shapes.keys()
}

// Returns the lowest of the frets that cost least. The chords are as they're to be heard.
pub fn best_fret(chords: [Chord], heard: Context, player: Player) -> Fret {
  claim is_best(result, chords, heard, player, 0)

  sounds = distinct_shapes(chords)
  prove every fret in 0..12 {
    burden_of_shapes(sounds, player, heard.behind_capo(fret), fret)
      == burden(chords, player, heard.behind_capo(fret), fret)
  } by {
    counts_agree(chords, player, heard.behind_capo(fret), fret)
  }

  var best: Fret = 0, least = cost(sounds, heard, player, 0)
  for fret in 1..player.max_fret + 1 {
    invariant best < fret
      and least == burden_of_shapes(sounds, player, heard.behind_capo(best), best)
    invariant every lower in 0..fret {
      other = burden_of_shapes(sounds, player, heard.behind_capo(lower), lower)
      least < other or (least == other and best <= lower)
    }

    here = cost(sounds, heard, player, fret)
    if here < least {
      best = fret
      least = here
    }
  }

  best
}

// Returns one chord for each shape that the player doesn't know, in the order that they're played.
pub fn Player.unfamiliar(self, chords: [Chord]) -> List<Chord> {
  claim result == to_learn(chords, @known, 0)
  claim lists_unknown(result, chords, @known) by { to_learn_lists_unknown(chords, @known) }

  var found = List<Chord>(), seen = Set.of(@known)
  for at, chord in chords {
    invariant found == to_learn(chords[..at], @known, 0)
    invariant every shape: Shape {
      seen.has(shape) == (@known.has(shape) or chords[..at].any(done => shape_of(done) == shape))
    }

    prove can_play(shape_of(chord), @known, 0) == @known.has(shape_of(chord))
    if seen.add(shape_of(chord)) { found.push(chord) }
  }

  found
}
