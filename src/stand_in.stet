// Finds a shape that the player knows, to play in place of one that they don't.
import ./chord { Shape }
import ./context { Context, from_key_note }
import ./note
import ./quality { Tones }

spec fn may_stand_in(other: Shape, shape: Shape) -> Bool {
  other.root == shape.root
    and (other.bass == shape.bass or other.bass == other.root)
    and quality.triad_of(other.tones) == quality.triad_of(shape.tones)
    and every tone in 0..12 { shape.tones[tone] or not other.tones[tone] }
}

// Whether `other` is the plain major or minor chord that a chord with no third falls back on.
spec fn is_last_resort(other: Shape, shape: Shape, context: Context) -> Bool {
  key = context.key
  step = (shape.root - key.tonic().pitch()).floor_mod(12)
  third_is_in_scale = match key.mode {
    :major => (step + 4) % 12 is 0 | 2 | 4 | 5 | 7 | 9 | 11
    :minor => (step + 4) % 12 is 0 | 2 | 3 | 5 | 7 | 8 | 10
  }

  bass_step = (shape.bass - shape.root).floor_mod(12)
  key_third = if third_is_in_scale or step == 7 { 4 } else { 3 }
  is_named_minor = context.minor_shapes.has(from_key_note(shape, key))
  third = if bass_step is 3 | 4 { bass_step } else if is_named_minor { 3 } else { key_third }
  shape.tones[7]
    and not (shape.tones[3] or shape.tones[4])
    and other.root == shape.root
    and other.bass == shape.root
    and every tone in 0..12 {
      other.tones[tone] == (tone == 0 or tone == third or tone == 7)
    }
}

pub spec fn is_replaced(shape: Shape, known: [Shape], context: Context) -> Bool {
  opaque

  claim if result { not known.has(shape) }

  not known.has(shape) and any other in known {
    may_stand_in(other, shape) or is_last_resort(other, shape, context)
  }
}

// The most notes win, then the bass, and then the order of the list.
spec fn rank(other: Shape, at: Int, shape: Shape) -> (Int, Bool, Int) {
  (other.tones.count(is_played => is_played), other.bass == shape.bass, -at)
}

// Whether `known[at]` is the one that the rules pick.
pub spec fn is_chosen(at: Int, shape: Shape, known: [Shape], context: Context) -> Bool {
  opaque

  claim if result { 0 <= at < known.size }

  chosen = known.get(at) else return false
  if not known.any(other => may_stand_in(other, shape)) {
    return is_last_resort(chosen, shape, context) and not known[..at].has(chosen)
  }

  may_stand_in(chosen, shape) and every other_at, other in known {
    if may_stand_in(other, shape) { rank(chosen, at, shape) >= rank(other, other_at, shape) }
  }
}

// Whether `other` is on the same root, and sounds nothing new but a third where there was none.
pub spec fn is_safe_for(other: Shape, shape: Shape) -> Bool {
  other.root == shape.root
    and (other.bass == shape.bass or other.bass == shape.root)
    and every tone in 1..12 {
      if other.tones[tone] and not shape.tones[tone] {
        tone is 3 | 4 and not (shape.tones[3] or shape.tones[4])
      }
    }
}

// Whether `other` brings no major third to a shape that's named as minor, unless that's its bass.
pub spec fn keeps_minor(other: Shape, shape: Shape, context: Context) -> Bool {
  if context.minor_shapes.has(from_key_note(shape, context.key)) and other.tones[4] {
    shape.tones[4] or shape.bass == (shape.root + 4).floor_mod(12)
  }
}

fn is_simpler(other: Shape, shape: Shape) -> Bool {
  claim result == may_stand_in(other, shape)

  if other.root != shape.root { return false }
  if other.bass != shape.bass and other.bass != other.root { return false }
  for tone, is_played in other.tones {
    if is_played and not shape.tones[tone] { return false }
  }

  quality.triad_of(other.tones) == quality.triad_of(shape.tones)
}

fn note_count(shape: Shape) -> Int { shape.tones.count(is_played => is_played) }

// A third in the bass decides, since the other one would clash with it. Otherwise a name that says
// minor does, and then the key.
fn takes_major_third(shape: Shape, context: Context) -> Bool {
  if shape.bass == note.raise(shape.root, 4) { return true }
  if shape.bass == note.raise(shape.root, 3) { return false }
  key = context.key
  if context.minor_shapes.has(from_key_note(shape, key)) { return false }
  key.scale_note(note.raise(shape.root, 4)) is not none
    or shape.root == note.raise(key.tonic().pitch(), 7)
}

// Returns the major or minor chord that suits one with a plain fifth and no third. It stands in
// only if the player knows no simpler shape.
fn last_resort(shape: Shape, context: Context) -> Shape? {
  claim every other: Shape { (result == other) == is_last_resort(other, shape, context) }

  if quality.triad_of(shape.tones) is not :thirdless or not shape.tones[7] { return none }
  var tones: Tones = [false; 12]
  tones[0] = true
  tones[if takes_major_third(shape, context) { 4 } else { 3 }] = true
  tones[7] = true
  Shape { root: shape.root, tones, bass: shape.root }
}

// Returns the stand-in's position in `known`, or none if the shape is known or has no stand-in.
pub fn find(shape: Shape, known: [Shape], context: Context) -> Int? {
  claim (result is not none) == is_replaced(shape, known, context)
  claim if result is some(at) {
    is_chosen(at, shape, known, context) and is_safe_for(known[at], shape)
  }

  claim if result is some(at) { keeps_minor(known[at], shape, context) }

  // A stand-in never brings in one third against the other in the bass.
  claim if result is some(at) {
    every third in 3..5 {
      if known[at].tones[third] and not shape.tones[third] {
        shape.bass != (shape.root + if third == 3 { 4 } else { 3 }).floor_mod(12)
      }
    }
  }

  if known.has(shape) { return none }
  fullest = known
    .filter(other => is_simpler(other, shape))
    .min_by(other => (-note_count(other), other.bass != shape.bass))
  known.find(try (fullest else last_resort(shape, context)))
}
