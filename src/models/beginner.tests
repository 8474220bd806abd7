// A slow model of --easy. It uses none of the program's code.
import ./guitar { Grip, Scale }

fn Grip.says_minor(self) -> Bool {
  @form.suffix.starts_with("m") or @form.suffix.starts_with("-")
}

fn Grip.may_replace(self, chord: Grip) -> Bool {
  @root == chord.root
    and (@bass == chord.bass or @bass is :on_root)
    and @form.kind == chord.form.kind
    and @form.notes.all(step => chord.form.notes.has(step))
}

// Returns what the player is shown for a chord of the song, in the key that's played.
fn Grip.eased(self, song: [Grip], known: [Grip], key: Scale) -> Grip {
  if @is_among(known) { return self }
  for size in reverse 1..=12 {
    for bass in [@bass, :on_root] {
      for grip in known {
        if grip.form.notes.size == size and grip.bass == bass and grip.may_replace(self) {
          return grip
        }
      }
    }
  }

  if @form.kind is not :no_third or not @form.notes.has(7) { return self }
  scale = if key.is_minor { [0, 2, 3, 5, 7, 8, 10] } else { [0, 2, 4, 5, 7, 9, 11] }
  step = (@root - key.tonic).floor_mod(12)
  is_major = match @bass {
    :on_major_third => true
    :on_minor_third => false
    :on_root | :on_fifth | :on_seventh if @is_among(song.filter(grip => grip.says_minor())) => false
    :on_root | :on_fifth | :on_seventh => scale.has((step + 4) % 12) or step == 7
  }

  plain = Grip { root: @root, form: if is_major { :major } else { :minor }, bass: :on_root }
  if known.has(plain) { plain } else { self }
}

// What the player is shown at one fret. Each swap is a stand-in and its chord.
pub data Advice { shown: List<Grip>, unfamiliar: List<Grip>, swaps: List<(Grip, Grip)> }

pub fn advice_for(played: [Grip], known: [Grip], key: Scale) -> Advice {
  var advice = Advice { shown: [], unfamiliar: [], swaps: [] }
  for at, chord in played {
    shown = chord.eased(played, known, key)
    advice.shown.push(shown)
    if chord.is_among(played[..at]) { continue }
    if not shown.is_among(known) { advice.unfamiliar.push(shown) }
    if shown != chord { advice.swaps.push((shown, chord)) }
  }

  advice
}
