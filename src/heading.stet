// Words the heading, which tells the player the key, the capo and the shapes to look out for.
import ./arrange { Arrangement }

// The lines that go above the song. They name the old key, so that a wrong guess is noticed.
pub fn lines_for(arranged: Arrangement, has_stars: Bool) -> List<Text> {
  claim result.size
    == if arranged.advice is none { 1 } else if arranged.advice?.swaps is none { 3 } else { 4 }
  claim if arranged.key == arranged.old_key {
    result[0] == "Key: {arranged.key}"
  } else {
    result[0] == "Key: {arranged.key} (from {arranged.old_key})"
  }

  claim if arranged.advice is some(advice) {
    if advice.fret == 0 {
      result[1] == "Capo: none"
    } else {
      result[1] == "Capo: fret {advice.fret} (play in {advice.context.key})"
    }
  }

  claim if arranged.advice is some(advice) {
    if advice.unfamiliar.is_empty() {
      result[2] == "Unfamiliar shapes: none"
    } else {
      names =
        advice.unfamiliar.map(found => if has_stars { found.text() + "*" } else { found.text() })
      result[2] == "Unfamiliar shapes: " + names.join(", ")
    }
  }

  claim if arranged.advice?.swaps is some(swaps) {
    if swaps.is_empty() {
      result[3] == "Easier shapes: none"
    } else {
      result[3] == "Easier shapes: " + swaps.map(swap => swap.text()).join(", ")
    }
  }

  key_line = if arranged.key == arranged.old_key {
    "Key: {arranged.key}"
  } else {
    "Key: {arranged.key} (from {arranged.old_key})"
  }

  advice = arranged.advice else return [key_line]
  unfamiliar = advice.unfamiliar.map(found => if has_stars { "{found}*" } else { "{found}" })
  var lines: List<Text> = [
    key_line,
    if advice.fret == 0 {
      "Capo: none"
    } else {
      "Capo: fret {advice.fret} (play in {advice.context.key})"
    },
    "Unfamiliar shapes: {listed_or_none(unfamiliar)}",
  ]
  if advice.swaps is some(swaps) {
    lines.push("Easier shapes: {listed_or_none(swaps.map(swap => "{swap}"))}")
  }

  lines
}

fn listed_or_none(items: [Text]) -> Text {
  if items.is_empty() { "none" } else { items.join(", ") }
}
