fn strays(text: Str) -> List<Text> {
  find_all(text, has_chords: true).filter_map(found => {
    if found is :stray(line_number, inside) { "{line_number}: {inside}" } else { none }
  })
}

test "a bracket is a stray if a piece of it is a chord's name" {
  text = each("(G)", "G ", "C(dim)", "Intro: G C", "Part A", "G,C", "G|C", "x:G", "G-C", "D/f#")
  expect strays("la [{text}]la") == ["1: {text}"]
}

test "chords and other words aren't strays" {
  text =
    each("G", "C7(b9, #11)", "D/F#", "", " ", "Bridge", "N.C.", "D.C. al Coda", "Co", "am", "G;C")
  expect strays("la [{text}]la") == []
}

test "a tab or any kind of space ends a piece" {
  for code in 0..=0xffff {
    gap = Char.of(u32(code)) else continue
    if unicode.category(gap).label == "Zs" or gap is '\t' | '\u{200b}' | '\u{feff}' {
      expect strays("[G{gap}]") == ["1: G{gap}"]
    }
  }
}

test "a bracket is on one line, and has no other inside it" {
  expect strays(each("[G C", "G C]", "]G C[", "[G\nC]", "[G \rC]", "[Intro: [G] C]")) == []
  expect strays("[A [G C] D]") == ["1: G C"]
}

test "repeats are listed in order, and empty lines are counted" {
  expect strays("\u{feff}\n[G C] [D ] [G C]\n\n[G C]") == ["2: G C", "2: D ", "2: G C", "4: G C"]
}
