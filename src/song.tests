fn changes(text: Str) -> Text {
  parse_line(text).changes.map(change => "{change.name}@{change.at}").join(" ")
}

test "chords are taken out of the lyric, and remember their places" {
  text = "A[G]mazing [C][D7]grace[G]"
  expect parse_line(text).lyric == "Amazing grace"
  expect changes(text) == "G@1 C@8 D7@8 G@13"
}

test "brackets that don't hold a chord are left alone" {
  text = each("[Chorus]", "[]", "[G", "G]", "][", "[G C]", "[Bridge] la [x2]")
  expect parse_line(text) == Line { lyric: text }
}

test "a chord is found inside other brackets" {
  expect parse_line("[Intro: [G] [C]]").lyric == "[Intro:  ]"
  expect changes("[Intro: [G] [C]]") == "G@8 C@9"
}

table Piece | text: Str {
  open      | "["
  close     | "]"
  chord     | "[Am]"
  root      | "G"
  word      | "é "
}

test "putting the chords back gives the line that was read" (pieces: List<Piece>) {
  text = pieces.map(piece => piece.text).join("")
  line = parse_line(text)
  var restored = copy line.lyric
  for change in reverse line.changes { restored.insert(change.at, "[{change.name}]") }
  expect restored == text
  expect line.changes.size == text.count("[Am]") + text.count("[G]")
}

fn lyrics(text: Str) -> List<Text> { parse(text).lines.map(line => line.lyric) }

test "CR LF is one ending, and any other pair is two" {
  expect lyrics("a\r\nb") == ["a", "b"]
  pair = each("\n\r", "\r\r", "\r\r\n", "\r\u{2028}", "\u{2028}\n", "\u{2028}\u{2029}")
  expect lyrics("a{pair}b") == ["a", "", "b"]
}

test "no other character ends a line" {
  for code in 0..=0x3000 {
    c = Char.of(u32(code)) else continue
    if code is not 0xa | 0xd | 0x2028 | 0x2029 { expect lyrics("a{c}b") == ["a{c}b"] }
  }
}
