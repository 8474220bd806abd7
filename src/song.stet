// A song as its leader keeps it: lyrics with chord names in brackets.
import ./chord { Chord }

part proofs/song

// A chord that starts `at` this byte of the lyric. `name` is how the sheet shows it, with a star
// after it if it `is_starred`.
pub type Change {
  pub readonly at: Size,
  pub readonly name: Text,
  pub readonly chord: Chord,
  pub readonly is_starred: Bool = false,
}
  // The name that's printed is a name of the chord that's shifted and counted.
  claim if chord.parse(@name) returns named { named == @chord }
  claim @chord.is_readable()

// Puts another chord in this one's place, under its own name.
pub fn Change.with_chord(self, take other: Chord) -> Change {
  proved require other.is_readable()
  claim result.at == @at and result.is_starred == @is_starred and identical(result.chord, old other)
  claim result.name == result.chord.spelling()

  name = "{other}"
  proof chord.name_reads_back(other, name)
  Change { ..self, name, chord: other }
}

pub fn Change.with_star(self, is_starred: Bool) -> Change { Change { ..self, is_starred } }

// The lyric has had its chords taken out. The changes are in the order that they're played.
pub type Line { pub readonly lyric: Text, pub readonly changes: List<Change> = [] }
  claim are_in_order(@changes, @lyric.size)

pub spec fn are_in_order(changes: [Change], lyric_size: Int) -> Bool {
  every later, change in changes {
    change.at <= lyric_size and every earlier in 0..later { changes[earlier].at <= change.at }
  }
}

pub fn Line.with_changes(self, take changes: List<Change>) -> Line {
  proved require changes.size == @changes.size
  proved require every index, change in changes { change.at == @changes[index].at }

  Line { lyric: @lyric, changes }
}

pub data Song { lines: List<Line> }

pub spec fn chords_in(lines: [Line]) -> [Chord] {
  last = lines.last() else return []
  chords_in(lines[..lines.size - 1]) + last.changes.map(change => change.chord)
}

pub fn Song.chords(self) -> List<Chord> {
  claim result == chords_in(@lines)

  @lines.flat_map(line => line.changes.map(change => change.chord))
}

pub fn Song.has_chords(self) -> Bool { @lines.any(line => not line.changes.is_empty()) }

pub fn Song.with_heading(take self, heading: [Text]) -> Song {
  claim result.lines.size == heading.size + 1 + old @lines.size
  claim every at, text in heading {
    result.lines[at].lyric == text and result.lines[at].changes.is_empty()
  }

  claim result.lines[heading.size + 1..] == old @lines

  Song { lines: heading.map(text => Line { lyric: text }) + [Line { lyric: "" }] + @lines }
}

// The lyric with each chord put back at its place, in brackets.
spec fn as_typed(lyric: [u8], changes: [Change]) -> [u8] {
  last = changes.last() else return lyric
  at = min(last.at, lyric.size)
  as_typed(lyric[..at], changes[..changes.size - 1]) + ['['] + last.name.bytes + [']'] + lyric[at..]
}

spec fn typed_size(changes: [Change]) -> Int { changes.sum(change => change.name.size + 2) }

// Where the chords' closing brackets are, once they're put back.
spec fn closing_brackets(changes: [Change]) -> [Int] {
  last = changes.last() else return []
  closing_brackets(changes[..changes.size - 1]) + [last.at + typed_size(changes) - 1]
}

// Whether there's a bracket at `close`, with a chord's name between it and the last opening one.
spec fn closes_chord(text: [u8], close: Int) -> Bool {
  opaque

  0 <= close < text.size
    and text[close] == ']'
    and text[..close].find_last('[') is some(open)
    and text[open + 1..close].utf8() is some(name)
    and not name.has(']')
    and chord.parse(name) returns _
    and chord.parse(name) is not none
}

// Whether every bracketed chord was taken out of the text, and all else was left as it was.
spec fn is_read_from(line: Line, text: Str) -> Bool {
  as_typed(line.lyric, line.changes) == text.bytes
    and every change in line.changes { not change.is_starred }
    and every close in 0..text.size {
      if closes_chord(text, close) { closing_brackets(line.changes).has(close) }
    }
}

// The size of the line ending that the text begins with, or 0 if it begins with none.
spec fn ending_size(text: [u8]) -> Int {
  if text.starts_with("\u{2028}") or text.starts_with("\u{2029}") { return 3 }
  if text.starts_with("\r\n") { return 2 }
  if text.starts_with("\r") or text.starts_with("\n") { 1 } else { 0 }
}

// The text as it's read from left to right, with an LF for each ending and all else as it was.
spec fn ended_by_lf(text: [u8]) -> [u8] {
  decreases text.size

  first = text.first() else return []
  size = ending_size(text)
  if size > 0 { ['\n'] + ended_by_lf(text[size..]) } else { [first] + ended_by_lf(text[1..]) }
}

// Turns each line ending into one LF. CR LF goes first, so that it isn't taken for two.
pub fn with_lf_endings(text: Str) -> Text {
  claim result == ended_by_lf(text) by { replacing_ends_lines(text) }

  text.replace("\r\n", "\n").replace("\r", "\n").replace("\u{2028}", "\n").replace("\u{2029}", "\n")
}

pub fn parse(text: Str) -> Song {
  claim result.lines.size == with_lf_endings(text).lines().size
  claim every at, line in with_lf_endings(text).lines() { is_read_from(result.lines[at], line) }

  Song { lines: with_lf_endings(text).lines().map(parse_line) }
}

pub fn parse_line(text: Str) -> Line {
  claim is_read_from(result, text)

  var lyric = "", changes = List<Change>(), rest = text
  while rest.cut(']') is (before_close, some(after_close)) {
    spec done = text.size - rest.size

    invariant done >= 0 and rest == text.bytes[done..] and (done == 0 or text[done - 1] == ']')
    invariant are_in_order(changes, lyric.size) and done == lyric.size + typed_size(changes)
    invariant as_typed(lyric, changes) == text.bytes[..done]
    invariant every close in 0..done {
      if closes_chord(text, close) { closing_brackets(changes).has(close) }
    }

    spec end = done + before_close.size

    // A chord begins at the nearest bracket, so that "[Intro: [G]]" has one.
    if before_close.cut_last('[') is (words, some(name)) and chord.parse(name) is some(found) {
      proof words_stay_last(lyric, changes, words)
      prove text.bytes[..end + 1] == text.bytes[..done] + words.bytes + ['['] + name.bytes + [']']
      lyric.add(words)
      changes.push(Change { at: lyric.size, name, chord: found })
    } else {
      prove not closes_chord(text, end)
      proof words_stay_last(lyric, changes, before_close.bytes + [']'])
      lyric.add("{before_close}]")
    }

    rest = after_close
  }

  lyric.add(rest)
  Line { lyric, changes }
}
