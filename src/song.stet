// A song as its leader keeps it: lyrics with chord names in brackets.
import ./chord { Chord }

// A chord that starts `at` this byte of the lyric. `name` is how the sheet shows it.
pub data Change { at: Size, name: Text, chord: Chord }

// The lyric has had its chords taken out. The changes are in the order that they're played.
pub data Line { lyric: Text, changes: List<Change> = [] }

pub data Song { lines: List<Line> }

pub spec fn chords_in(lines: [Line]) -> [Chord] {
  last = lines.last() else return []
  chords_in(lines[..lines.size - 1]) + last.changes.map(change => change.chord)
}

pub fn Song.chords(self) -> List<Chord> {
  claim result == chords_in(@lines)

  @lines.flat_map(line => line.changes.map(change => change.chord))
}

pub fn Song.with_heading(take self, heading: [Text]) -> Song {
  Song { lines: heading.map(text => Line { lyric: text }) + [Line { lyric: "" }] + @lines }
}

pub fn parse(text: Str) -> Song { Song { lines: text.lines().map(parse_line) } }

pub fn parse_line(text: Str) -> Line {
  var line = Line { lyric: "" }, rest = text
  while rest.cut(']') is (before_close, some(after_close)) {
    // A chord begins at the nearest bracket, so that "[Intro: [G]]" has one.
    if before_close.cut_last('[') is (words, some(name)) and chord.parse(name) is some(found) {
      line.lyric.add(words)
      line.changes.push(Change { at: line.lyric.size, name, chord: found })
    } else {
      line.lyric.add("{before_close}]")
    }

    rest = after_close
  }

  line.lyric.add(rest)
  line
}
