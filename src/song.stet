// A song as its leader keeps it: lyrics with chord names in brackets.
import ./chord { Chord }

// A chord that starts `at` this byte of the lyric. `name` is how the sheet shows it.
pub type Change { pub readonly at: Size, pub readonly name: Text, pub readonly chord: Chord }
  // The name that's printed is a name of the chord that's shifted and counted.
  claim if chord.parse(@name) returns named { named == @chord }
  claim @chord.is_readable()

// Puts the same kind of chord on other notes, under its new name.
pub fn Change.moved_to(self, take moved: Chord) -> Change {
  proved require moved.quality == @chord.quality and moved.tones == @chord.tones
  proved require (moved.bass is none) == (@chord.bass is none)
  claim result.at == @at and identical(result.chord, old moved)
  claim result.name == result.chord.spelling()

  name = "{moved}"
  proof chord.name_reads_back(moved, name)
  Change { at: @at, name, chord: moved }
}

// The lyric has had its chords taken out. The changes are in the order that they're played.
pub data Line { lyric: Text, changes: List<Change> = [] }

pub data Song { lines: List<Line> }

pub spec fn chords_in(lines: [Line]) -> [Chord] {
  last = lines.last() else return []
  chords_in(lines[..lines.size - 1]) + last.changes.map(change => change.chord)
}

pub fn Song.chords(self) -> List<Chord> {
  claim result == chords_in(@lines)

  @lines.flat_map(line => line.changes.map(change => change.chord))
}

pub fn Song.with_heading(take self, heading: [Text]) -> Song {
  Song { lines: heading.map(text => Line { lyric: text }) + [Line { lyric: "" }] + @lines }
}

pub fn parse(text: Str) -> Song { Song { lines: text.lines().map(parse_line) } }

pub fn parse_line(text: Str) -> Line {
  var line = Line { lyric: "" }, rest = text
  while rest.cut(']') is (before_close, some(after_close)) {
    // A chord begins at the nearest bracket, so that "[Intro: [G]]" has one.
    if before_close.cut_last('[') is (words, some(name)) and chord.parse(name) is some(found) {
      line.lyric.add(words)
      line.changes.push(Change { at: line.lyric.size, name, chord: found })
    } else {
      line.lyric.add("{before_close}]")
    }

    rest = after_close
  }

  line.lyric.add(rest)
  line
}
