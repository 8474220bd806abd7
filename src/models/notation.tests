// A model of chords' names. It writes them from their parts, in the ways that songbooks do. It uses
// none of the program's code.

// Tones are in semitones above the root. A name asks for some `outright`, and no extra replaces
// those.
pub table Kind     | names: Str                    | tones: [Int]           | outright: [Int] = [] {
  major            | ""                            | [0, 4, 7]
  minor            | "m min Min - – −"             | [0, 3, 7]
  second           | "2 sus2"                      | [0, 2, 7]              | [2]
  minor_second     | "m2 -2 madd2"                 | [0, 2, 3, 7]           | [2]
  minor_fourth     | "m4 min4 madd4"               | [0, 3, 5, 7]
  sixth            | "6"                           | [0, 4, 7, 9]
  six_nine         | "69 6/9"                      | [0, 2, 4, 7, 9]        | [2]
  minor_sixth      | "m6 -6"                       | [0, 3, 7, 9]
  seventh          | "7"                           | [0, 4, 7, 10]
  minor_seventh    | "m7 mi7 Min7 -7 –7"           | [0, 3, 7, 10]
  major_seventh    | "maj7 Maj7 M7 ma7 Δ7 ^7"      | [0, 4, 7, 11]
  minor_major      | "mM7 m(maj7) m/maj7 m/M7 m#7" | [0, 3, 7, 11]
  ninth            | "9"                           | [0, 2, 4, 7, 10]
  minor_major_9    | "mM9 m(maj9) m/maj9"          | [0, 2, 3, 7, 11]
  major_ninth      | "maj9 ma9 Δ9"                 | [0, 2, 4, 7, 11]
  major_eleventh   | "maj11 ma11"                  | [0, 2, 4, 5, 7, 11]
  thirteenth       | "13"                          | [0, 2, 4, 7, 9, 10]
  major_thirteenth | "maj13 ma13"                  | [0, 2, 4, 7, 9, 11]
  suspended        | "sus sus4 Sus4 4"             | [0, 5, 7]
  both_suspended   | "sus2sus4 sus24"              | [0, 2, 5, 7]           | [2]
  diminished       | "dim Dim °"                   | [0, 3, 6]
  diminished_7     | "dim7 °7 o7"                  | [0, 3, 6, 9]
  diminished_9     | "dim9 °9"                     | [0, 2, 3, 6, 9]
  diminished_major | "dimM7 dim7M °Δ7 dim(maj7)"   | [0, 3, 6, 11]
  altered          | "alt 7alt"                    | [0, 1, 3, 4, 6, 8, 10] | [3]
  augmented        | "aug Aug +"                   | [0, 4, 8]
}

// A note that's added to a chord, changed or left out.
pub table Extra | names: Str                      | tone: Int? | replaces: [Int] = [] {
  flat_5        | "b5"                            | 6          | [7]
  sharp_5       | "#5"                            | 8          | [7]
  sixth         | "6,add6,13,add13"               | 9
  flat_9        | "b9"                            | 1          | [2]
  ninth         | "9"                             | 2
  sharp_9       | "#9"                            | 3          | [2]
  eleventh      | "11"                            | 5
  sharp_11      | "#11,#4,add#11,add#4"           | 6
  flat_13       | "b13,b6,addb13,addb6"           | 8
  added_9       | "add9,add2,Add9,add 9"          | 2
  added_b9      | "addb9"                         | 1
  added_sharp_9 | "add#9"                         | 3
  suspended_2   | "sus2"                          | 2          | [3, 4]
  suspended_4   | "sus4,sus"                      | 5          | [3, 4]
  major_seventh | "maj7,M7,Δ,Δ7,7M"               | 11         | [10]
  no_third      | "no3,no3rd,no 3,omit3,omit 3rd" | none       | [3, 4]
  no_fifth      | "no5,no5th,omit5"               | none       | [7]
}

pub table Listing | before: Str | between: Str | after: Str {
  commas          | "("         | ","          | ")"
  spaced_commas   | "("         | ", "         | ")"
  spaces          | "("         | " "          | ")"
  inner_slashes   | "("         | "/"          | ")"
  parentheses     | "("         | ")("         | ")"
  slashes         | "/"         | "/"          | ""
}

pub table Root | text: Str | pitch: Int {
  c            | "C"       | 0
  f_sharp      | "F#"      | 6
  b_flat       | "Bb"      | 10
  b_natural    | "B♮"      | 11
}

// `variant` chooses among each part's names.
pub data Notation {
  root: Root,
  kind: Kind,
  extras: [Extra?; 3],
  listing: Listing,
  bass: Root?,
  variant: u8,
  has_music_signs: Bool,
}

fn Notation.choose(self, names: Str, separator: u8) -> Text {
  choices = names.split(separator).list()
  choices[@variant % choices.size]
}

fn Notation.signed(self, text: Str) -> Text {
  if @has_music_signs { text.replace("b", "♭").replace("#", "♯") } else { text }
}

// The part of the name between the root and the bass.
pub fn Notation.quality(self) -> Text {
  extras = @extras.filter_map(extra => extra.map(found => @choose(found.names, ',')))
  listed = "{@listing.before}{extras.join(@listing.between)}{@listing.after}"
  @signed(@choose(@kind.names, ' ') + if extras.is_empty() { "" } else { listed })
}

pub fn Notation.name(self) -> Text {
  upper = @signed(@root.text) + @quality()
  if @bass is some(bass) { "{upper}/{@signed(bass.text)}" } else { upper }
}

// Every note that a part asks for is there, so the order of the extras makes no difference.
pub fn Notation.tones(self) -> List<Int> {
  extras = @extras.filter_map(extra => extra)
  asked_for = @kind.outright.list() + extras.filter_map(extra => extra.tone)
  kept = @kind.tones.filter(tone => not extras.any(extra => extra.replaces.has(tone)))
  Set.of(asked_for + kept).keys().sorted()
}
