// Writes chords' names from their parts, in the ways that songbooks do. It uses none of the
// program's code.

pub table Kind     | names: Str {
  major            | ""
  minor            | "m min Min - – −"
  sixth            | "6"
  minor_sixth      | "m6 -6"
  seventh          | "7"
  minor_seventh    | "m7 mi7 Min7 -7 –7"
  major_seventh    | "maj7 Maj7 M7 ma7 Δ7 ^7"
  minor_major      | "mM7 m(maj7) m/maj7 m/M7 m#7"
  major_ninth      | "maj9 ma9 Δ9"
  major_eleventh   | "maj11 ma11"
  thirteenth       | "13"
  major_thirteenth | "maj13 ma13"
  suspended        | "sus sus4 Sus4"
  both_suspended   | "sus2sus4 sus24"
  diminished       | "dim Dim °"
  augmented        | "aug Aug +"
}

// A note that's added to a chord, changed or left out.
pub table Extra | names: Str {
  flat_5        | "b5"
  sharp_5       | "#5"
  sixth         | "6,add6"
  flat_9        | "b9"
  ninth         | "9"
  sharp_9       | "#9"
  eleventh      | "11"
  sharp_11      | "#11,#4,add#11,add#4"
  flat_13       | "b13,b6,addb13,addb6"
  added_9       | "add9,add2,Add9,add 9"
  added_b9      | "addb9"
  no_third      | "no3,no3rd,no 3,omit3,omit 3rd"
  no_fifth      | "no5,no5th,omit5"
}

pub table Listing | before: Str | between: Str | after: Str {
  commas          | "("         | ","          | ")"
  spaced_commas   | "("         | ", "         | ")"
  spaces          | "("         | " "          | ")"
  inner_slashes   | "("         | "/"          | ")"
  parentheses     | "("         | ")("         | ")"
  slashes         | "/"         | "/"          | ""
}

pub table Root | text: Str | pitch: Int {
  c            | "C"       | 0
  f_sharp      | "F#"      | 6
  b_flat       | "Bb"      | 10
  b_natural    | "B♮"      | 11
}

// `variant` chooses among each part's names.
pub data Notation {
  root: Root,
  kind: Kind,
  extras: [Extra?; 3],
  listing: Listing,
  bass: Root?,
  variant: u8,
  has_music_signs: Bool,
}

fn Notation.choose(self, names: Str, separator: u8) -> Text {
  choices = names.split(separator).list()
  choices[@variant % choices.size]
}

fn Notation.signed(self, text: Str) -> Text {
  if @has_music_signs { text.replace("b", "♭").replace("#", "♯") } else { text }
}

// The part of the name between the root and the bass.
pub fn Notation.quality(self) -> Text {
  extras = @extras.filter_map(extra => extra.map(found => @choose(found.names, ',')))
  listed = "{@listing.before}{extras.join(@listing.between)}{@listing.after}"
  @signed(@choose(@kind.names, ' ') + if extras.is_empty() { "" } else { listed })
}

pub fn Notation.name(self) -> Text {
  upper = @signed(@root.text) + @quality()
  if @bass is some(bass) { "{upper}/{@signed(bass.text)}" } else { upper }
}
