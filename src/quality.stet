// The part of a chord's name that follows its root, such as "m7b5". Only known words are accepted
// there, which is what tells [Bm] and [Cadd9] from [Bridge] and [Coda].

// Which pitches sound, by their semitones above the root. Cmaj7, CM7 and CΔ have the same ones.
pub type Tones = [Bool; 12]

// The three notes that a chord is built on. `third` and `fifth` are their distances from the root
// on the line of fifths.
pub table Triad | third: Int? | fifth: Int {
  major         | 4           | 1
  minor         | -3          | 1
  diminished    | -3          | -6
  augmented     | 4           | 8
  thirdless     | none        | 1
}

pub fn triad_of(tones: Tones) -> Triad {
  // With both thirds, as in C7#9, the chord is major. A plain fifth outweighs an altered one.
  claim (result is :major | :augmented) == tones[4]
  claim (result is :thirdless) == not (tones[3] or tones[4])
  claim (result is :augmented) == (tones[4] and tones[8] and not tones[7])
  claim (result is :diminished) == (tones[3] and tones[6] and not (tones[4] or tones[7]))

  if tones[4] {
    if tones[8] and not tones[7] { :augmented } else { :major }
  } else if tones[3] {
    if tones[6] and not tones[7] { :diminished } else { :minor }
  } else {
    :thirdless
  }
}

// The distance on the line of fifths to a flat or sharp fifth that replaces the plain one.
pub fn altered_fifth(tones: Tones) -> Int? {
  if tones[7] { none } else if tones[6] { -6 } else if tones[8] { 8 } else { none }
}

pub fn has_diminished_7(tones: Tones) -> Bool {
  triad_of(tones) is :diminished and tones[9] and not (tones[10] or tones[11])
}

// A word asks for the major seventh, as Δ does, or for a plain one, as 7 and 9 do. Which note a
// plain one is depends on the rest of the name, so `sevenths_of` decides that.
type Seventh = plain | major

// A note that a word `adds` is always in the chord. One that it only `implies`, as 13 does the
// ninth, is left out if any word `removes` it. So sus4 takes the third out of m7, but not the #9
// out of 7#9. A word that `opens` can only come first. A word's spellings are separated by spaces.
table Word | spellings: Str | adds: [Int] | implies: [Int] = [] | removes: [Int] = []
    | seventh: Seventh? = none | opens: Bool = false {
  minor           | "m mi min -"                 | []           | [3]    | [4]    | _      | true
  minor_9         | "-9"                         | []           | [3, 2] | [4]    | :plain | true
  minor_13        | "-13"                        | [9]          | [3, 2] | [4]    | :plain | true
  diminished      | "dim ° º"                    | [6]          | [3]    | [4, 7] | _      | true
  diminished_7    | "o7"                         | [6]          | [3]    | [4, 7] | :plain | true
  half_diminished | "ø Ø"                        | [6]          | [3]    | [4, 7] | :plain | true
  power           | "5"                          | []           | _      | [4]    | _      | true
  augmented_9     | "+9"                         | [8]          | [2]    | [7]    | :plain | true
  major           | "maj Maj MAJ M"              | []
  major_7         | "ma7 #7 Δ ∆ △ ^ Δ7 ∆7 △7 ^7" | []           | _      | _      | :major
  major_9         | "ma9 Δ9 ∆9 △9 ^9"            | []           | [2]    | _      | :major
  major_11        | "ma11 Δ11 ∆11 △11 ^11"       | [5]          | [2]    | _      | :major
  major_13        | "ma13 Δ13 ∆13 △13 ^13"       | [9]          | [2]    | _      | :major
  sixth           | "6 add6 add13"               | [9]
  six_nine        | "69"                         | [9, 2]
  dominant_7      | "7"                          | []           | _      | _      | :plain
  ninth           | "9"                          | []           | [2]    | _      | :plain
  eleventh        | "11"                         | [5]          | [2]    | _      | :plain
  thirteenth      | "13"                         | [9]          | [2]    | _      | :plain
  second          | "2"                          | [2]          | _      | [4]
  fourth          | "4"                          | [5]          | _      | [4]
  suspended_2     | "sus2"                       | [2]          | _      | [3, 4]
  suspended_4     | "sus4 sus"                   | [5]          | _      | [3, 4]
  suspended_2_4   | "sus24"                      | [2, 5]       | _      | [3, 4]
  added_9         | "add9 add2"                  | [2]
  added_flat_9    | "addb9"                      | [1]
  added_sharp_9   | "add#9"                      | [3]
  added_11        | "add11 add4"                 | [5]
  flat_5          | "b5 -5"                      | [6]          | _      | [7]
  sharp_5         | "#5 +5 + aug"                | [8]          | _      | [7]
  flat_9          | "b9 -9"                      | [1]          | _      | [2]
  sharp_9         | "#9 +9"                      | [3]          | _      | [2]
  sharp_11        | "#11 +11 #4 add#11 add#4"    | [6]
  flat_13         | "b13 -13 b6 addb13 addb6"    | [8]
  altered         | "alt"                        | [1, 3, 6, 8] | _      | [7]    | :plain
  no_third        | "no3 no3rd omit3 omit3rd"    | []           | _      | [3, 4]
  no_fifth        | "no5 no5th omit5 omit5th"    | []           | _      | [7]
  footnote        | "*"                          | []
}

const all_spellings: List<(Text, Word)> =
  Word.all.flat_map(word => word.spellings.words().map(spelling => ("{spelling}", word)))

// Other ways to write a part of a word, each with the way that the table has it.
const variants: List<(Text, Text)> = [
  ("♭", "b"),
  ("♯", "#"),
  ("–", "-"),
  ("−", "-"),
  ("Min", "min"),
  ("Dim", "dim"),
  ("Aug", "aug"),
  ("Sus", "sus"),
  ("Add", "add"),
  ("add ", "add"),
  ("no ", "no"),
  ("omit ", "omit"),
]

fn in_plain_spelling(quality: Str) -> Text {
  var plain: Text = quality
  for (variant, usual) in variants {
    if plain.contains(variant) { plain = plain.replace(variant, usual) }
  }

  plain
}

// Reads the longest word that `text` begins with, and returns it with the rest of the text. A tie
// goes to the earlier row, so that C-9 is a minor ninth and C7-9 has a flat ninth.
fn read_word(text: Str, is_first: Bool) -> (Word, Str)? {
  first_byte = try text.get(0)
  var found: Word? = none, size = 0
  for (spelling, word) in all_spellings {
    // Testing one byte first is quicker, and rules out nearly all of them.
    if spelling[0] != first_byte or (word.opens and not is_first) { continue }
    if spelling.size > size and text.starts_with(spelling) {
      found = word
      size = spelling.size
    }
  }

  word = try found

  // A number is never two words, or [B52] would be a chord.
  if text[size - 1].is_digit() and text.get(size) is some('0'..='9') { return none }
  (word, text[size..])
}

// What comes before a word. A comma may have spaces after it, or be just spaces.
type Separator = nothing | parenthesis | comma | slash

// Reads any separator that `text` begins with, and returns it with the rest of the text.
fn read_separator(text: Str, is_in_parentheses: Bool) -> (Separator, Str) {
  match text.get(0) {
    some('(') => (:parenthesis, text[1..])
    some(',' | ' ') if is_in_parentheses => (:comma, text[1..].trim_start())
    some('/') => (:slash, text[1..])
    else => (:nothing, text)
  }
}

// A number that's listed adds only its own note, so C9 has a seventh, and C6(9) and C6/9 don't.
// That's true of a 4 only after a slash, so C/4 keeps its third, and C(4) is suspended.
table when_listed(word: Word, separator: Separator) -> Word {
  _           | :nothing => word
  :ninth      | _        => :added_9
  :eleventh   | _        => :added_11
  :thirteenth | _        => :sixth
  :fourth     | :slash   => :added_11
  _           | _        => word
}

// Splits a quality into words, some of which may be listed in parentheses or after slashes, as in
// "7(b9,#11)" and "m/maj7".
fn read_words(quality: Str) -> List<Word>? {
  var words = List<Word>(), rest = quality, depth = 0
  while not rest.is_empty() {
    (separator, from_word) = read_separator(rest, is_in_parentheses: depth > 0)
    if separator is :parenthesis { depth += 1 }
    (word, after) = try read_word(from_word, is_first: words.is_empty() and separator is :nothing)
    words.push(when_listed(word, separator))
    rest = after
    while depth > 0 and rest.starts_with(")") {
      depth -= 1
      rest = rest[1..]
    }
  }

  if depth == 0 { words } else { none }
}

// A name can say minor and still have no third, as m7sus4 does.
pub data Meaning { tones: Tones, says_minor: Bool }

// Returns none if `quality` isn't part of a chord's name.
pub fn meaning_of(quality: Str) -> Meaning? {
  claim if result is some(meaning) and meaning.says_minor { not meaning.tones[4] }

  words = try read_words(in_plain_spelling(quality))
  Meaning {
    tones: tones_of(words),
    says_minor: words.first() is some(:minor | :minor_9 | :minor_13),
  }
}

// A name can have two sevenths, as dim7(maj7) does.
data Sevenths { diminished: Bool, minor: Bool, major: Bool }

// Each "maj" turns one plain seventh into the major one, as in maj9 and 7M. Any plain one that's
// left is the diminished seventh in a diminished chord. In any other it's the minor seventh, which
// gives way to a major one, so 7(maj7) is maj7.
fn sevenths_of(words: [Word]) -> Sevenths {
  plain_count = words.count(word => word.seventh is some(:plain))
  maj_count = words.count(word => word is :major)
  major = words.any(word => word.seventh is some(:major)) or (plain_count > 0 and maj_count > 0)
  has_plain_left = plain_count > maj_count
  if words.first() is some(:diminished | :diminished_7) {
    Sevenths { diminished: has_plain_left, minor: false, major }
  } else {
    Sevenths { diminished: false, minor: has_plain_left and not major, major }
  }
}

// The passes go from the weakest column to the strongest, so that a note is removed only if it was
// implied, and the order of the words makes no difference.
fn tones_of(words: [Word]) -> Tones {
  claim if words.any(word => word.removes.has(4)) { not result[4] }

  var tones = [false; 12]
  for tone in [0, 4, 7] { tones[tone] = true }
  for word in words {
    for tone in word.implies { tones[tone] = true }
  }

  for at, word in words {
    invariant if words[..at].any(done => done.removes.has(4)) { not tones[4] }

    for tone in word.removes { tones[tone] = false }
  }

  for word in words {
    invariant if words.any(other => other.removes.has(4)) { not tones[4] }

    for tone in word.adds { tones[tone] = true }
  }

  sevenths = sevenths_of(words)
  if sevenths.diminished { tones[9] = true }
  if sevenths.minor { tones[10] = true }
  if sevenths.major { tones[11] = true }
  tones
}
