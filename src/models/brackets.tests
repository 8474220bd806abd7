// A model of the warnings. It makes up songs that are full of brackets, and says which need one. It
// uses none of the program's code.

type Role = name | word | cut | bracket

// No two names or words make a chord's name when they're joined.
pub table Token     | text: Str | role: Role {
  short_chord       | "G"       | :name
  long_chord        | "F♯m7b5"  | :name
  label             | "Bridge"  | :word
  small_note        | "f#"      | :word
  dot               | "."       | :word
  space             | " "       | :cut
  no_break_space    | "\u{a0}"  | :cut
  comma             | ","       | :cut
  slash             | "/"       | :cut
  left_parenthesis  | "("       | :cut
  right_parenthesis | ")"       | :cut
  bar               | "|"       | :cut
  colon             | ":"       | :cut
  hyphen            | "-"       | :cut
  open              | "["       | :bracket
  close             | "]"       | :bracket
}

// Puts each group in brackets. Those that are drawn inside it make nested and unmatched ones.
pub fn line_of(groups: [List<Token>]) -> List<Token> {
  groups.flat_map(group => [Token.open] + group + [Token.close])
}

pub fn text_of(tokens: [Token]) -> Text { tokens.map(token => token.text).join("") }

// A hyphen straight after the root means minor, so G- and G-/G are chords.
fn is_chord(inside: [Token]) -> Bool {
  ["G", "F♯m7b5", "G-"].any(name => text_of(inside) == name or text_of(inside) == "{name}/G")
}

fn has_lone_name(bracket: [Token]) -> Bool {
  for at in 1..bracket.size - 1 {
    is_alone = [bracket[at - 1], bracket[at + 1]].all(token => token.role is :cut | :bracket)
    if bracket[at].role is :name and is_alone { return true }
  }

  false
}

pub fn has_chord(line: [Token]) -> Bool {
  for start in 0..line.size {
    for end in start + 1..line.size {
      if line[start] is :open and line[end] is :close and is_chord(line[start + 1..end]) {
        return true
      }
    }
  }

  false
}

pub fn to_warn_of(line: [Token]) -> List<Text> {
  var found = List<Text>()
  for start in 0..line.size {
    for end in start + 1..line.size {
      inside = line[start + 1..end]
      is_bracket = line[start] is :open
        and line[end] is :close
        and inside.all(token => token.role is not :bracket)
      if is_bracket and not is_chord(inside) and has_lone_name(line[start..end + 1]) {
        found.push(text_of(line[start..end + 1]))
      }
    }
  }

  found
}
