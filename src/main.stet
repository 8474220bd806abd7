import ./chord

// Says which of its arguments are chords.
fn main() {
  for word in Env.args() {
    Console.print(if chord.parse(word) is some(found) { "{found}" } else { "[{word}]" })
  }
}
