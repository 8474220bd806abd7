import ./song

// Prints each argument without its chords.
fn main() {
  for text in Env.args() {
    for line in song.parse(text).lines { Console.print(line.lyric) }
  }
}
