# Notes

## Open questions
- **Which key is a song in?** The spec's songs don't say. The key is guessed from the chords and
  printed at the top of a shifted sheet, and `--from` overrides it.
- **What does `--to D` mean for a song in a minor key?** It could be D minor, or a sign that the
  guess is wrong. It's refused, with a message that offers both mends.
- **Does knowing D cover D7 or D/F#?** No: they're fingered differently, so each is its own shape.
- **How high may the capo go?** Up to fret 11, which reaches every key, unless `--max-capo` is lower.

## Rules that always hold
1. Each chord starts above its own syllable, even after the line is wrapped.
2. A chord never touches the next chord.
3. None of my words or chords is lost or reordered, and a bracketed word that isn't a chord stays as
   I wrote it.
4. Every root and bass note moves by the same number of semitones, and the rest of the chord's name
   stays the same.
5. Shifted chords are spelled to suit the new key, and never with a double sharp or flat.
6. The shapes that I'm shown sound in the key that I asked for, and no other capo position leaves me
   fewer unfamiliar shapes.
7. No line is wider than the page, unless a single chord or letter is.
