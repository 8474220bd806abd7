# Notes

## Open questions
- Does `C7(maj7)` have both sevenths, as `Cdim7(maj7)` does? For now it's Cmaj7, since songbooks write
  `Cm7(maj7)` and `Cm9(maj7)` for chords that have only the major one.

## Rules that always hold
1. Each chord starts above its own syllable, even after the line is wrapped.
2. A chord never touches the next chord.
3. None of my words or chords is lost or reordered, and a bracketed word that isn't a chord stays as
   I wrote it. With `--easy`, a stand-in takes its chord's place, even if that repeats a chord.
4. Every root and bass note moves by the same number of semitones, and the rest of the chord's name
   stays the same. The one exception is a stand-in, which may drop the bass and has its own name.
5. Shifted chords are spelled to suit the new key, and never with a double sharp or flat.
6. The shapes that I'm shown sound in the key that I asked for. The capo is never above the limit,
   and no fret within the limit leaves me fewer unfamiliar shapes. With `--easy`, they're counted
   once the stand-ins are in, and no fret leaves as few with fewer shapes replaced.
7. No line is wider than the page, unless a single chord or letter is.
8. A song gives the same sheet and warnings, whichever of the five line endings it's saved with.
9. A warning never changes the sheet or the exit code.
10. A stand-in is a shape that I know, on its chord's root, and adds no note except a third to a chord
    that had none. If that chord's bass is a major or minor third, the other third is never added.
    A chord that I know is never replaced, and nor is any chord without `--easy`.
11. With `--mark`, a star is added to a chord on the sheet just when its shape is listed as unfamiliar,
    and to each name in that list. Nothing else gets one, and nothing does without `--mark`.
12. The key, the capo, the stand-ins and the warnings are the same with or without `--mark`.
13. A word that fits on a row with its own chords is never cut.
14. A chord with a space or the line's start before it (or before its run), and spaces and then a word
    after it, shares that word's row whenever the chord, the spaces and the word fit on a row by
    themselves. This doesn't apply if the word has a chord on its first letter.
15. A chord that's named as minor never gets a major stand-in, unless its bass is the major third.
    One shape has one stand-in throughout a song, whatever its names.
16. Two names, such as A#m7 and Bbmin7, are one shape just when their root, bass and notes are the same.

## Other rules
- A bracket holds one chord, with a capital root and bass.
- A chord that's followed by a space is set above that space. Of several chords in a row, the last
  gets the syllable.
- Where chords need room, words move apart, and a gap between two letters of a word is filled with
  hyphens, except in wide scripts such as Chinese and Korean.
- Rows end between words. A word that's wider than the page is cut where a chord starts, or else at
  the edge. An indent is kept on a line's first row, if the first word fits after it.
- Where a run of chords and its word don't fit on one row, the run is broken, and its last chord goes
  with the word.
- An em, thin or Japanese space ends a word, and is printed as one or two plain spaces. A no-break
  space doesn't end one.
- A row of chords with no words gets an empty line below it if words with no chords come next.
- Tabs stop at every eighth column of the words, and one in a chord's name is a space. Other control
  characters and direction marks are shown as �.
- A warning shows a tab as one space, and any other control character or direction mark as �.
- For a warning, a bracket's text is cut at all of Unicode's white space, which includes no-break spaces
  and form feeds, and at the zero-width spaces U+200B and U+FEFF.
- Chords stay as they were written unless there's a `--to`, a `--by` or a capo. `--by 0` respells them.
- `--by` and the capo choose Db, F#, Ebm and G#m over C#, Gb, D#m and Abm, and a whole octave keeps
  the key's name. `--to` takes the key as given, but one such as A#, which needs double signs, becomes Bb.
- Outside the key, a white piano key has its plain name, and a black one is spelled to keep its chord
  near the key: in C major, Bb and Ab, but C#m and G#dim.
- A bass that's the chord's third or fifth is spelled as that, as in C#/E# and A7b5/Eb, unless it
  needs a double sign.
- A shifted F#b5 is printed with parentheses, as G(b5), since Gb5 is another chord.
- An unfamiliar shape counts once, however often it's played.
- A name has every note that it asks for, in whichever order: E7#9sus4 keeps its sharp ninth, and Csus2(b9)
  its second. A b9 or #9 replaces only the ninth that comes with a 9, 11 or 13, as in C13b9.
- Cdim7(maj7) has both sevenths, while Cdim(maj7) and Cdim7M have only the major one.
- A 9, 11 or 13 in parentheses or after a slash adds just that note, so C(9) is Cadd9, and C7(13) is
  C13 without its ninth. C2 and C4 are suspended, but Cm2 and Cm4 keep their third.
- The heading names each unfamiliar shape by its first chord, printed as a shifted one would be. So a
  sheet that isn't shifted may have A♯ or F#b5 where its heading has A# or F#(b5).
- A stand-in has the first name that `--knows` gives its shape, printed as a shifted one would be, so
  F#b5 is shown as F#(b5). A bass on the root counts as none, so G/G may stand in wherever G may.
- Where chords stay as written, each stand-in follows its own chord, so A#7 and Bb7 become A# and Bb.
  The heading has the first.
- A `-` after the root says minor, except in C-5, which is C(b5).
- A bass is a third above its root by its pitch, however it's spelled, so Asus2/Db takes A too.
- The star from `--mark` follows the whole name, as in D/F#*, and counts as part of its chord when the
  words are spaced and wrapped.
- A star that's typed in a name is part of that name, in the song and in `--knows`. It stays on a known
  chord, on a stand-in and in the heading, and `--mark` adds its own after it.
- There's a heading only with `--to`, `--by` or `--knows`, and a song with no chords needs `--from` too.
