# Notes

## Rules that always hold
1. Each chord starts above its own syllable, even after the line is wrapped, and never touches the next
   chord.
2. No word or chord is lost or reordered, and a bracketed word that isn't a chord stays as it was written.
   A stand-in takes its chord's place, even if that repeats a chord.
3. Every root and bass note moves by the same number of semitones, and the rest of the chord's name stays
   the same. The one exception is a stand-in, which may drop the bass and has its own name.
4. Shifted chords are spelled to suit the new key, and never with a double sharp or flat.
5. Two names, such as A#m7 and Bbmin7, are one shape just when their root, bass and notes are the same.
   A shape counts once, however often it's played, and has one stand-in throughout a song.
6. The shapes that are shown sound in the key that was asked for. The capo is never above the limit, and no
   fret within the limit leaves fewer unfamiliar shapes. With `--easy`, they're counted once the stand-ins
   are in, and no fret leaves as few with fewer shapes replaced.
7. Only `--easy` replaces a chord, and never one that the player knows. A stand-in is a shape that they
   know, on its chord's root, and adds no note except a third to a chord that had none. That third never
   clashes with a third in the bass. A chord that's named as minor never gets a major stand-in, unless its
   bass is the major third.
8. Only `--mark` adds stars, and that's all that it does. It adds one to each name in the list of unfamiliar
   shapes, and to just the chords that have those shapes.
9. No row is wider than the page, unless a single chord or letter is.
10. Rows end between words, and a word that fits on a row with its own chords is never cut. Nor is it parted
    from its lead-in, if the two and the spaces between them fit on a row by themselves. A lead-in is a
    chord that stands alone before a word with no chord on its first letter, as in `gently [G7] down`: it
    has spaces after it, and a space or the line's start before it or before its run of chords.
    Where a run and its word don't fit on one row, the run is broken, and its last chord goes with the
    word. A word that's wider than the page is cut where a chord starts, or else at the edge.
11. A song gives the same sheet and warnings, whichever of the five line endings it's saved with.
12. A warning never changes the sheet or the exit code.

## Other rules
### Names
- A bracket holds one chord, with a capital root and bass.
- A name has every note that it asks for, in whichever order: E7#9sus4 keeps its sharp ninth, and Csus2(b9)
  its second. A b9 or #9 replaces only the ninth that comes with a 9, 11 or 13, as in C13b9.
- A major seventh replaces a minor one, so C7(maj7) is Cmaj7. It joins a diminished one, so Cdim7(maj7) has
  both, while Cdim(maj7) and Cdim7M have only the major one.
- A 9, 11 or 13 in parentheses or after a slash adds just that note, so C(9) is Cadd9, and C7(13) is C13
  without its ninth. C2, C4 and C(4) are suspended, but C/4, Cm2 and Cm4 keep their third.
- A name says minor by `m`, `mi`, `min` or `-` after the root, except in C-5, which is C(b5).

### Spelling
- Chords stay as they were written unless there's a `--to`, a `--by` or a capo. `--by 0` respells them.
- `--by` and the capo choose Db, F#, Ebm and G#m over C#, Gb, D#m and Abm, and a whole octave keeps the
  key's name. `--to` takes the key as given, but one such as A#, which needs double signs, becomes Bb.
- Respelled chords and their stand-ins go by the key that's played. A root in its scale has the scale's
  spelling, and any other on a white piano key has its plain name. No chord has two names for one pitch.
- In C major, the roots on black keys are Db, Eb, F#, Ab and Bb, except in C#m, G#m and diminished chords,
  which take sharps. Other keys follow that pattern, on the same steps of their scales.
- A bass that's the chord's third or fifth, even a flat or sharp fifth, is spelled as that, as in C#/E# and
  A7b5/Eb. Any other has the scale's spelling, or else a white key's plain name. On a black key outside the
  scale, the chord's seventh is spelled as that, as in Bdim7/Ab. A third, fifth or seventh that would need
  a double sign is spelled like any other bass.
- A shifted F#b5 is printed with parentheses, as G(b5), since Gb5 is another chord.

### Stand-ins
These go by each chord as it would be shown, after any shift and behind the capo.
- A stand-in has the same root, and the same bass or none. It's the same kind of chord: major, minor,
  diminished, augmented or without a third. Leaving both basses aside, it has no note that the chord lacks.
  So Em can't stand in for E7#9, nor Am7 for Am/G.
- Of several, the one with the most notes wins, not counting the bass. A tie goes to one that keeps the bass,
  and then to the first in `--knows`.
- As a last resort, a chord with a plain fifth and no third, such as Dsus4 or A5, takes the plain major or
  minor chord on its root, if the player knows that very chord. A third in the bass decides which, so
  Asus2/C# takes A. Failing that, it's the minor one if the song names the shape as minor anywhere, so E7sus4
  takes Em if the song has Em7sus4. Otherwise it's the major one just when its third is in the key's scale
  (the natural one, in a minor key), or the root is the key's fifth.
- A chord with no stand-in stays whole, and is unfamiliar.
- A bass goes by its pitch. One on the root counts as none, so G/G may stand in wherever G may, and Asus2/Db
  takes A as Asus2/C# does.
- After its root, a stand-in has the first name that `--knows` gives its shape, printed as a shifted one
  would be, so F#b5 is shown as F#(b5). Where chords stay as written, it takes its root and any bass from its
  own chord, so A#7 and Bb7 become A# and Bb.

### The heading
- There's a heading only with `--to`, `--by` or `--knows`, and a song with no chords needs `--from` too.
- It names each unfamiliar or replaced shape by its first chord, printed as a shifted name would be. So a
  sheet that isn't shifted may have A♯ or F#b5 where its heading has A# or F#(b5).

### The page
- A chord that's followed by a space is set above that space. Of several chords in a row, the last gets the
  syllable.
- Where chords need room, words move apart, and a gap between two letters of a word is filled with hyphens,
  except in wide scripts such as Chinese and Korean.
- The star from `--mark` follows the whole name, as in D/F#*, and takes room as a part of its chord.
- An indent is kept on a line's first row, if the first word fits after it.
- A row of chords with no words gets an empty line below it if words with no chords come next.
- An em, thin or Japanese space ends a word, and is printed as one or two plain spaces. A no-break space
  doesn't end one.
- Tabs stop at every eighth column of the words, and one in a chord's name or a warning is a space. Other
  control characters and direction marks are shown as �.

### Warnings
- A bracket that isn't a chord is cut at white space and each of `,` `/` `(` `)` `|` `:` `-`, and gets a
  warning if any piece is a chord's name. So `[(G)]`, `[G ]` and `[Intro: G C]` warn, and `[D.C. al Coda]`
  doesn't. White space is all of Unicode's, and the zero-width spaces U+200B and U+FEFF.
- Each such bracket gets a line with its line number, and the warning for a song with no chords comes last.
  They follow the sheet, and a run that fails prints only its error.
