# songsheet

Prints a song with its chords above the words, shifts it to a new key, and suggests where to put a
capo. Write each chord in brackets, just before the syllable where it changes:

    A[G]mazing [G7]grace, how [C]sweet the [G]sound

Build it with `stet release -o out/songsheet`, and give it a UTF-8 file or standard input:

    $ echo 'A[G]mazing [G7]grace, how [C]sweet the [G]sound' | out/songsheet --to Bb --width 20
    Key: Bb (from G)

     Bb     Bb7
    Amazing grace, how
    Eb        Bb
    sweet the sound

Tell it which shapes the guitarist knows, and the sheet shows the shapes to play behind the capo:

    $ echo '[Bbmaj7]A[Eb]men, [F/A]a[Bb]men' | out/songsheet --knows G,C,D,D/F#,Em
    Key: Bb
    Capo: fret 3 (play in G)
    Unfamiliar shapes: Gmaj7

    Gmaj7 C    D/F# G
    A-----men, a----men

There's a longer song to try: `out/songsheet songs/amazing-grace.txt --by -2`.

| Option | What it does |
|-|-|
| `-t`, `--to KEY` | Shifts the song to a key, such as `D`, `Bb` or `F#m`. |
| `-b`, `--by SEMITONES` | Shifts it up, or down if the number is negative. |
| `-f`, `--from KEY` | Gives the key that it's written in. Use it if the heading shows a wrong guess. |
| `-k`, `--knows CHORDS` | Lists the shapes that the player knows, with commas or spaces between them. |
| `-e`, `--easy` | Replaces chords with stand-ins that the player knows. It needs `--knows`. |
| `-m`, `--mark` | Prints `*` after each chord whose shape is unfamiliar. It needs `--knows`. |
| `--max-capo FRET` | Keeps the capo at or below a fret, from 0 to 11. The default is 7. |
| `-w`, `--width COLUMNS` | Sets the page's width. The default is 80. |

It reads chords such as `F#m7b5`, `E♭maj9`, `C6/9`, `A7sus4`, `C7(b9,#11)`, `Em/maj7`, `G(no3rd)`,
`Bø` and `D/F#`. Anything else in brackets, such as `[Bridge]` or `[N.C.]`, stays among the words and
isn't shifted. It exits with 1 if the song can't be read or the sheet can't be written, and with 2
for a mistake in the options.

A chord that's typed with spaces around it, as in `gently [G7] down`, is set above the space after it.
It wraps with the next word if the two fit on a row, unless that word starts with a chord of its own.

A line ends with LF, CR LF, CR, U+2028 or U+2029, and a song may mix them.

## Easier shapes
With `--easy`, a chord that the player doesn't know gives way to a stand-in from `--knows`:

    $ echo '[G]Amazing [G7/B]grace, how [Cmaj7]sweet the [Dsus4]sound' | out/songsheet -k G,C,D -e
    Key: G
    Capo: none
    Unfamiliar shapes: none
    Easier shapes: G for G7/B, C for Cmaj7, D for Dsus4

    G       G          C         D
    Amazing grace, how sweet the sound

These rules apply to each chord as it would be shown, after any shift and behind the capo:

- A stand-in has the same root, and the same bass or none. It's the same kind of chord: major, minor,
  diminished, augmented or without a third. Leaving both basses aside, it has no note that the chord
  lacks. So Em can't stand in for E7#9, nor Am7 for Am/G.
- Of several, the one with the most notes wins, not counting the bass. A tie goes to one that keeps the
  bass, and then to the first in `--knows`.
- If there's none, a chord with a plain fifth and no third, such as Dsus4 or A5, takes the plain major or
  minor chord on its root, if the player knows that very chord. A bass that's a major or minor third above
  the root decides which, so Asus2/C# takes A, and Gsus4/Bb takes Gm. Failing that, a name that says minor
  (by `m`, `mi`, `min` or `-` after the root) decides, so Em7sus4 takes Em. One shape has one stand-in, so
  E7sus4 takes Em too if the song has Em7sus4 anywhere. Otherwise it's the major one if its third is in the
  scale of the key that's played (the natural one, in a minor key), or if the root is that key's fifth.
- A chord with no stand-in stays whole, and is listed as unfamiliar.

A stand-in's root and bass are spelled like the sheet's other chords, and the rest of its name is as in
`--knows`. The capo goes where the fewest unfamiliar shapes are left once the stand-ins are in. A tie goes
to the fret where the fewest shapes are replaced, and then to the lower.

## Stars
With `--mark`, each chord whose shape is unfamiliar has a star, so that the player sees it coming:

    $ echo '[G]Amazing [Em]grace, how [C]sweet the [Em]sound' | out/songsheet -f G -k G,C,D -m
    Key: G
    Capo: none
    Unfamiliar shapes: Em*

    G       Em*        C         Em*
    Amazing grace, how sweet the sound

It goes by the chord as it's shown, after any shift, capo and stand-in, so a known chord or a stand-in
never gets one. A shape has its star every time that it's played, however it's spelled, and in the
heading's list of unfamiliar shapes. The key, the capo, the stand-ins and the warnings stay the same.

## Warnings
With `--to`, `--by` or `--knows`, each bracket that isn't a chord but seems to hold one gets a line on
standard error, after the sheet:

    songsheet: line 2: [D/f#] isn't a chord, so it stays as written

The bracket's text is cut at tabs, spaces and each of `,` `/` `(` `)` `|` `:` `-`, and there's a warning
if any piece is a chord's name. So `[G C D]`, `[(G)]`, `[G ]`, `[C(dim)]` and `[Intro: G C]` warn, and
`[Bridge]`, `[N.C.]` and `[D.C. al Coda]` don't.

With the same options, a song that has no bracketed chord, such as an empty one or a finished sheet, gets
this line after any others:

    songsheet: no chords in brackets were found

The sheet and the exit code stay the same, and a run that fails prints only its error.

## Limits
- A warning is a guess. The label `[Part A]` gets one, while `[Co]` and `[am]` stay in the old key
  without one.
- The key is guessed from the chords, and a short loop can mislead the guess: Gmaj7 Cmaj7 is taken to
  be in C, so `--to` shifts it by the wrong amount. A wrong guess also spoils the spelling under `--by`.
  Check the heading, and give `--from` if it's wrong.
- A song that changes key is shifted and spelled as if it had one key.
- A song's own "Capo 2" line is just words.
- A hyphen doesn't end a word, so a long hyphenated word is cut like any other.
- A shift can't turn a minor song into a major one, or back. For a minor song, `--to D` is refused:
  write `--to Dm`.
- Knowing D doesn't cover D7 or D/F#. List each shape in `--knows`, or give `--easy` to play D for them.
- A name may have a footnote star of its own, as in `[G*]`, and `--mark` leaves it there. So a known G*
  looks marked, and an unfamiliar one is shown as `G**`. Leave the stars off when copying names from the
  heading into `--knows`.
- `[A]` is a chord even when it's alone on a line, so write such a label without brackets.
- `Bbb5` is a power chord on B double flat, and `Ebb9` is on E double flat. For a flat fifth or ninth,
  write `Bb(b5)` or `Eb(b9)`.
- Outside the key, a white piano key has its plain name, so F# minor has F#m/F and Fdim where a theory
  book has F#m/E# and E#dim.
- Right-to-left songs aren't supported. A terminal that reverses Hebrew or Arabic moves the syllables
  out from under their chords.

## What's proved
Each step below is proved by itself, for every input on which it finishes. `stet prove --list-claims`
prints the claims.

The proofs rely on two jobs that are only tested: telling what a chord's name means, and guessing the
song's key. So a sheet can meet every rule here and still be wrong. A chord that isn't recognized stays
in the old key, one that's misread is counted as the wrong shape, and a wrong guess can shift or spell
the whole song for the wrong key.

- **Reading** (song.stet). Each of the five line endings ends one line, and nothing else does. Every
  bracket that holds a chord's name is taken out as a chord, and putting those back at their places
  gives the line as it was typed.
- **Names** (song.stet, chord.stet). Each chord's name on the sheet, shifted or not, is one that
  songsheet would read back as that same chord.
- **Shifting** (arrange.stet). Every root and bass note moves by the same number of semitones. Played
  with the capo, if there is one, the song sounds in the key that was asked for. The words, the
  chords' places in them and the kind of each chord don't change. The one exception is a chord that
  `--easy` replaces.
- **Spelling** (arrange.stet, transpose.stet). With no shift and no capo, chords stay as they were
  written, and a stand-in takes its root and any bass from its chord. Otherwise the whole song, with its
  stand-ins, is spelled for the key that it's played in:
  - No root or bass has a double sharp or flat, and no chord has two names for one pitch.
  - A root that's in the key's scale has the scale's spelling. Outside the scale, a white piano key
    has its plain name.
  - In C major, the roots on black keys are Db, Eb, F#, Ab and Bb, except in C#m, G#m and diminished
    chords, which take sharps. Other keys follow that pattern, on the same steps of their scales.
  - A bass that's the chord's third or fifth, even a flat or sharp fifth, is spelled as that, unless
    it would need a double sign.
  - Any other bass has the scale's spelling if it's in the scale, or else its plain name if it's a white
    key. On a black key outside the scale, the chord's seventh is spelled as that, as in Bdim7/Ab, unless
    it would need a double sign.
- **Stand-ins** (stand_in.stet, easy.stet, arrange.stet). With `--easy`, each chord gets the stand-in that
  the rules in "Easier shapes" pick, and stays if they pick none. A stand-in is a shape that the player
  knows, on the chord's root. Leaving the bass aside, it adds no note except a third to a chord that had
  none. It never adds a minor third over a major third in the bass, or the reverse. A chord that's named
  as minor is never played with a major third, unless that's its bass. A chord that the player knows is
  never replaced, and nor is any without `--easy`.
- **The capo** (arrange.stet, capo.stet, main.stet). It's never above `--max-capo`, or else fret 7. No fret
  within that limit leaves fewer unfamiliar shapes, and a tie goes to the lowest. With `--easy`, shapes are
  counted once the stand-ins are in, and a tie goes first to the fret where the fewest are replaced.
- **The heading** (arrange.stet). It names the keys and the capo's fret, and lists just the shapes on the
  sheet that the player doesn't know, once each. With `--easy` it also lists each replaced shape once,
  with its stand-in.
- **Stars** (star.stet, arrange.stet). A star is added to just the chords whose shapes the player doesn't
  know, and to each name in the heading's list of them. It comes straight after the name, and counts as
  part of the chord in the rules below. Nothing else in the song changes. This doesn't cover a `*` that was
  typed in a name, in the song or in `--knows`: that stays, even on a known chord or a stand-in.
- **Syllables** (cell.stet). No letter or chord is lost or reordered, and each chord is paired with
  the letter that it was written before. A chord goes without a letter only at the end of a line, or if
  the next chord is on the same one. No letter or name that's drawn has an ASCII control character.
- **Wrapping** (layout.stet). A chord and its letter start in the same column of the same row. A chord
  never touches a later chord, and letters never overlap. Nothing is lost or reordered, and only a row's
  first letter or chord can pass the page's edge. A word that fits on a row with its own chords is never
  cut. A chord that's typed before it as in `gently [G7] down` shares its row whenever the two fit on one.
- **Drawing** (sheet.stet). Each chord and letter is printed in the column that it was given. The sheet
  has every row in order, with its chords directly above its words.
- **Warnings** (main.stet, warnings.stet). They're printed only after the whole sheet has been written,
  and only by a run that goes on to exit with 0. None has an ASCII control character.

## What's only tested
- Which names are chords or keys, what signs such as ♯ and ♭ mean, which names say minor, and which
  notes a name stands for, and so which names are the same shape.
- That the rest of a name, such as `min7`, keeps the form in which it was typed.
- Guessing the key, which can be wrong for a song that changes key, begins or ends away from its home
  chord, or is only a short loop.
- The choice between a sharp and a flat for a bass that's outside the scale, and isn't the chord's
  third, fifth or seventh.
- That columns line up on a screen. The proofs take letters and their widths from the Unicode
  library, and add the widths up. A terminal may disagree, most of all about emoji.
- Which characters are spaces, where tabs stop, and what's shown for a letter or a name that has a
  control character.
- That words move apart no further than their chords need, and which gaps get hyphens.
- That a row is filled before it's wrapped and ends at the chosen place, and where a run of chords or a
  word that's too long is broken.
- Which brackets get a warning, their line numbers, and the warning for a song with no chords.
- The rest of main.stet: reading the options and the file, passing the song from each step to the
  next, which options turn stars and warnings on, messages and exit codes.
- That the command doesn't crash or hang, on damaged input or on very long songs.

Tests also read generated sheets back as a singer would (src/models/reading.tests). Their songs have several
lines, tabs, accents, wide letters and hyphens, and go through the whole command with a shift and a capo.
Others put chords' names together from their parts (src/models/notation.tests), and check their notes.
Warnings, stand-ins and stars are compared with slow models' (src/models/brackets.tests, src/models/beginner.tests),
sheets are compared with and without `--mark`, and songs are saved with each line ending.

No rule rests on a check at run time. Indexes and sums that aren't proved safe are guarded there.
