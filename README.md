# songsheet

songsheet is a command for the leader of a singalong. You keep your lyrics with each chord in brackets, just
before the syllable where it changes, and it prints them with the chords above the words. It can shift a song
to a key that suits the singers, and choose the capo position that leaves your guitarist the fewest
unfamiliar shapes.

## Print a song
Build the program with `stet release -o out/songsheet`. Then give it a song in a UTF-8 file, such as
songs/amazing-grace.txt, or on standard input. This shifts a line to B flat, for a guitarist who knows three
shapes:

    $ echo 'A[G]mazing [G7]grace, how [C]sweet the [G]sound' | out/songsheet --to Bb --knows G,C,D
    Key: Bb (from G)
    Capo: fret 3 (play in G)
    Unfamiliar shapes: G7

     G      G7         C         G
    Amazing grace, how sweet the sound

The singers hear B flat, and the sheet shows the shapes to play behind the capo. Without `--knows`, it shows
the chords as they sound. The song's own key is a guess, so check it in the heading.

## How far to trust it
It's proved that no word or chord is lost, that each chord starts above its own syllable and never touches
the next, that all the chords move by the same amount and are spelled for the new key, and that no allowed
fret leaves fewer unfamiliar shapes.

Telling what a chord's name means and guessing the song's key are only tested, and the proofs rely on both.
So a chord that isn't recognized stays in the old key, one that's misread counts as the wrong shape, and a
wrong guess can shift the whole song by the wrong amount. The last two sections have the full lists.

## Options
| Option | What it does |
|-|-|
| `-t`, `--to KEY` | Shifts the song to a key, such as `D`, `Bb` or `F#m`. |
| `-b`, `--by SEMITONES` | Shifts it up, or down if the number is negative. |
| `-f`, `--from KEY` | Gives the key that it's written in. Use it if the heading shows a wrong guess. |
| `-k`, `--knows CHORDS` | Lists the shapes that the player knows, with commas or spaces between them. |
| `-e`, `--easy` | Replaces chords with stand-ins that the player knows. It needs `--knows`. |
| `-m`, `--mark` | Prints `*` after each chord whose shape is unfamiliar. It needs `--knows`. |
| `--max-capo FRET` | Keeps the capo at or below a fret, from 0 to 11. The default is 7. |
| `-w`, `--width COLUMNS` | Sets the page's width. The default is 80. |

The program exits with 1 if the song can't be read or the sheet can't be written, and with 2 for a mistake
in the options.

## Writing a song
songsheet reads chords such as `F#m7b5`, `E♭maj9`, `C6/9`, `A7sus4`, `C7(b9,#11)`, `Em/maj7`, `G(no3rd)`, `Bø`
and `D/F#`. Anything else in brackets, such as `[Bridge]` or `[N.C.]`, stays among the words and isn't shifted.
Lines may end with any mix of LF, CR LF, CR, U+2028 and U+2029.

With `--to`, `--by` or `--knows`, a bracket that isn't a chord but seems to hold one, such as `[G C D]` or
`[D/f#]`, gets a warning on standard error. So does a song with no chords in brackets.

## Help for a beginner
With `--easy`, a chord that the player doesn't know gives way to a stand-in from `--knows`. With `--mark`,
any that's still unfamiliar has a star, so that the player sees it coming:

    $ echo '[G]Amazing [G7/B]grace, how [Bm]sweet the [Dsus4]sound' | out/songsheet -f G -k G,C,D -e -m
    Key: G
    Capo: none
    Unfamiliar shapes: Bm*
    Easier shapes: G for G7/B, D for Dsus4

    G       G          Bm*       D
    Amazing grace, how sweet the sound

A stand-in is a simpler chord of the same kind on the same root. As a last resort, a chord with no third
takes the plain major or minor one. NOTES.md has the exact rules for stand-ins, spelling, wrapping and
warnings.

## Limits
- A short loop of chords can mislead the guess of the key. Gmaj7 Cmaj7 is taken to be in C, so `--to` shifts
  it by the wrong amount, and `--by` spells it for the wrong key. Give `--from` to put that right.
- A song that changes key is shifted and spelled as if it had one key, and its own "Capo 2" line is just words.
- A shift can't turn a minor song into a major one, or back. For a minor song, write `--to Dm` and not `--to D`.
- A warning is a guess. The label `[Part A]` gets one, while `[Co]` and `[am]` stay in the old key without one.
- `[A]` is a chord even when it's alone on a line, so write such a label without brackets.
- `Bbb5` is a power chord on B double flat, and `Ebb9` is on E double flat. For a flat fifth or ninth, write
  `Bb(b5)` or `Eb(b9)`.
- Knowing D doesn't cover D7 or D/F#. List each shape in `--knows`, or give `--easy` to play D for them.
- A star that's typed in a name, in the song or in `--knows`, stays a part of it wherever it's printed. So a
  known `G*` looks marked, and `--mark` shows an unfamiliar one as `G**`. Leave the stars off when you copy
  names from the heading into `--knows`.
- Spelling favors plain names, so F# minor has F#m/F and Fdim where a theory book has F#m/E# and E#dim.
- A hyphen doesn't end a word, so a long hyphenated word is cut like any other.
- Right-to-left songs aren't supported, since a terminal that reverses the words moves them from their chords.

## What's proved
Each step is proved by itself, for every input on which it finishes, and none rests on a check at run time.
`stet prove --list-claims` prints the claims.

- **Reading.** Each of the five line endings ends one line, and nothing else does. Every bracket that holds a
  chord's name is taken out as a chord, and putting those back gives the line as it was typed.
- **Shifting.** Apart from stand-ins, every root and bass moves by the same number of semitones, and the
  words, the chords' places and their kinds don't change. Played with any capo, the song sounds in the key that
  was asked for.
- **Spelling.** With no shift and no capo, chords stay as they were written. Otherwise each root and bass is
  spelled by the rules in NOTES.md for the key that's played, and never with a double sign. Each chord's name
  would be read back as that same chord.
- **The capo.** It's never above the limit, no fret within the limit leaves fewer unfamiliar shapes, and a tie
  goes to the lowest. With `--easy`, shapes are counted once the stand-ins are in, and a tie goes first to the
  fret where the fewest are replaced.
- **Stand-ins.** With `--easy`, each unknown chord gets any stand-in that the rules in NOTES.md pick, and no
  other chord is ever replaced. A stand-in is a known shape on the chord's root. Leaving the bass aside, it adds
  no note except a missing third, and never one that clashes with a third in the bass. A chord that's named as
  minor is never played with a major third, unless that's its bass.
- **The heading and the stars.** The heading names the keys and the fret, and lists each unfamiliar shape and
  each replaced one just once. A star is added to just those chords whose shapes are unfamiliar, and to their
  names in the heading.
- **The page.** No letter or chord is lost or reordered. A chord is printed directly above the letter that it
  was written before, unless the line ends there or the next chord is on the same letter. Chords never touch,
  and only a row's first letter or chord can pass the edge. A word that fits on a row with its chords is never
  cut. If it doesn't start with a chord, a lone one before it, as in `gently [G7] down`, shares its row whenever
  the two fit on one.
- **Warnings.** They're printed only after the whole sheet is written, by a run that exits with 0. No warning,
  and no letter or name on the sheet, has an ASCII control character.

## What's only tested
The tests have examples, and compare generated songs' sheets with the slow models in src/models. Run them
with `stet test --scripts`. They alone cover:

- which names are chords or keys, which notes a name stands for, which names say minor, and that the rest of a
  name, such as `min7`, keeps the form in which it was typed
- the guess of the key
- the choice of a sharp or a flat for a bass that's outside the scale, and isn't the chord's third, fifth or
  seventh
- that columns line up on a screen, where a terminal may disagree with Unicode's widths, most of all for emoji
- which characters are spaces, where tabs stop, and what's shown for a control character
- that words move apart no further than their chords need, and which gaps get hyphens
- that a row is filled before it's wrapped, and where a run of chords or an overlong word is broken
- which warnings a song gets, and their line numbers
- reading the options and the file, passing the song from step to step, error messages and exit codes
- that the command doesn't crash or hang on damaged input or very long songs
