# songsheet

Prints a song with its chords above the words, shifts it to a new key, and suggests where to put a
capo. Write each chord in brackets, just before the syllable where it changes:

    A[G]mazing [G7]grace, how [C]sweet the [G]sound

Build it with `stet release -o out/songsheet`, and give it a UTF-8 file or standard input:

    $ echo 'A[G]mazing [G7]grace, how [C]sweet the [G]sound' | out/songsheet --to Bb --width 20
    Key: Bb (from G)

     Bb     Bb7
    Amazing grace, how
    Eb        Bb
    sweet the sound

Tell it which shapes the guitarist knows, and the sheet shows the shapes to play behind the capo:

    $ echo '[Bbmaj7]A[Eb]men, [F/A]a[Bb]men' | out/songsheet --knows G,C,D,D/F#,Em
    Key: Bb
    Capo: fret 3 (play in G)
    Unfamiliar shapes: Gmaj7

    Gmaj7 C    D/F# G
    A-----men, a----men

There's a longer song to try: `out/songsheet songs/amazing-grace.txt --by -2`.

| Option | What it does |
|-|-|
| `-t`, `--to KEY` | Shifts the song to a key, such as `D`, `Bb` or `F#m`. |
| `-b`, `--by SEMITONES` | Shifts it up, or down if the number is negative. |
| `-f`, `--from KEY` | Gives the key that it's written in. Use it if the heading shows a wrong guess. |
| `-k`, `--knows CHORDS` | Lists the shapes that the player knows, with commas or spaces between them. |
| `--max-capo FRET` | Keeps the capo at or below a fret. The default is 11. |
| `-w`, `--width COLUMNS` | Sets the page's width. The default is 80. |

It reads chords such as `F#m7b5`, `E♭maj9`, `C6/9`, `A7sus4`, `C7(b9,#11)`, `Bø` and `D/F#`. Anything
else in brackets, such as `[Bridge]` or `[N.C.]`, stays among the words. It exits with 1 if the song
can't be read or the sheet can't be written, and with 2 for a mistake in the options.

## What's proved
- Every root and bass note moves by the same number of semitones, which takes the song from its old
  key to the one that was asked for, less the capo's fret. The words, the chords' places in them and
  the rest of each chord's name don't change.
- When a chord is shifted to a key, a root that's in that key's scale gets the scale's spelling. No
  other root is called E#, B#, Cb or Fb, and no root or bass gets a double sharp or flat.
- No allowed fret leaves fewer unfamiliar shapes than the chosen one, and no lower fret leaves as few.
- In the columns that the layout chooses, a chord never touches a later chord, and letters never
  overlap. Wrapping loses and reorders nothing, and only a row's first letter or chord can pass the
  page's edge.

## What's only tested
- Reading chords and keys, deciding which names are the same shape, and printing names and the heading.
- Handing each step the right things: the song's chords to the capo search, and the key of the shapes
  to the spelling when there's a capo.
- Guessing the key, which can be wrong for a song that changes key or avoids its home chord.
- The choice between a sharp and a flat for bass notes, and for roots outside the key.
- Pairing each chord with its syllable, measuring letters, choosing where rows end, and drawing the
  columns as text. A test reads generated sheets back as a singer would, to check that each chord is
  above its own letter.
