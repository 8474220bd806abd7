# Reviews

## 2027-01-07, of commit 14ba9af
Two bugs, both small. Neither moves a chord off its syllable or shifts it wrongly.

### What was tried
- About 6,000 random songs against a model written for this review, with shifts, capos, `--easy`, `--mark`
  and widths from 1 to 80. It checked each chord's notes, star and syllable, the fret, the heading's lists
  and the page's edge, and found no difference. It didn't check spelling or where rows end.
- By hand: about 100 chord names and look-alike words, runs of chords, tabs, a byte order mark, Hindi, Thai,
  Korean and emoji, and the extremes of `--by` and `--width`. The key's guess, on the chords of 38 songs.
- Files through links and pipes, a folder, a file cut in mid-letter, closed input and output, and a sheet
  piped back in. Fifteen huge or odd inputs, at three widths, each took under a second.

### Bugs
**1. A word that fits the page is cut in two, if a run of chords comes straight before it.**

    $ echo '[G][Em][Cmaj7][Dsus4][D]A[G]mazing grace' | songsheet --width 24
    G Em Cmaj7 Dsus4 D
                     A
    G
    mazing grace

"Amazing" should stay whole. NOTES.md says that rows end between words, and cuts only a word that's wider
than the page. With its two chords this one takes 8 columns of 24, so the first four chords could have a
row to themselves. They get one if a space is put before `[D]`, or if the word has no second chord. It takes
a narrow page or a long run of chords.

**2. A few rare chords lose a note, and so are taken for another shape.**

    $ echo '[E7#9sus4]a [E7sus4#9]b' | songsheet -f E -k E7sus4 --mark --max-capo 0
    Key: E
    Capo: none
    Unfamiliar shapes: E7sus4#9*

    E7#9sus4 E7sus4#9*
    a        b

Both should have a star. They're two names for the same notes, so NOTES.md makes them one shape, and the
player doesn't know it. The first is taken for plain E7sus4. Likewise:
- `E7#9(no3)` counts as known with `-k 'E7(no3)'`, while `E7(no3)#9` doesn't.
- `Cdim7(maj7)` counts as known with `-k 'Cdim(maj7)'`, which lacks its diminished seventh. With
  `-k Cdim7 --easy --max-capo 0` it gets no stand-in, though README.md's rules give it Cdim7.

### For the owner to decide
These follow the rules as they're written, or are known limits, but could catch a user out.

1. **A wrong guess of the key does more than README.md's limit says.** It also misspells chords under `--by`:
   G B C Cm is taken to be in Cm, so `--by 2` gives A Db D Dm, and not A C# D Dm. And a verse that starts
   on its home chord and keeps returning to it can mislead it by ending elsewhere: G B7 C A G E G A G E is
   taken to be in E, so `--to A` puts it in C, under "Key: A (from E)". Should a close guess get a warning?
2. **More chords stay in the old key with no warning than `[Co]` and `[am]`.** So do `[Aminor]`, `[Cmajor]`,
   `[FMA7]`, `[G⁷]`, `[Gdom7]`, `[Gadd3]`, `[G.]` and the German `[H7]`. Should they be read, or warned of?
3. **A song with no bracketed chords is passed through in silence.** Pipe a finished sheet in G back in with
   `--to A`, and it comes out unchanged, with exit code 0. Add `--from G`, and "Key: A (from G)" is printed
   above the old chords. Should there be a warning that no chords were found?
4. **`--easy` can play a major chord for one that's named as minor.** In
   `[Am]a [Em7sus4]b [Em7]c [Am]d`, with `-k Am,Em,E --easy --max-capo 0`, Em7sus4 becomes E, just before Em.
   It has no third, so the key decides. Should an `m` in the name decide, as a third in the bass now does?
5. **A stand-in can have a star** (part of NOTES.md's open question). A player who learns Bm and pastes `Bm*`
   from the heading into `--knows` sees `Bm*` for Bm7 with `--easy`, under "Unfamiliar shapes: none". And a
   song with `[Em*]` and `[Em]` shows `Em**` and `Em*` for one shape.
6. **Some names are read one way where songbooks may mean another,** which changes stars and stand-ins.
   `A7/4` keeps its third, so it becomes A7 even if A7sus4 is known, though `A7(4)` and `A4/7` are suspended.
   `Dsus(2)` has a fourth too, so Dsus4 may stand in. `C5+` has no third, so knowing Caug doesn't cover it.
7. **Numbered labels are shifted,** like the `[A]` in README.md's limits, and with no warning. Of a tune's
   parts `[A1]`, `[A2]`, `[B1]` and `[B2]`, a shift from G to A leaves two, and makes chords B2 and C#2 of the
   others. `[Bbb5]` is also as the limits say: `--by 2` gives B5, where a B flat chord would go to C.

## 2027-01-07, of commit 792c15c
A second look at the same code, where the review above didn't look. No new bug. Its two bugs are still there.

### What was tried
The three models were written for this review, and were run against the released program.
- **Spelling.** 14 kinds of chord, on every root and with every bass, in all 30 keys: 65,520 chords. All but 28
  matched the model. Those have a plain fifth in the bass under an altered one, and spell it as the fifth, as
  in B7b5/F# in Db, which is fair. The model took either sign where README.md names none (see point 10).
- **Row ends, hyphens and indents.** 20,000 random lines at widths from 1 to 50 matched byte for byte. A word
  that fits was cut only after a run of chords, which is bug 1 above.
- **Warnings.** 2,000 random songs with mixed line endings and odd spaces had the right warnings and line
  numbers, and gave the same output with LF alone.
- By hand: about 50 odd or mistaken command lines, names that aren't UTF-8, UTF-16 and Latin-1 songs, a full
  disk, a closed or full standard error, non-blocking pipes, two songs in one file, and ChordPro's directives.
  A song of 200,000 lines, each with a warning, took 3 seconds and 430 MB.

### For the owner to decide
These too follow the written rules or are known limits. The numbers go on from the list above.

8. **A chord that's typed with a space after it can be wrapped away from its word.** Many songbooks are typed
   that way. The chord belongs to the space, so here G7 ends one row and "down" starts the next, with no chord.
   Should such a chord go to the next row with the word that follows?

       $ echo '[C] Row your boat, gently [G7] down the stream' | songsheet --width 26
       C                      G7
        Row your boat, gently
       down the stream

9. **A song that changes key is treated as if it had one,** as are two songs in one file.
   - If the last chorus goes up a semitone, it's misspelled even with the right `--from`. G C D G and then
     Ab Db Eb Ab, with `--from G --to E`, ends F A# C F, where a player expects F Bb C F.
   - The guess can take the later key. G C D G and then A D E F#m A, with `--to A`, isn't shifted at all. It
     starts in G under "Key: A". Should the guess favour how a song begins?
10. **A minor key's raised seventh can be spelled as a flat in the bass.** The falling line Am C/G# C/G, with
    `--by 2`, becomes Bm D/Bb D/A, while Am/G# in the same song becomes Bm/A#. Should both have A#?
11. **Pasted look-alikes stay in the old key with no warning,** like the names in point 2, but are harder to
    spot: `[Аm]` and `[С]` with Cyrillic letters, `[F＃m]` with a wide sharp, and `[G–C]` with an en dash, though
    `[G-C]` warns. So does `[Cadd(9)]`.
12. **A song's own "Capo 2" or "Key: G" line is just words.** With `--knows`, a sheet can say "Capo: none" and,
    three lines down, "Capo 2", and the heading's key leaves that capo out. Should there be a warning?
13. **Two more names may be read as another shape,** as in point 6. `Em+9`, which some books write for
    Em(add9), counts as plain Em, and so has no star. `Cadd4/2` has no third, though `Cadd2/4` keeps it.
14. **A hyphen, a dash or a zero-width space doesn't end a word.** At `--width 16`, "well-meaning-people" is cut
    as "well-meaning-peo" and "ple". Thai that marks its words with zero-width spaces is cut in mid-word too.
