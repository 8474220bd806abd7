# Reviews

## 2027-01-07, of commit 14ba9af
Two bugs, both small. Neither moves a chord off its syllable or shifts it wrongly.

### What was tried
- About 6,000 random songs against a model written for this review, with shifts, capos, `--easy`, `--mark`
  and widths from 1 to 80. It checked each chord's notes, star and syllable, the fret, the heading's lists
  and the page's edge, and found no difference. It didn't check spelling or where rows end.
- By hand: about 100 chord names and look-alike words, runs of chords, tabs, a byte order mark, Hindi, Thai,
  Korean and emoji, and the extremes of `--by` and `--width`. The key's guess, on the chords of 38 songs.
- Files through links and pipes, a folder, a file cut in mid-letter, closed input and output, and a sheet
  piped back in. Fifteen huge or odd inputs, at three widths, each took under a second.

### Bugs
**1. A word that fits the page is cut in two, if a run of chords comes straight before it.**

    $ echo '[G][Em][Cmaj7][Dsus4][D]A[G]mazing grace' | songsheet --width 24
    G Em Cmaj7 Dsus4 D
                     A
    G
    mazing grace

"Amazing" should stay whole. NOTES.md says that rows end between words, and cuts only a word that's wider
than the page. With its two chords this one takes 8 columns of 24, so the first four chords could have a
row to themselves. They get one if a space is put before `[D]`, or if the word has no second chord. It takes
a narrow page or a long run of chords.

**2. A few rare chords lose a note, and so are taken for another shape.**

    $ echo '[E7#9sus4]a [E7sus4#9]b' | songsheet -f E -k E7sus4 --mark --max-capo 0
    Key: E
    Capo: none
    Unfamiliar shapes: E7sus4#9*

    E7#9sus4 E7sus4#9*
    a        b

Both should have a star. They're two names for the same notes, so NOTES.md makes them one shape, and the
player doesn't know it. The first is taken for plain E7sus4. Likewise:
- `E7#9(no3)` counts as known with `-k 'E7(no3)'`, while `E7(no3)#9` doesn't.
- `Cdim7(maj7)` counts as known with `-k 'Cdim(maj7)'`, which lacks its diminished seventh. With
  `-k Cdim7 --easy --max-capo 0` it gets no stand-in, though README.md's rules give it Cdim7.

### For the owner to decide
These follow the rules as they're written, or are known limits, but could catch a user out.

1. **A wrong guess of the key does more than README.md's limit says.** It also misspells chords under `--by`:
   G B C Cm is taken to be in Cm, so `--by 2` gives A Db D Dm, and not A C# D Dm. And a verse that starts
   on its home chord and keeps returning to it can mislead it by ending elsewhere: G B7 C A G E G A G E is
   taken to be in E, so `--to A` puts it in C, under "Key: A (from E)". Should a close guess get a warning?
2. **More chords stay in the old key with no warning than `[Co]` and `[am]`.** So do `[Aminor]`, `[Cmajor]`,
   `[FMA7]`, `[G⁷]`, `[Gdom7]`, `[Gadd3]`, `[G.]` and the German `[H7]`. Should they be read, or warned of?
3. **A song with no bracketed chords is passed through in silence.** Pipe a finished sheet in G back in with
   `--to A`, and it comes out unchanged, with exit code 0. Add `--from G`, and "Key: A (from G)" is printed
   above the old chords. Should there be a warning that no chords were found?
4. **`--easy` can play a major chord for one that's named as minor.** In
   `[Am]a [Em7sus4]b [Em7]c [Am]d`, with `-k Am,Em,E --easy --max-capo 0`, Em7sus4 becomes E, just before Em.
   It has no third, so the key decides. Should an `m` in the name decide, as a third in the bass now does?
5. **A stand-in can have a star** (part of NOTES.md's open question). A player who learns Bm and pastes `Bm*`
   from the heading into `--knows` sees `Bm*` for Bm7 with `--easy`, under "Unfamiliar shapes: none". And a
   song with `[Em*]` and `[Em]` shows `Em**` and `Em*` for one shape.
6. **Some names are read one way where songbooks may mean another,** which changes stars and stand-ins.
   `A7/4` keeps its third, so it becomes A7 even if A7sus4 is known, though `A7(4)` and `A4/7` are suspended.
   `Dsus(2)` has a fourth too, so Dsus4 may stand in. `C5+` has no third, so knowing Caug doesn't cover it.
7. **Numbered labels are shifted,** like the `[A]` in README.md's limits, and with no warning. Of a tune's
   parts `[A1]`, `[A2]`, `[B1]` and `[B2]`, a shift from G to A leaves two, and makes chords B2 and C#2 of the
   others. `[Bbb5]` is also as the limits say: `--by 2` gives B5, where a B flat chord would go to C.
