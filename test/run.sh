#!/bin/sh
# Tries the built program, $PROGRAM, on real files and pipes, and on songs far longer than any that's
# sung. It runs in an empty folder.
set -eu

repeat() { yes "$2" | head -n "$1"; }
expect() { [ "$1" = "$2" ] || { echo "$3: expected '$2', but got '$1'"; exit 1; }; }

line='A[G]mazing [G7]grace, how [C]sweet the [G]sound '
echo "$line" | "$PROGRAM" --to Bb --knows G,C,D --width 24 > out
cat > expected <<'SHEET'
Key: Bb (from G)
Capo: fret 3 (play in G)
Unfamiliar shapes: G7

 G      G7         C
Amazing grace, how sweet
    G
the sound
SHEET
diff expected out

code=0
"$PROGRAM" missing.txt > out 2> err || code=$?
expect "$code" 1 "the exit code for a missing song"
grep -q 'no such file' err

if [ -c /dev/full ]; then
  code=0
  echo "$line" | "$PROGRAM" > /dev/full 2> err || code=$?
  expect "$code" 1 "the exit code for a sheet that can't be written"
  grep -q 'the sheet is incomplete' err

  code=0
  echo '[G C]' | "$PROGRAM" --by 2 > /dev/full 2> err || code=$?
  expect "$code $(grep -c . err)" "1 1" "the exit code and messages for a lost sheet with a warning"

  echo '[G C]' | "$PROGRAM" --by 2 > out 2> /dev/full
  expect "$(cat out)" '[G C]' "the sheet when its warning can't be written"
fi

# Many lines, and then the same words on one line.
repeat 50000 "$line" > many_lines
tr -d '\n' < many_lines > one_line
for song in many_lines one_line; do
  "$PROGRAM" "$song" --by 3 --knows G,C,D > out
  expect "$(tail -n +5 out | wc -w | tr -d ' ')" 500000 "the words and chords of $song"
  expect "$(awk 'length > 80' out)" "" "the overlong rows of $song"
done

# The same songs for a beginner, who has every G7 replaced.
for song in many_lines one_line; do
  "$PROGRAM" "$song" --by 3 --knows G,C,D --easy > out
  expect "$(sed -n 4p out)" "Easier shapes: G for G7" "the stand-ins of $song"
  sed 's/G7/G/g' "$song" | "$PROGRAM" | { head -n 5 out; cat; } > expected
  cmp expected out
done

# The same songs with a star on every G7, and on the one in the heading.
for song in many_lines one_line; do
  "$PROGRAM" "$song" --by 3 --knows G,C,D --mark > out
  expect "$(grep -o '[^ ]*\*' out | uniq -c | tr -s ' ' | sed 's/^ //')" "50001 G7*" "the stars of $song"
  expect "$(awk 'length > 80' out)" "" "the overlong starred rows of $song"
done

# One endless word, with a chord on each letter.
repeat 200000 '[Am7]o' | tr -d '\n' | "$PROGRAM" > out
expect "$(grep -o Am7 out | wc -l | tr -d ' ')" 200000 "the chords of a long word"

# One endless run of chords, whose last goes with its word.
{ repeat 200000 '[Am7]'; echo 'o[G]ne'; } | tr -d '\n' | "$PROGRAM" > out
expect "$(tail -n 2 out | tr '\n' /)" "Am7 G/o---ne/" "the end of a long run"

# One line in which every word has a chord before its space, and no row has room for two.
repeat 100000 '[G] down ' | tr -d '\n' | "$PROGRAM" --width 10 > out
expect "$(paste - - < out | uniq -c | tr -s ' \t' ' ' | sed 's/^ //')" "100000 G down" "the rows of chords before spaces"

# Brackets that never hold a chord.
{ repeat 200000 '['; repeat 200000 ']'; } | tr -d '\n' > brackets
"$PROGRAM" brackets | tr -d '\n' | cmp - brackets
"$PROGRAM" brackets --by 2 2> err | tr -d '\n' | cmp - brackets
expect "$(cat err)" "songsheet: no chords in brackets were found" "the warnings for empty brackets"

# Many warnings, from lines that end with CR, and then from one line.
repeat 100000 '[G]la [G C] ' | tr '\n' '\r' > many_lines
tr -d '\r' < many_lines > one_line
warning="[G C] isn't a chord, so it stays as written"
"$PROGRAM" many_lines --by 2 > out 2> err
seq 100000 | sed "s/.*/songsheet: line &: $warning/" | cmp - err
"$PROGRAM" one_line --by 2 > out 2> err
repeat 100000 "songsheet: line 1: $warning" | cmp - err
