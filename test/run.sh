#!/bin/sh
# Runs the built program on the example, and on a list far longer than any pupil's.
set -eu
example="$(dirname "$0")/../example"

"$PROGRAM" "$example/words.csv" "$example/reach.txt" --turns 2 --out books > printed
diff - printed <<'END'
stage-1.html: 19 words on 4 pages, within 1 turn
stage-2.html: 46 words on 6 pages, within 1 turn
stage-3.html: 80 words on 9 pages, within 2 turns
word-finder.html: where each word is
END
test "$(grep -c '>stop<' books/stage-3.html)" = 9

# Sorting the rows leaves the books as they were, pictures and all, but for naming a new edition.
without_editions() { sed 's/"boards, edition [0-9a-f]*"//' books/stage-*.html; }
without_editions > before
{ head -n 1 "$example/words.csv"; tail -n +2 "$example/words.csv" | sort -f; } > sorted.csv
"$PROGRAM" sorted.csv "$example/reach.txt" --turns 2 --out books > again
{ echo 'Kept 80 words in place from the last run'; cat printed; } | diff - again
without_editions | cmp before -

awk 'BEGIN {
  print "word,topic,stage,frequency,urgent"
  print "stop,,1,1,yes"
  for (i = 1; i <= 20000; i++) print "word" i ",topic" int(sqrt(i)) "," i % 6 + 1 "," int(100000 / i) ","
}' > long.csv
"$PROGRAM" long.csv "$example/reach.txt" --turns 4 --out long > printed
grep -q '^stage-6.html: 20,001 words' printed
test "$(grep -c '>word[0-9]*<' long/stage-6.html)" = 20000

# A word that's added later leaves every line of the word finder as it was.
grep '^<tr><td>word' long/word-finder.html > before
cp long/layout.json older
echo 'newcomer,topic3,1,999999,' >> long.csv
"$PROGRAM" long.csv "$example/reach.txt" --turns 4 --out long > printed
grep '^<tr><td>word' long/word-finder.html | cmp before -
grep -q '>newcomer<' long/stage-1.html

# The layout.json from before that is refused, though it has the latest date.
cp -R long restored
cp older restored/layout.json
status=0
"$PROGRAM" long.csv "$example/reach.txt" --turns 4 --out restored 2> refusal || status=$?
test "$status" = 1
grep -q '^boards: layout.json in restored is older than the books' refusal

# Taking 40 topics off needs --drop, and leaves the other words their places and their links.
grep '^<tr><td>word' long/word-finder.html | grep -v 'topic[1-4][0-9][ <]' > before
grep -v ',topic[1-4][0-9],' long.csv > swapped.csv
echo 'cat,Pets,1,999999,' >> swapped.csv
cp long/layout.json plan
status=0
"$PROGRAM" swapped.csv "$example/reach.txt" --turns 4 --out long > printed 2> refusal || status=$?
test "$status" = 1
test ! -s printed
cmp plan long/layout.json
grep -q '^boards: this list takes 2,400 taught words .*, and 2,395 more. If you mean' refusal
"$PROGRAM" swapped.csv "$example/reach.txt" --turns 4 --out long --drop > printed
test "$(grep -c '^No longer in the books: word[0-9]* (topic[1-4][0-9])$' printed)" = 2400
grep '^<tr><td>word' long/word-finder.html | cmp before -
grep -q '^<tr><td>cat</td><td>1</td><td>[^<]*Pets<' long/word-finder.html

# Every word is renamed at once, and the word finder sends us to the same squares. Repeating the run
# renames nothing.
grep '^<tr><td>word' long/word-finder.html | sed 's/<td>word/<td>term/' > before
sed -e '1s/$/,was/' -e 's/^word\([0-9][0-9]*\)\(.*\)/term\1\2,WORD\1/' swapped.csv > renamed.csv
for count in 17600 0; do
  "$PROGRAM" renamed.csv "$example/reach.txt" --turns 4 --out long > printed
  test "$(grep -c '^Renamed: word\([0-9]*\) to term\1 (topic[0-9]*)$' printed)" = "$count"
  grep '^<tr><td>term' long/word-finder.html | cmp before -
done

# A pin that's refused doesn't even make the folder.
printf 'word,topic,stage,frequency,urgent,pin\nyes,,1,1,,R1C1\n' > pinned.csv
status=0
"$PROGRAM" pinned.csv "$example/reach.txt" --turns 4 --out pinned 2> refusal || status=$?
test "$status" = 1
test ! -e pinned

# Each of 2,000 topics has five pinned words, and the word finder sends us to all their squares.
awk 'BEGIN {
  print "word,topic,stage,frequency,urgent,pin"
  print "stop,,1,1,yes,R4C6"
  print ",topic7,,,,R2C1"
  for (i = 0; i < 20000; i++) {
    n = int(i / 2000)
    print "word" i ",topic" i % 2000 "," i % 3 + 1 "," i + 1 ",," (n < 5 ? "R3C" n + 1 : "")
  }
}' > pinned.csv
for run in first later; do
  "$PROGRAM" pinned.csv "$example/reach.txt" --turns 4 --out pinned > printed
  grep -q '^Followed 10,002 pins$' printed
  followed=$(sed 's/<[^>]*>/|/g' pinned/word-finder.html | awk -F '[|]+' '$2 ~ /^word[0-9]+$/ {
    i = substr($2, 5) + 0
    if (i < 10000 && $4 ~ ("topic" i % 2000 "$") && $6 == 3 && $7 == int(i / 2000) + 1) count++
  } END { print count }')
  test "$followed" = 10000
done
