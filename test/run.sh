#!/bin/sh
# Plays the built program, $PROGRAM, in an empty folder.
set -eu

expect_text() {
  grep -qF -- "$1" out || { echo "expected '$1', but got: $(tail -n 40 out)"; exit 1; }
}

# A whole game, won. The tests of swaps play the same letters.
"$PROGRAM" > out < "$(dirname "$0")/winning_letters.txt"
expect_text 'That is: Shall we have a WEDDING?'
expect_text 'P.S. I have it by heart: "I bought a button for my finger."'
expect_text 'You are engaged!'
expect_text 'no longer order vegetables'
expect_text 'You are married in June.'
expect_text 'THE END'
if grep -F 'Too few words' out; then echo 'a game that was won had the warning'; exit 1; fi

# A letter has no limit on its length. These are a megabyte each, of many sentences and of one.
for phrase in 'My heart is like a turnip.' 'a hen is a dear egg as'; do
  { echo 'You are a hen.'; yes "$phrase" | head -n 40000 | tr '\n' ' '; } | "$PROGRAM" > out
  expect_text 'Aunt Honoria blushes'
done

# This sentence begins like a greeting, and then addresses Evelyn over and over.
for name in 'Evelyn,' 'dear hen,'; do
  { yes dear | head -n 100000; echo hen; yes "$name" | head -n 100000; } | tr '\n' ' ' | "$PROGRAM" > out
  expect_text '"hen" now means DARLING.'
done

# This one has to look ahead for Evelyn's name after each time of day.
{ echo hen; yes '9 p.m., My dear Evelyn,' | head -n 40000; } | tr '\n' ' ' | "$PROGRAM" > out
expect_text '"hen" now means DARLING.'

# A sentence of a megabyte is quoted whole.
{
  { echo 'You are like a hen'; yes 'and so on' | head -n 100000; echo 'to the finish!'; } | tr '\n' ' '
  printf '\nHow is my hen?\n'
} | "$PROGRAM" > out
expect_text 'P.S. I have it by heart: "You are like a hen and so on'
expect_text 'finish!"'

# A megabyte of numbers that stand alone, on each side of a sentence, is left out of its postscript.
{
  { yes '(21!) 2.5?' | head -n 100000; echo '3 hens remind me of you.'; yes 14/2/1896. | head -n 100000; } | tr -d '\n'
  printf '\nHow is my hen?\n'
} | "$PROGRAM" > out
expect_text 'P.S. I have it by heart: "3 hens remind me of you."'

# There's no limit on swaps, and each spelling is remembered. This makes 10,000, of "baaaa" and so on.
{
  seq 10000 19999 | tr 0-9 a-j | awk -v last=hen '{ print "/swap", last, $1; last = $1 }'
  echo '/swap egg baaaa'
  echo 'You are like a bjjjj.'
} | "$PROGRAM" > out
expect_text 'That word is spoken for.'
expect_text '"bjjjj" now means DARLING.'
