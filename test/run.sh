#!/bin/sh
# Plays whole games against the built program, $PROGRAM. It runs in an empty folder.
set -e

expect_text() {
  grep -qE -- "$1" out || { echo "expected '$1', but got: $(cat out)"; exit 1; }
}

# Checks that the clay adds up on every line of scores, and that the lines fit a terminal.
check_output() {
  awk '
    /^Clay:/ && $3 + $6 + $9 != $11 + 0 { print "clay was lost: " $0; exit 1 }
    length > 80 { print "too wide: " $0; exit 1 }
  ' out
}

# A potter who only passes never wins on points.
for pot in 1 2 3; do
  yes pass | head -n 200 | "$PROGRAM" --pot "$pot" > out
  check_output
  expect_text 'The computer wins by'
done

printf 'help\ncut 8 12\ny\n' | "$PROGRAM" --pot 1 > out
check_output
expect_text '^ 8 +\.+X+\.+ '
expect_text 'You collapsed the bowl'

# A huge line and bytes that aren't text are just mistakes.
{ head -c 10000000 /dev/zero; printf '\n\377\376\ntap 1\n'; } | "$PROGRAM" --pot 1 > out
expect_text 'You tap ring 1'

# A match of 10 stops once I've collapsed 6 bowls. Each has a huge line, and bytes that aren't text.
for bowl in 1 2 3 4 5 6 7 8 9 10; do
  printf 'help\nscore\n'
  head -c 1000000 /dev/zero
  printf '\ncut 6-8 8\ny\n\377\376\nnext\n'
done | "$PROGRAM" --match 10 --pot 1 --medium > out
check_output
expect_text '^Bowls: you 0, computer 6, drawn 0\. '
expect_text '^The computer wins the match\.$'

# Against each rival, a thousand guesses before each move add their own lines and change no other.
for rival in --easy --medium ''; do
  printf '%s\n' 'tap 2' 'cut 1 1' 'tap 5' pass pass > moves
  "$PROGRAM" --pot 59 $rival < moves > quiet
  while read -r move; do
    yes guess | head -n 1000
    echo "$move"
  done < moves | "$PROGRAM" --pot 59 $rival > out
  check_output
  expect_text '^1: 0%  2: 43%  '
  grep -vE '^(How likely each ring|1: 0%|This leaves out|The apprentice)' out | cmp - quiet
done

# A folder can't be read as input.
code=0
"$PROGRAM" --pot 1 < . > /dev/null 2> out || code=$?
[ "$code" = 2 ] || { echo "expected exit code 2, but got $code"; exit 1; }
expect_text '^ribbon: '

# Output that's lost isn't passed off as a game that was played.
code=0
"$PROGRAM" --pot 1 < /dev/null > /dev/full 2> out || code=$?
[ "$code" = 101 ] || { echo "expected exit code 101, but got $code"; exit 1; }
