#!/bin/sh
# Takes the example through the built program, as README.md does, and then through pipes.
set -eu
examples=$(dirname "$0")/../examples
cp "$examples"/accounts.* .

expect_exit() {
  expected=$1
  shift
  code=0
  "$@" > out 2> err || code=$?
  if [ "$code" != "$expected" ]; then
    echo "$*: expected exit code $expected, but got $code: $(cat err)"
    exit 1
  fi
}

expect_exit 0 "$PROGRAM" layout accounts.cpy
grep -q 'A record has 48 bytes' out
expect_exit 0 "$PROGRAM" analyze accounts.cpy accounts.dat -o accounts.table
grep -q '^overlay MAIL-ADDRESS by FLAG-2$' accounts.table
expect_exit 1 "$PROGRAM" export accounts.cpy accounts.dat -t accounts.table \
  -o accounts.jsonl --doubts doubts.jsonl
[ "$(wc -l < doubts.jsonl)" -eq 3 ]
expect_exit 0 "$PROGRAM" encode accounts.cpy accounts.jsonl
cmp out accounts.dat

# A pipe's size isn't known beforehand, and it can't be read twice.
cat accounts.dat | expect_exit 1 "$PROGRAM" export accounts.cpy /dev/stdin -t accounts.table
cmp out accounts.jsonl
head -c 100 accounts.dat | expect_exit 2 "$PROGRAM" export accounts.cpy /dev/stdin -o cut.jsonl
grep -q '4 bytes are left' err
[ ! -e cut.jsonl ]
echo x | expect_exit 2 "$PROGRAM" analyze accounts.cpy /dev/stdin
grep -q 'has to be a regular file' err

# Links and the shell's redirections give a file other names.
ln accounts.dat hard
expect_exit 2 "$PROGRAM" export accounts.cpy accounts.dat -o hard
grep -q 'would overwrite' err
ln -s new dangling
for outputs in '-o new --doubts ./new' '-o new --doubts dangling' '-o dangling --doubts new'; do
  expect_exit 2 "$PROGRAM" export accounts.cpy accounts.dat $outputs
  grep -q 'would overwrite' err
  [ ! -e new ]
done

cp accounts.jsonl kept.jsonl
for command in 'layout accounts.cpy >> accounts.cpy' \
  'analyze accounts.cpy accounts.dat >> accounts.dat' \
  'export accounts.cpy accounts.dat >> accounts.dat' \
  'export accounts.cpy accounts.dat --doubts both > both' \
  'encode accounts.cpy accounts.jsonl >> accounts.jsonl'; do
  expect_exit 2 sh -c "\"\$PROGRAM\" $command"
  grep -q 'printing would overwrite' err
done

for redirection in '-o new 2>> accounts.dat' '>> accounts.dat 2>&1'; do
  expect_exit 2 sh -c "\"\$PROGRAM\" export accounts.cpy accounts.dat $redirection"
  [ ! -e new ]
done

cmp accounts.cpy "$examples"/accounts.cpy
cmp accounts.dat "$examples"/accounts.dat
cmp accounts.jsonl kept.jsonl

# A reader that stops early leaves no half-written list of doubts.
mkdir early
for _ in $(seq 100); do cat accounts.dat; done > many.dat
{ "$PROGRAM" export accounts.cpy many.dat --doubts early/doubts || echo $? >&2; } 2> err | head > out
[ "$(cat err)" = 141 ]
[ -z "$(ls -A early)" ]

# An export that fails gives encode nothing, which mustn't replace the records.
"$PROGRAM" export accounts.cpy accounts.dat -t typo 2> /dev/null |
  expect_exit 2 "$PROGRAM" encode accounts.cpy /dev/stdin -o accounts.dat
grep -q 'no records' err
cmp accounts.dat "$examples"/accounts.dat

# Nor may it through a link. Any output that isn't a regular file still gets an empty result.
ln -s accounts.dat soft
for name in soft hard; do
  expect_exit 2 "$PROGRAM" encode accounts.cpy /dev/null -o $name
  cmp $name "$examples"/accounts.dat
done

: > none.jsonl
for options in '' '-o /dev/stdout' '-o /dev/null' '-o dangling'; do
  expect_exit 0 "$PROGRAM" encode accounts.cpy none.jsonl $options
  [ ! -s out ]
done

cmp new none.jsonl
mkfifo pipe
timeout 30 cat pipe > piped &
expect_exit 0 "$PROGRAM" encode accounts.cpy none.jsonl -o pipe
wait $!
cmp piped none.jsonl
