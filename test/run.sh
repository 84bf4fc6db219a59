#!/bin/sh
# Takes the example through the built program, as README.md does.
set -eu
examples=$(dirname "$0")/../examples
cp "$examples"/accounts.* .

"$PROGRAM" layout accounts.cpy | grep -q 'A record has 48 bytes'
