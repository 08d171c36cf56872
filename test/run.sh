#!/bin/sh
# Tests the output and exit codes of the built program, $PROGRAM. It runs in an empty folder.
set -eu

# Runs a command, saves what it prints in the files out and err, and checks its exit code.
expect_exit() {
  expected_code=$1
  shift
  code=0
  "$@" > out 2> err || code=$?
  if [ "$code" != "$expected_code" ]; then
    echo "$*: expected exit code $expected_code, but got $code: $(cat err)"
    exit 1
  fi
}

expect_text() {
  grep -qF -- "$2" "$1" || { echo "expected '$2' in $1, but got: $(cat "$1")"; exit 1; }
}

digests() { printf 'sha256:%064x\n' "$@"; }

# The file's format mustn't drift, since a later release has to read it.
digests 1 2 > first
expect_exit 0 "$PROGRAM" create --into store first
{ echo 'layer-index 1 00000000000000d1 05bf2c43d2506052 b3d32bf0b6d5d1a2'; digests 1 2; } | diff - store/digests

# One bad line keeps the whole list out.
{ digests 3; echo sha256:abc; } > bad
expect_exit 2 "$PROGRAM" add --into store bad
tail -n +2 store/digests | diff first -
expect_exit 2 "$PROGRAM" create --into unmade bad
test -z "$(ls unmade)"

# A list of the wrong length leaves nothing behind, even once some batches have been written.
digests $(seq 10000) > long
for count in 9999 10001; do
  expect_exit 2 "$PROGRAM" create --into unmade --count $count long
  expect_text err "10000 but --count is $count"
  test -z "$(ls unmade)"
done
false | expect_exit 2 "$PROGRAM" create --into unmade
test -z "$(ls unmade)"
expect_exit 0 "$PROGRAM" create --into unmade --count 10000 long

# What an append that crashed has left is dropped by the next.
{ digests 7 8; printf sha256:00; } >> store/digests
digests 3 | expect_exit 0 "$PROGRAM" add --into store
digests 1 2 3 > expected
tail -n +2 store/digests | diff expected -

# A removal changes the version, so that an older release refuses the file and doesn't skip it.
expect_exit 0 "$PROGRAM" create --into cleaned first
digests 2 | expect_exit 0 "$PROGRAM" remove --into cleaned
{ echo 'layer-index 2 000000000000011a 5df89a507e4d56fc 1a50641a0cbc465e'; digests 1 2; echo "-$(digests 2)"; } |
  diff - cleaned/digests

# A replacement has its list and the changes since its mark, and nothing from before that.
expect_exit 0 "$PROGRAM" mark --into cleaned
digests 4 | expect_exit 0 "$PROGRAM" add --into cleaned
{ digests 1 2; echo "-$(digests 2)"; echo '#mark 1'; digests 4; } > expected
tail -n +2 cleaned/digests | diff expected -
digests 3 | expect_exit 0 "$PROGRAM" replace --into cleaned --since 1
{ digests 3; echo '#used 1'; digests 4; } > expected
tail -n +2 cleaned/digests | diff expected -
test "$(ls cleaned)" = digests

# An index from before there were marks, here with an append that never finished, takes every command.
mkdir early
{
  echo 'layer-index 1 00000000000001f1 231c23b53cbc7c41 57637ad017765fc5'
  for letter in a b c c d 2; do echo "sha256:$(printf '%064d' 0 | tr 0 $letter)"; done
  echo '#mark 7'
} > early/digests
test "$("$PROGRAM" mark --into early)" = 1
expect_exit 0 "$PROGRAM" remove --into early first
expect_exit 0 "$PROGRAM" replace --into early --since 1 first

# A file that has lost its contents isn't taken for a new index.
mkdir emptied
: > emptied/digests
expect_exit 2 "$PROGRAM" add --into emptied first
expect_text err damaged
expect_exit 2 "$PROGRAM" create --into emptied first
expect_text err 'already has an index'

# A list that has the name of create's draft isn't wiped and then taken for an empty store.
mkdir staged
cp first staged/digests.new
expect_exit 2 "$PROGRAM" create --into staged staged/digests.new
expect_text err digests.new
diff first staged/digests.new
test ! -e staged/digests

expect_exit 2 "$PROGRAM" add --into store absent
expect_text err 'no such file or folder'

# A list that can't be read isn't taken for an empty one.
expect_exit 2 "$PROGRAM" create --into unread store
expect_text err "it's a folder"
test -z "$(ls unread)"
expect_exit 2 "$PROGRAM" add --into store < store
expect_text err "it's a folder"

printf '{"name":"web","layers":[{"digest":"%s","size":5},{"digest":"%s","size":70}]}\n' \
  $(digests 3 7) > queue
printf 'stack web\n  shared %s\n  missing %s 70\n  bytes to copy: 70\n' $(digests 3 7) > expected
expect_exit 0 "$PROGRAM" diff --index store queue
diff expected out

# The differ ignores the lines of an append that never finished.
{ digests 7; printf sha256:00; } >> store/digests
expect_exit 0 "$PROGRAM" diff --index store < queue
diff expected out

expect_exit 2 "$PROGRAM" diff --index emptied queue
expect_text err damaged

expect_exit 2 "$PROGRAM" diff --index absent queue
test ! -e absent

# A run that can't start leaves a redirected queue for the next.
{ expect_exit 2 "$PROGRAM" diff --index absent; expect_exit 0 "$PROGRAM" diff --index store; } < queue
diff expected out

code=0
"$PROGRAM" diff --index store queue > /dev/full 2> err || code=$?
test "$code" = 2

expect_exit 0 "$PROGRAM" --help
expect_text out usage
