#!/bin/sh
# Tests the output and exit codes of the built program, $PROGRAM. It runs in an empty folder.
set -eu

# Runs a command, saves what it prints in the files out and err, and checks its exit code.
expect_exit() {
  expected_code=$1
  shift
  code=0
  "$@" > out 2> err || code=$?
  if [ "$code" != "$expected_code" ]; then
    echo "$*: expected exit code $expected_code, but got $code: $(cat err)"
    exit 1
  fi
}

expect_text() {
  grep -qF -- "$2" "$1" || { echo "expected '$2' in $1, but got: $(cat "$1")"; exit 1; }
}

cat > layout <<'END'
root pair at 0
record pair {
  first: u8 -> word
  second: u8 -> word
}
record word {
  letters: text
}
END
printf '\004\002b\000a\000' > a
printf '\002\004a\000b\000' > b

expect_exit 0 "$PROGRAM" normalize layout a b --out a2 --out b2
cmp a2 b
cmp b2 b

expect_exit 0 "$PROGRAM" compare layout a b
expect_text out 'only in harmless ways'
printf '\002\004a\000c\000' > c
expect_exit 1 "$PROGRAM" compare layout a c
expect_text out '"b" -> "c"'

ln -s a soft
ln a hard
for alias in soft hard; do
  expect_exit 2 "$PROGRAM" normalize layout a --out $alias
  expect_text err 'is an input'
done

expect_exit 0 "$PROGRAM" --help
expect_text out usage
