#!/bin/sh
# Tests the output and exit codes of the built program, $PROGRAM. It runs in an empty folder.
set -eu

# Runs a command, saves what it prints in the files out and err, and checks its exit code.
expect_exit() {
  expected_code=$1
  shift
  code=0
  "$@" > out 2> err || code=$?
  if [ "$code" != "$expected_code" ]; then
    echo "$*: expected exit code $expected_code, but got $code: $(cat err)"
    exit 1
  fi
}

expect_text() {
  grep -qF -- "$2" "$1" || { echo "expected '$2' in $1, but got: $(cat "$1")"; exit 1; }
}

cat > survey <<'END'
unit mm
known a 0 0
known b 10 0
known c 10 10
known d 0 10
photo slanted
click a 0 0
click b 100 0
click c 75 50
click d 25 50
click hip 30 60
click knee 150 60
bone femur hip knee
END
expect_exit 0 "$PROGRAM" survey
expect_text out 'femur  30.000'

echo 'click sky 50 100' >> survey
expect_exit 1 "$PROGRAM" < survey
expect_text out "sky is on or beyond the slab's horizon"

# U+FFFF is allowed in a name, but not in XML.
printf 'click <\357\277\277&"]]> 40 40\n' >> survey
expect_exit 1 "$PROGRAM" --svg survey
expect_text err "sky is on or beyond the slab's horizon"
python3 -c 'from xml.etree import ElementTree; ElementTree.parse("out")'

if [ -w /dev/full ]; then
  expect_exit 3 sh -c '"$PROGRAM" --svg survey > /dev/full'
  expect_exit 3 sh -c '"$PROGRAM" survey > /dev/full'
  expect_text err 'the output is incomplete'
fi

expect_exit 2 "$PROGRAM" missing
expect_text err 'no such file or folder'

expect_exit 0 "$PROGRAM" --help
expect_text out usage
