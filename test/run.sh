#!/bin/sh
# Runs the built program, $PROGRAM, on the example and on bad input.
set -eu
examples=$(cd "$(dirname "$0")/../examples" && pwd)
scratch=$(mktemp -d)
trap 'rm -rf "$scratch"' EXIT
cd "$scratch"

"$PROGRAM" "$examples/cut-delivery.json" > out
diff "$examples/cut-delivery.txt" out

"$PROGRAM" --help | grep -q -- --max-trials

code=0
echo '{}' | "$PROGRAM" > out 2> err || code=$?
test "$code" = 2
test ! -s out
grep -q weeks err
