#!/bin/sh
# Redirects replay's input and output, as a simulated machine can't. It runs in an empty folder.
set -eu

# This stops a replay that reads its own output.
ulimit -f 1024

echo 'ka -> か' > rules
"$PROGRAM" compile rules -o table.json
echo ka > s
cp s before

expect_refusal() {
  code=0
  timeout 20 "$PROGRAM" replay table.json "$@" 2> err || code=$?
  [ "$code" = 2 ] || { echo "exit $code, and s has $(wc -c < s) bytes" >&2; exit 1; }
  echo "keytable: standard input and output are the same file, so replay would read its own results" |
    cmp - err >&2
  cmp s before >&2
}

expect_refusal --final < s >> s
expect_refusal < s >> s
