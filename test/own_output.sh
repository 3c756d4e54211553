#!/bin/sh
# Redirects replay's input and output, as a simulated machine can't. It runs in an empty folder.
set -eu

# This stops a replay that reads its own output.
ulimit -f 1024

echo 'ka -> か' > rules
"$PROGRAM" compile rules -o table.json
echo ka > s
cp s before

expect_refusal() {
  code=0
  timeout 20 "$PROGRAM" replay table.json "$@" 2> err || code=$?
  [ "$code" = 2 ] || { echo "exit $code, and s has $(wc -c < s) bytes" >&2; exit 1; }
  echo "keytable: standard input and output are the same file, so replay would read its own results" |
    cmp - err >&2
  cmp s before >&2
}

expect_refusal --final < s >> s
expect_refusal < s >> s

# It's the same file however it was named or opened, and even if it's partly read or has lost a name.
ln -s s soft
ln s hard
expect_refusal < soft >> hard
expect_refusal < s 1<> s
expect_refusal <> s >&0
{ read -r _; expect_refusal; } < s >> s
{ rm hard; expect_refusal; } < hard >> s

# Another file, pipes and a device are fine.
echo か > expected
"$PROGRAM" replay table.json --final < s > other
cmp other expected
cat s | "$PROGRAM" replay table.json --final | cmp - expected
"$PROGRAM" replay table.json < /dev/null > /dev/null

# So is the same file, if the samples are arguments.
"$PROGRAM" replay table.json --final ka < s >> s
cat before expected | cmp - s
