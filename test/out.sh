#!/bin/sh
# Gives --out the devices, pipes and streams that a simulated disk lacks. It runs in an empty folder.
set -eu

echo 'ka -> か' > rules
"$PROGRAM" compile rules > expected

# Reading the pipe would wait for a writer.
timeout 10 "$PROGRAM" compile rules -o /dev/null
mkfifo pipe
ln -s pipe link
for out in pipe link; do
  timeout 10 cat pipe > piped &
  timeout 10 "$PROGRAM" compile rules -o "$out"
  wait
  cmp piped expected
done

# A standard stream is added to, even if it goes to a file that isn't a table.
echo heading > log
"$PROGRAM" compile rules -o /dev/stdout >> log
"$PROGRAM" compile rules -o /dev/fd/1 >> log
"$PROGRAM" compile rules -o /dev/stderr 2>> log
"$PROGRAM" compile rules -o /dev/fd/2 2>> log
echo heading | cat - expected expected expected expected | cmp - log

# By its own name, that file would be replaced, so it's refused.
cp log before
code=0
"$PROGRAM" compile rules -o log >> log 2> err || code=$?
[ "$code" = 2 ]
cmp log before
