#!/bin/sh
# Runs the built program, $PROGRAM, on far more than an office would give it.
set -eu

# A rule for each of the 10,000 numbers of four digits, so that every partial match overlaps others.
seq -w 0 9999 | sed 's/.*/&; -> <&>/' > rules
"$PROGRAM" compile rules -o table.json
[ "$("$PROGRAM" show table.json | wc -l)" = 132222 ]

# Over a million keys on one line. Numbers have up to six digits, and only the last four match.
seq 1 200000 | tr '\n' ';' > keys
echo >> keys
sed -E 's/([0-9]{4});/<\1>/g' keys > expected
"$PROGRAM" replay table.json --final < keys | cmp - expected

# A long sample, with a heading, a row for each key and a row for the end.
[ "$(head -c 3000 keys | "$PROGRAM" replay table.json | wc -l)" = 3002 ]

# A loop through 10,000 rules is reported in full.
seq 10000 19999 | awk '{ print $1, "-> x keep", 10000 + ($1 + 1) % 10000 }' > loop
code=0
"$PROGRAM" compile loop 2> err || code=$?
[ "$code" = 1 ]
[ "$(wc -l < err)" = 10001 ]
