#!/bin/sh
# Runs the built program, $PROGRAM, on far more than an office would give it.
set -eu

# A rule for each of the 10,000 numbers of four digits, so that every partial match overlaps others.
seq -w 0 9999 | sed 's/.*/&; -> <&>/' > rules
"$PROGRAM" compile rules -o table.json
[ "$("$PROGRAM" show table.json | wc -l)" = 132222 ]

# Over a million keys on one line. Numbers have up to six digits, and only the last four match.
seq 1 200000 | tr '\n' ';' > keys
echo >> keys
sed -E 's/([0-9]{4});/<\1>/g' keys > expected
"$PROGRAM" replay table.json --final < keys | cmp - expected

# A long sample, with a heading, a row for each key and a row for the end.
[ "$(head -c 3000 keys | "$PROGRAM" replay table.json | wc -l)" = 3002 ]

# A loop through 10,000 rules is reported in full.
seq 10000 19999 | awk '{ print $1, "-> x keep", 10000 + ($1 + 1) % 10000 }' > loop
code=0
"$PROGRAM" compile loop 2> err || code=$?
[ "$code" = 1 ]
[ "$(wc -l < err)" = 10001 ]

# 300 layers. Each replaces the rule for x, and the rule that the layer before it added.
for n in $(seq 101 400); do
  printf 'x -> %s\n%s -> new\n%s -> replaced\n' "$n" "$n" "$((n - 1))" > "layer$n"
done
"$PROGRAM" compile layer* -o table.json
[ "$("$PROGRAM" replay table.json --final "x 101 399 400")" = "400 replaced replaced new" ]

# A rule of 300 keys. The first key commits the X, which both rules begin with, and no more.
long=a$(printf 'b%.0s' $(seq 299))
printf 'a -> XY\n%s -> XZ\n' "$long" > long
"$PROGRAM" compile long -o table.json
"$PROGRAM" replay table.json "$long" | awk 'NR > 1 { print $2 }' | uniq -c | tr -d " " > committed
printf "299X\n2XZ\n" | cmp - committed

# With an erase key, the X has to wait, since all 299 pending keys can be erased.
echo 'erase !' > erase
"$PROGRAM" compile long erase -o table.json
back=$(printf '!%.0s' $(seq 298))
"$PROGRAM" replay table.json --final "${long%b}!bb" "${long%b}$back" "${long%b}$back!!" > erased
printf 'XZ\nXY\n!\n' | cmp - erased

# Four modes, one with 20,000 words, take about the space that they take apart. Any word's partial
# match may fall back into another mode.
seq 100000 7 239999 | sed 's/.*/& -> <&>/' > words
"$PROGRAM" compile words -o apart.json
printf 'a -> "" switch a\nb -> "" switch b\nc -> "" switch c\nw -> "" switch words\n' > switches
printf 'mode words\n9 -> "" keep 9 switch a\n' | cat - words > large
for mode in a b c; do
  echo "mode $mode"
  seq 0 9 | sed "s/.*/& -> $mode/"
done > small
"$PROGRAM" compile switches large small -o table.json
[ "$(wc -c < table.json)" -lt $(($(wc -c < apart.json) * 5 / 4)) ]
[ "$("$PROGRAM" replay table.json --final "100007b12c3w239993 1091")" = "<100007>bbc<239993> 10aa" ]

# An erase key adds little to that.
"$PROGRAM" compile switches large small erase -o erasing.json
[ "$(wc -c < erasing.json)" -lt $(($(wc -c < table.json) * 5 / 4)) ]
[ "$("$PROGRAM" replay erasing.json --final '10011!!007!b1')" = '<100007>!b' ]

# A key that's handed through 1,000 modes, and then round them forever.
seq 1 999 | awk '{ print "mode m" $1; print "k -> x keep k switch m" $1 + 1 }' > chain
printf 'mode m1000\nstart m1\n' >> chain
"$PROGRAM" compile chain -o table.json
[ "$("$PROGRAM" replay table.json --final kk)" = "$(printf 'x%.0s' $(seq 999))kk" ]
echo "k -> x keep k switch m1" >> chain
code=0
"$PROGRAM" compile chain 2> err || code=$?
[ "$code" = 1 ]
[ "$(wc -l < err)" = 1001 ]
