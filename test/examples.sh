#!/bin/sh
# Types in each language of examples/ with the built program, $PROGRAM. It runs in an empty folder.
set -eu
examples=$(dirname "$0")/../examples

expect_text() {
  actual=$("$PROGRAM" replay table.json --final "$1")
  [ "$actual" = "$2" ] || { echo "$1: expected $2, but got $actual"; exit 1; }
}

"$PROGRAM" compile "$examples/kana.rules" -o table.json
expect_text "konnnichiha, matcha to kitte." "こんにちは、 まっちゃ と きって。"
expect_text "kin'youbi shinbun tokyo ky" "きんようび しんぶん ときょ ky"

"$PROGRAM" compile "$examples/kana.rules" "$examples/personal.rules" -o table.json
expect_text "tokyo,tokyoto,tokyote,toki" "東京，東京都，東京て，とき"

"$PROGRAM" compile "$examples/vietnamese.rules" -o table.json
expect_text "Nguyeexn, Vieejt Nam, dduowjc, coo" "Nguyễn, Việt Nam, được, cô"

"$PROGRAM" compile "$examples/european.rules" -o table.json
expect_text "Ren'ee M\"uller, Fran,cois O'Brien, S/oren'" "Renée Müller, François O'Brien, Søren'"

# All four in one table. My rules for kana leave the other modes alone.
"$PROGRAM" compile "$examples/kana.rules" "$examples/vietnamese.rules" "$examples/european.rules" \
  "$examples/plain.rules" "$examples/personal.rules" -o table.json
expect_text "tanaka ;vVieejt ;eRen'ee ;pand Bob" "たなか Việt Renée and Bob"
expect_text "tokyo,;ptokyo, a; b;;k;ktokyo" "東京，tokyo, a; b;k東京"

# Input that isn't UTF-8 is refused, as an argument or as a line.
bad=$(printf 'a\202\251')
expect_refusal() {
  code=0
  "$PROGRAM" replay table.json "$@" 2> err || code=$?
  [ "$code" = 2 ] && grep -q "sample 1 isn't UTF-8" err || { echo "exit $code: $(cat err)"; exit 1; }
}

expect_refusal "$bad"
echo "$bad" | expect_refusal
