fn listed(rules: Rules) -> List<Text> {
  rules.map((keys, rule) => "{rule.place} {spell(keys, rule)}")
}

fn mistakes(source: [u8]) -> List<Text> {
  parse("f", source).mistakes.map(mistake => "{mistake.place} {mistake.message}")
}

test "a file may have comments, blank lines, a byte order mark and CR LF" {
  layer = parse("f", "\u{feff}ka -> か\r\n\r\n# Doubled.\r\nkk -> っ keep k # So kka works.")
  expect layer.mistakes.is_empty()
  expect listed(layer.rules) == ["f:1 ka -> か", "f:4 kk -> っ keep k"]
}

test "the words of the syntax can be keys and text too" {
  layer = parse("f", "-> -> →\nkeep -> keep keep keep")
  expect listed(layer.rules) == ["f:1 -> -> →", "f:2 keep -> keep keep keep"]
}

test "a line of any other shape isn't a rule" {
  line = each("a", "a ->", "a->b", "a = b", `a "->" b`, "a -> b c", "a -> keep b", "a -> b keep")
  expect mistakes(line) == ["f:1 expected `KEYS -> TEXT`, or `KEYS -> TEXT keep KEYS`"]
}

test "every mistake is reported, with its line" {
  source = concat(["a -> b\n\"\" -> b\n\"a\" -> c\n\"u -> ü\nka -> ", [0x82, 0xa9]])
  expect mistakes(source) == [
    "f:2 a rule needs at least one key to match",
    "f:3 these keys already have a rule, on line 1",
    `f:4 a quote isn't closed (for the key " itself, write "\"")`,
    "f:5 the line isn't UTF-8",
  ]
}

test "a spelled rule reads back" (keys: Keys, text: List<Char>, kept: List<Char>) {
  rule = Rule { text, kept, place: Place { file: "f", line: 1 } }
  expect parse("f", spell(keys, rule)).rules.get(keys) == rule
}

test "a personal rule replaces the whole shared rule for its keys, and no other" {
  office = parse("office", "k -> K\nkk -> っ keep k\nkka -> X").rules
  mine = parse("mine", "kk -> ッ\nz -> Z").rules
  expect listed(overlay(office, mine))
    == ["office:1 k -> K", "mine:1 kk -> ッ", "office:3 kka -> X", "mine:2 z -> Z"]
}
