import ./helpers { layers_of }

fn mistakes(source: Str) -> List<Text> {
  find(layers_of(source)).map(mistake => "{mistake.place} {mistake.message}")
}

test "a start has to name a heading, even if a later file overrides it" {
  expect mistakes("a; start X; b | mode x; start x") == [
    "1:1 expected `KEYS -> TEXT`, or `KEYS -> TEXT keep KEYS`",
    "1:2 no file has the heading `mode X`",
    "1:3 expected `KEYS -> TEXT`, or `KEYS -> TEXT keep KEYS`",
  ]
}

test "a switch has to name a heading, even if its rule is replaced" {
  expect mistakes("a -> 1 switch y; mode x; b -> 2 switch X | a -> 3; c -> 4 switch x")
    == ["1:1 no file has the heading `mode y`", "1:3 no file has the heading `mode X`"]
  expect mistakes("a -> 1 switch x") == ["1:1 no file has the heading `mode x`"]
}

test "a mode that's never named is reported once, at its first heading" {
  message = "no rule switches to the mode y, and typing doesn't start in it"
  expect mistakes("mode x | a -> 1 switch x; mode y; mode y | mode y") == ["2:2 {message}"]
  expect mistakes("mode y | mode x; start x") == ["1:1 {message}"]
  expect mistakes("mode x; mode y; start y | start x") == ["1:2 {message}"]
}

test "any rule's switch counts as naming a mode" {
  source = each(
    "a -> 1 switch y | mode x | mode y",
    "mode x; a -> 1 switch y; mode y | a -> 2",
    "a -> 1 switch y; mode x; a -> 2; mode y; a -> 3",
    "mode x; mode y; a -> 1 switch y",
  )
  expect mistakes(source + " | start x").is_empty()
}

test "the first of several modes needs a switch or the winning start" {
  expect mistakes("a -> 1 switch y; mode x; mode y; mode x") == [
    "1:2 no rule switches to the mode x, and no `start` names it"
      + " (check its spelling, or add `start x`)",
  ]

  naming = each("start x", "b -> 2 switch x")
  expect mistakes("a -> 1 switch y; mode x; mode y | {naming}").is_empty()
}

test "a single mode needs neither, however many headings it has" {
  expect mistakes("mode x; mode x | mode x").is_empty()
  expect mistakes("mode x; start y") == ["1:2 no file has the heading `mode y`"]
}

test "among several modes, a misspelled heading is reported wherever it is" {
  var names: List<Text> = ["x", each("x", "y"), each("x", "y")]
  misspelled = each(0..3)
  names[misspelled] = "typo"
  switches = each("", "a -> 1 switch x", "a -> 1 switch x; b -> 2 switch y")
  chosen = each("", "start x", "start typo | start x")
  headings = names.map(name => "mode {name}").join("|")
  expect bad_lines("{headings} | {switches} | {chosen}").words().has("{misspelled + 1}:1")
}

test "mistakes in names come in order with the others, one to a line" {
  source = "mode x; mode y; a; a -> 1 switch z; start z; start z | b; mode \"w\"; b -> 1 switch z"
  expect mistakes(source + " | start x").map(mistake => copy mistake.cut(' ').0)
    == ["1:2", "1:3", "1:4", "1:5", "1:6", "2:1", "2:2", "2:3"]
}

test "a rule that has the erase key is reported, with the line that named the key" {
  expect mistakes(`a -> 1; "a\b" -> 2 | erase "\b"`)
    == [`1:2 "\u0008" is the erase key (2:1), so no rule can match or keep it`]
}

fn bad_lines(source: Str) -> Text {
  find(layers_of(source)).map(mistake => "{mistake.place}").join(" ")
}

test bad_lines {
  // The erase key can't be among a rule's keys or kept keys, but may be in its text.
  "< -> 1; a<b -> 2; c -> 3 keep d<; e -> <; erase <"       => "1:1 1:2 1:3"
  "erase < | mode x; a< -> 1 keep <"                        => "2:2"

  // Even a rule that's replaced is a mistake, but only for the key that wins.
  "a -> 1 keep <; mode x; a -> 2 keep < | a -> 3; erase <"  => "1:1 1:3"
  "erase <; < -> 1; > -> 2 | erase >"                       => "1:3"

  // An erase line that has a mistake names no key.
  "erase <; erase >; < -> 1; > -> 2 | erase >>"             => "1:2 1:3 2:1"

  // They come in order with the others, one to a line, even below a bad heading.
  "erase <; mode x; < -> 1; a; mode y; < -> 2 switch z; mode x; a< -> 3; < -> 4" => "1:2 1:3 1:4 1:5 1:6 1:8 1:9"
  "erase <; mode; < -> 1; mode; < -> 2"                     => "1:2 1:3 1:4 1:5"

  // The rule still counts, as naming a mode and as the first for its keys.
  "erase <; mode x; a -> 1 keep < switch y; a -> 2; mode y" => "1:2 1:3 1:4"
}
