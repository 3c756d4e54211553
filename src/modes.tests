import ./helpers { modes_of }

// Each mode's name, and the text of its rules in order of their keys.
fn listed(source: Str) -> Text {
  layered = modes_of(source)
  var lines = List<Text>()
  for number, name in layered.names {
    own = layered.rules[number]
    lines.push("{name}:{own.keys().sorted().map(keys => Text.from_chars(own[keys].text)).join("")}")
  }

  lines.join(" ")
}

test listed {
  "a -> 1 | b -> 2"                              => ":12"
  "mode x"                                       => "x:"

  // A heading lasts to the next one, or to the end of its file.
  "a -> 1; mode x; b -> 2; mode y; c -> 3 | d -> 4" => "x:124 y:134"
  "mode x; a -> 1; mode y; mode x; b -> 2 | mode x; c -> 3" => "x:123 y:"

  // In one file the mode's own rule wins, and otherwise the last file's.
  "a -> 1; mode x; a -> 2; mode y"               => "x:2 y:1"
  "mode x; a -> 1; mode y | a -> 2"              => "x:2 y:2"
  "a -> 1 | mode x; a -> 2; mode y"              => "x:2 y:1"
  "mode x; a -> 1; mode y; a -> 2 | mode y; a -> 3" => "x:1 y:3"

  // The starting mode is first, and the others are sorted.
  "a -> 1 | mode z; mode y | mode x"             => "z:1 x:1 y:1"
  "start y | mode x; mode y"                     => "y: x:"
  "mode x; start z; mode y | mode z; start y | " => "y: x: z:"
  "mode x; mode X"                               => "x: X:"
}

test "a personal rule replaces the whole shared rule for its keys, and no other" {
  office = rules.parse("office", "k -> K\nkk -> っ keep k\nkka -> X").sections[:every_mode]
  mine = rules.parse("mine", "kk -> ッ\nz -> Z").sections[:every_mode]
  expect rules.listed(overlay(office, mine))
    == ["office:1 k -> K", "mine:1 kk -> ッ", "office:3 kka -> X", "mine:2 z -> Z"]
}

test "the last file with an erase line names the key" {
  expect modes_of("a -> 1").erase is none
  expect modes_of("erase < | mode x; erase > | a -> 1").erase == '>'
}
