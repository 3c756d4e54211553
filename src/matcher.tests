import ./helpers { modes_of }

// The text that the keys make, or else the keys of the rules that they would repeat forever.
fn outcome(source: Str, keys: Str) -> Text {
  layered = modes_of(source)
  run = Matcher.new(layered).run(0, keys.char_list()) catch endless {
    return "endless: " + endless.cycle.map(((matched, _)) => Text.from_chars(matched)).join(" ")
  }

  Text.from_chars(run.text)
}

test outcome {
  "", "ab"                                      => "ab"
  "a -> 1; ab -> 2; abc -> 3", "abcaba"         => "321"
  "a -> 1; abcd -> 4; bc -> 5", "abcx"          => "15x"
  "abc -> 3", "aabab"                           => "aabab"
  "kk -> っ keep k; ka -> か", "kkkak"          => "っっかk"

  // Keys that are fed back, and come to an end.
  "a -> 1 keep bb; b -> 2 keep cc; c -> 3", "a" => "1233233"
  "aa -> 1 keep a", "aaaa"                      => "111a"
  "ab -> 1 keep ba", "abbb"                     => "1b1b1ba"
  "a -> 1 keep b; b -> 2 keep a; ac -> 3", "bc" => "23"
  "a -> 1 keep xay; xayyyy -> 2", "a"           => "1x1x1x12"

  // Keys that are fed back forever.
  "a -> 1 keep a", "a"                          => "endless: a"
  "a -> 1 keep aa", "a"                         => "endless: a"
  "a -> 1 keep xa", "a"                         => "endless: a"
  "z -> 0 keep a; a -> 1 keep b; b -> 2 keep a", "z" => "endless: a b"
  "a -> 1 keep b; b -> 2 keep a; ac -> 3", "b"  => "endless: b a"
  "a -> 1 keep bc; b -> 2 keep d; dc -> 3 keep ax", "a" => "endless: a b dc"

  // Keys only come round again if the mode does.
  "mode x; a -> 1 keep a switch y; mode y; a -> 2 keep a switch z; mode z", "a" => "12a"
  "mode x; a -> 1 keep b switch y; mode y; b -> 2 keep ac switch x", "a" => "endless: a b"
}

test "a run pauses wherever another key could still make a longer match" {
  layered = modes_of("abcd -> 1; bcx -> 2; cy -> 3")
  matcher = Matcher.new(layered)
  run = matcher.run(0, "abc".char_list())
  pauses =
    run.pauses.map(pause => (pause.text_size, Text.from_chars(matcher.node_at(pause.spot).keys)))
  expect pauses == [(0, "abc"), (1, "bc"), (2, "c"), (3, "")]
}
