fn texts(line: Str) -> List<Text> { split(line).map(word => Text.from_chars(word.chars)) }

expect texts("  ka\t->  か ") == ["ka", "->", "か"]
expect texts("ka\u{3000}->\u{3000}か\u{3000}") == ["ka", "->", "か"]
expect texts("\u{feff}ka -> か\u{feff}") == ["ka", "->", "か"]
expect texts("\"\u{feff}\"\u{feff}") == ["\u{feff}"]
expect texts(`a# b" \c # a "comment`) == ["a#", `b"`, `\c`]
expect texts(`"" "a b" "\"u" "#" "\u0301\\"`) == ["", "a b", `"u`, "#", "\u{301}\\"]
expect split(`"u -> ü`) fails WordError.unclosed_quote
expect split(`"u\`) fails WordError.unclosed_quote
expect split(`"\q"`) fails WordError.bad_escape
expect split(`"\ud800"`) fails WordError.bad_escape
expect split(`"a"b`) fails WordError.text_after_quote

expect split(`keep "keep" keeps`).map(word => word.is_keyword("keep")) == [true, false, false]

fn spelled(text: Str) -> Text { spell(text.char_list()) }

test spelled {
  "きって"     => "きって"
  ""           => `""`
  "xin chào"   => `"xin chào"`
  `"u`         => `"\"u"`
  "#"          => `"#"`
  "\t\n\u{1b}" => `"\t\n\u001b"`
  "\u{3000}"   => `"\u3000"`
  "\u{feff}"   => `"\ufeff"`
  "\u{f0000}"  => `"\udb80\udc00"`
}

test "a spelled word reads back, and is safe to print" (chars: List<Char>) {
  word = spell(chars)
  expect split("{word} {word}").map(each_word => each_word.chars) == [chars, chars]
  expect word.char_list().all(c => not c.is_unsafe_to_print())
}
