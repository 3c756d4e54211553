import json
import unicode

// The rules that are for every mode.
fn Layer.common_rules(self) -> Rules { @sections.get(:every_mode) else Map() }

pub fn listed(rules: Rules) -> List<Text> {
  rules.map((keys, rule) => "{rule.place} {spell(keys, rule)}")
}

fn mistakes(source: [u8]) -> List<Text> {
  parse("f", source).mistakes.map(mistake => "{mistake.place} {mistake.message}")
}

test "a file may have comments, blank lines, a byte order mark and CR LF" {
  layer = parse("f", "\u{feff}ka -> か\r\n\r\n# Doubled.\r\nkk -> っ keep k # So kka works.")
  expect layer.mistakes.is_empty()
  expect listed(layer.common_rules()) == ["f:1 ka -> か", "f:4 kk -> っ keep k"]
}

test "the words of the syntax can be keys and text too" {
  layer = parse("f", "-> -> →\nkeep -> keep keep keep")
  expect listed(layer.common_rules()) == ["f:1 -> -> →", "f:2 keep -> keep keep keep"]
}

test "a line of any other shape isn't a rule" {
  line = each("a", "a ->", "a->b", "a = b", `a "->" b`, "a -> b c", "a -> keep b", "a -> b keep")
  expect mistakes(line) == ["f:1 expected `KEYS -> TEXT`, or `KEYS -> TEXT keep KEYS`"]
}

test "a line that begins with # and an arrow is a mistake, whatever follows" {
  line = each("# ->", "# -> ＃ keep x", `# -> "open`, "# -> see below")
  expect mistakes(line) == [`f:1 # begins a comment (for the key # itself, write "#")`]
}

test "a line that isn't UTF-8 is reported as that, whatever its kind" {
  beginning = each("#", "# ->", "a ->", "mode", "start", "erase")
  expect mistakes(concat(["start a\nerase <\n{beginning} ", [0x82]]))
    == ["f:3 the line isn't UTF-8"]
}

test "every mistake is reported, with its line" {
  source = concat(["a -> b\n\"\" -> b\n\"a\" -> c\n\"u -> ü\nka -> ", [0x82, 0xa9]])
  expect mistakes(source) == [
    "f:2 a rule needs at least one key to match",
    "f:3 these keys already have a rule, on line 1",
    `f:4 a quote isn't closed (for the key " itself, write "\"")`,
    "f:5 the line isn't UTF-8",
  ]
}

test "a bare # and unprintable keys are reported along with the other mistakes" {
  advice = "in keys that aren't quoted (remove it, or quote the word)"
  source = "# -> x\nb 2\n\u{e0067}\u{200b} -> x keep \u{ad}\nw -> 👩\u{200d}💻 keep \u{1b}"
  expect mistakes(source) == [
    `f:1 # begins a comment (for the key # itself, write "#")`,
    "f:2 expected `KEYS -> TEXT`, or `KEYS -> TEXT keep KEYS`",
    "f:3 unprintable U+E0067 {advice}",
    "f:4 unprintable U+001B {advice}",
  ]
}

test "mode and start can still be keys, and the words of the syntax can be names" {
  layer = parse("f", "mode -> x\nstart -> switch\nmode start # Why not?\nstart mode\nmode a#\"")
  expect layer.mistakes.is_empty()
  expect listed(layer.common_rules()) == ["f:1 mode -> x", "f:2 start -> switch"]
  expect layer.headings.map(heading => "{heading.place} {heading.name}") == ["f:3 start", `f:5 a#"`]
  expect layer.start?.name == "mode"
}

test "a name is one unquoted word, with no unprintable character" {
  (before, keyword) = each(("", "mode"), ("", "start"), ("a -> b keep c", "switch"))
  (name, message) = each(
    ("", "expected `{keyword} NAME`, and then the end of the line"),
    ("#1", "expected `{keyword} NAME`, and then the end of the line"),
    ("old kana", "expected `{keyword} NAME`, and then the end of the line"),
    (`"kana"`, "a mode's name can't be quoted, or be ->"),
    ("ka\u{200b}na", "unprintable U+200B in a mode's name"),
  )
  expect mistakes("{before} {keyword} {name}") == ["f:1 {message}"]
}

test "a rule may end with a switch, after any kept keys" {
  line = each("a -> b switch c", "a -> b keep c switch d", "a -> switch keep switch switch keep")
  expect listed(parse("f", line).common_rules()) == ["f:1 {line}"]
}

test "a switch anywhere else is a mistake" {
  line = each(
    "a -> b switch c keep d",
    "a -> b switch c switch d",
    "a -> b switch ->",
    `a -> b "switch" c`,
    "a -> switch c",
    "a -> b keep switch c",
    "switch c",
  )
  layer = parse("f", line)
  expect layer.common_rules().is_empty() and layer.switches.is_empty() and layer.mistakes.size == 1
}

test "a quoted keyword or a lone arrow makes no heading" {
  line = each(`"mode" kana`, `"start" kana`, "Mode kana", "mode ->", "start ->")
  expect mistakes(line) == ["f:1 expected `KEYS -> TEXT`, or `KEYS -> TEXT keep KEYS`"]
}

test "a file has at most one start" {
  expect mistakes("start a\nmode a\nstart a") == ["f:3 this file already has a `start`, on line 1"]
}

test "an erase line names one key, which is written as a rule's keys are" {
  (word, key) = each(("<", '<'), (`"\b"`, '\u{8}'), (`"#"`, '#'), (`" "`, ' '), ("🔙", '🔙'))
  layer = parse("f", "erase -> x\nmode a\nerase {word} # Oops.")
  expect layer.mistakes.is_empty() and listed(layer.common_rules()) == ["f:1 erase -> x"]
  expect layer.erase == EraseKey { key, place: Place { file: "f", line: 3 } }
}

test "an erase line that doesn't name exactly one key is a mistake" {
  rest = each("", `""`, "#", "bs", `\b`, "< >", `"a\u0302"`, "q\u{302}", `"->" x`)
  expect mistakes("erase {rest}")
    == ["f:1 expected `erase KEY`, with exactly one key (for Backspace, write \"\\b\")"]
  expect parse("f", "erase {rest}").erase is none
}

test "an unprintable erase key has to be quoted" {
  expect mistakes("erase \u{8}")
    == ["f:1 unprintable U+0008 in keys that aren't quoted (remove it, or quote the word)"]
}

test "an erase key that isn't composed is reported as that, even if it makes two keys" {
  key = each("a\u{302}", "\u{212b}")
  expect mistakes("erase {key}")
    == ["f:1 unquoted keys aren't in Unicode's composed form, NFC (compose the word, or quote it)"]
  expect parse("f", "erase {key}").erase is none
}

test "quoted keys, text and names needn't be composed, and are written back as they were" {
  word = "e\u{302}"
  rule = "\"{word}\" -> {word} keep \"{word}\" switch {word}"
  layer = parse("f", "{rule} # {word}\nmode {word}\nstart {word}")
  expect layer.mistakes.is_empty() and listed(layer.common_rules()) == ["f:1 {rule}"]
  expect layer.headings[0].name == word and layer.start?.name == word
}

test "a file has at most one erase, even if its first is a mistake" {
  first = each("<", ">", "bs")
  expect mistakes("erase {first}\nmode a\nerase <").last()
    == "f:3 this file already has an `erase`, on line 1"
}

test "keys are only repeated within one mode, or among the rules for every mode" {
  expect mistakes("k -> 1\nmode a\nk -> 2\nmode b\nk -> 3\nmode a\nk -> 4")
    == ["f:7 these keys already have a rule, on line 3"]
}

test "the rules below a bad heading only repeat each other" {
  heading = each(`mode "b"`.bytes, `mode "b`.bytes, "mode".bytes, concat(["mode ", [0x82]])[..])
  source = concat(["mode a\nk -> 1\n", heading, "\nk -> 2\nk -> 3\n", heading, "\nk -> 4"])
  expect parse("f", source).mistakes.map(mistake => mistake.place.line) == [3, 5, 6]
}

test "a spelled rule reads back" (keys: Keys, text: List<Char>, kept: List<Char>) {
  rule = Rule { text, kept, place: Place { file: "f", line: 1 } }
  expect parse("f", spell(keys, rule)).common_rules().get(keys) == rule
}

// Unicode's mandatory line breaks.
table LineEnd | text: Str {
  lf          | "\n"
  cr_lf       | "\r\n"
  cr          | "\r"
  vt          | "\u{b}"
  ff          | "\u{c}"
  nel         | "\u{85}"
  line        | "\u{2028}"
  paragraph   | "\u{2029}"
}

type Content = nothing | rule(Keys, text: List<Char>, kept: List<Char>) | nonsense
data WrittenLine { content: Content, has_comment: Bool, end: LineEnd }

// A rule file, with what should be read from it.
data Draft {
  source: Text = "",
  line_count: Int = 0,
  rules: Rules = Map(),
  bad_lines: List<Int> = [],
}

fn Draft.add(edit self, line: WrittenLine) {
  place = Place { file: "f", line: @line_count + 1 }
  match line.content {
    :nothing => {}
    :rule(keys, text, kept) => {
      rule = Rule { text, kept, place }
      @source.add(spell(keys, rule))
      if @rules.has(keys) { @bad_lines.push(place.line) } else { @rules[keys] = rule }
    }
    :nonsense => {
      @source.add("nonsense")
      @bad_lines.push(place.line)
    }
  }

  if line.has_comment { @source.add(" # not -> this") }

  // An LF straight after a CR only finishes the line before.
  if not (line.end is :lf and @source.ends_with("\r")) { @line_count += 1 }
  @source.add(line.end.text)
}

fn Draft.expect_to_read_back(self) {
  layer = parse("f", @source)
  expect layer.common_rules() == @rules
  expect layer.mistakes.map(mistake => mistake.place.line) == @bad_lines
}

test "each line gives the rule or the mistake that was written on it" (lines: List<WrittenLine>) {
  var draft = Draft {}
  for line in lines { draft.add(line) }
  draft.expect_to_read_back()
}

data WrittenFile { has_byte_order_mark: Bool, lines: List<WrittenLine> }

test "files that are joined give what was written in each of them" (files: List<WrittenFile>) {
  var draft = Draft {}
  for file in files {
    if file.has_byte_order_mark { draft.source.add("\u{feff}") }
    for line in file.lines { draft.add(line) }
  }

  draft.expect_to_read_back()
}

table Gap         | text: Str {
  space           | " "
  tab             | "\t"
  several         | " \t "
  no_break        | "\u{a0}"
  full_width      | "\u{3000}"
  byte_order_mark | "\u{feff}"
}

test "a rule for any key on the keyboard, written without quotes, is read or reported" (
  gap: Gap,
  is_indented: Bool,
  has_comment: Bool,
) {
  for code in u8('!')..=u8('~') {
    key = Char(code)
    var line = ["{key}", "->", "x"].join(gap.text)
    if is_indented { line.insert(0, gap.text) }
    if has_comment { line.add("{gap.text}# -> y") }
    layer = parse("f", line)
    if key is '"' | '#' {
      expect layer.common_rules().is_empty() and layer.mistakes.size == 1
    } else {
      expect listed(layer.common_rules()) == ["f:1 {key} -> x"] and layer.mistakes.is_empty()
    }
  }
}

test "a line's first two words decide if it's the file's one start or erase, whatever follows" {
  (keyword, good_line) = each(("start", "start a"), ("erase", "erase <"))
  (beginning, counts) = each(
    ("{keyword}", true),
    ("{keyword} a", true),
    ("{keyword} \"->\"", true),
    ("{keyword} ->a", true),
    ("{keyword} # ->", true),
    ("{keyword} ->", false),
    ("\"{keyword}\"", false),
    ("{keyword}s", false),
    ("# {keyword}", false),
  )

  // Each way that a word can be wrong, including bytes that aren't UTF-8.
  bad_words = [`"open`, `"\x08"`, `"a"b`, `""`, "\u{200b}", "e\u{302}", "two words", ""]
  endings = bad_words.map(word => concat([word])) + [concat([[0x82]])]
  for gap in Gap.all {
    for ending in endings {
      line = concat([" {beginning} ".replace(" ", gap.text), ending, "\n"])
      layer = parse("f", concat([line, line, good_line]))
      third = layer.mistakes.first_where(mistake => mistake.place.line == 3)
      chosen = layer.start?.place.line else layer.erase?.place.line
      expect (chosen != 3) == counts
      expect third?.message.ends_with("`{keyword}`, on line 1") == if counts { true } else { none }
    }
  }
}

test "a comment may hold anything, unless it begins as a rule for # would" (gap: Gap, rest: Text) {
  start = each("# ka ->", "#ka ->", "#1 ->", "## ->", "# # ->", "#->", "# ->x", `# "->"`, `# "`)
  one_line = Text.from_chars(rest.char_list().filter(c => not line_breaks.has("{c}")))
  layer = parse("f", "{start} {one_line}".replace(" ", gap.text))
  expect layer.common_rules().is_empty() and layer.mistakes.is_empty()
}

type WordChar = Char where not it.is_space() and it != '\u{feff}'

// Some of each kind: format characters, controls, private use, unassigned, and plain ones.
const pasted_chars = "\u{200b}\u{200d}\u{ad}\u{202e}\u{e0067}\0\u{7f}\u{e000}\u{10ffff}か\u{301}"

type PastedChar = listed(u8) | other(WordChar)
data PastedWord { chars: List<PastedChar>, is_quoted: Bool }

// The first letter keeps it from being empty, a comment or a quotation.
fn PastedWord.meant(self) -> List<Char> {
  choices = pasted_chars.char_list()
  "a".char_list() + @chars.map(pasted => match pasted {
    :listed(at) => choices[at % choices.size]
    :other(c) => c
  })
}

fn PastedWord.written(self) -> Text {
  text = Text.from_chars(@meant())
  if @is_quoted { json.quote(text) } else { text }
}

test "a rule is read as written, unless its bare keys are unprintable or aren't composed" (
  keys: PastedWord,
  text: PastedWord,
  kept: PastedWord,
  comment: PastedWord,
) {
  layer =
    parse("f", "{keys.written()} -> {text.written()} keep {kept.written()} #{comment.written()}")
  bare_words = [keys, kept].filter(word => not word.is_quoted)
  bare_keys = bare_words.flat_map(word => word.meant())
  if bare_keys.first_where(c => words.spell([c]).contains(`\u`)) is some(hidden) {
    expect layer.common_rules().is_empty() and layer.mistakes.size == 1
    expect layer.mistakes[0].message.contains(" U+{Int(hidden).hex(4).upper_ascii()} ")
  } else if bare_words.any(word => word.written() != unicode.nfc(word.written())) {
    expect layer.common_rules().is_empty() and layer.mistakes.size == 1
    expect layer.mistakes[0].message.ends_with("(compose the word, or quote it)")
  } else {
    rule = Rule { text: text.meant(), kept: kept.meant(), place: Place { file: "f", line: 1 } }
    expect layer.mistakes.is_empty() and layer.common_rules().get(keys.meant()) == rule
  }
}

table KeysUse | before: Str    | after: Str {
  matched     | ""             | " -> x"
  kept        | "a -> x keep " | ""
  erase       | "erase "       | ""
}

// The keys that a word is read as, or none if it's a mistake.
fn KeysUse.read_keys(self, word: Str) -> Text? {
  layer = parse("f", "{@before}{word}{@after}")
  if not layer.mistakes.is_empty() { return none }
  match self {
    :matched => Text.from_chars(layer.common_rules().keys()[0])
    :kept => Text.from_chars(layer.common_rules().values()[0].kept)
    :erase => layer.erase.map(erase => "{erase.key}")
  }
}

// Letters, accents that join them or change places, Hangul's parts, and characters that Unicode
// replaces with one other or with two.
const respelled_chars =
  "eqêか\u{302}\u{323}\u{3099}\u{1100}\u{1161}\u{11a8}\u{ac00}\u{212b}\u{f900}\u{958}"

test "of the spellings that look the same, only the composed one is read without quotes" {
  use = each(KeysUse.all)
  pieces = respelled_chars.char_list().map(c => "{c}")
  for first in pieces {
    for rest in pieces + ["", "\u{302}\u{323}", "\u{323}\u{302}", "\u{1161}\u{11a8}"] {
      word = first + rest
      meant: Text? = if use is :erase and word.char_count() > 1 { none } else { word }
      expect use.read_keys("\"{word}\"") == meant
      expect use.read_keys(word) == if word == unicode.nfc(word) { meant } else { none }
    }
  }
}
