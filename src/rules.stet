// Typing rules, and how they're read from one file.
import ./words

// A key is one Unicode character.
pub type Keys = List<Char> where it.size > 0

pub data Place { file: Text, line: Int }

Place is Shown {
  fn text(self) -> Text { "{@file}:{@line}" }
}

// What a match does: it commits `text`, and puts `kept` in front of the keys that are still unread.
// If it has a `switch`, all of those are matched in the mode of that name.
pub data Rule { text: List<Char>, kept: List<Char>, switch: Text? = none, place: Place }

// Each rule, by the keys that it matches.
pub type Rules = Map<Keys, Rule>

pub data Mistake { place: Place, message: Text }

// A mode's name, and where it was written.
pub data Mention { name: Text, place: Place }

// The key that an `erase` line names, and where that line is.
pub data EraseKey { key: Char, place: Place }

// The part of a file that a rule is in.
pub type Section =
  | every_mode              // Above the first heading.
  | mode(Text)              // Below any heading with this name.
  | bad_heading(line: Int)  // Below a heading that has a mistake. These rules are only checked.

// What one file says. It can only be used if it has no mistakes.
pub data Layer {
  sections: Map<Section, Rules> = Map(),
  headings: List<Mention> = [],
  switches: List<Mention> = [],
  start: Mention? = none,
  erase: EraseKey? = none,
  mistakes: List<Mistake> = [],
}

type LineError =
  | not_utf8
  | bad_word(words.WordError)
  | unquoted_hash
  | not_a_rule
  | no_keys
  | unprintable_key(Char)
  | uncomposed_keys
  | repeated(Place)
  | not_one_name(keyword: Text)
  | bad_name
  | unprintable_name(Char)
  | second_start(Place)
  | not_one_key
  | second_erase(Place)

fn LineError.message(self) -> Text {
  match self {
    :not_utf8 => "the line isn't UTF-8"
    :bad_word(error) => error.message
    :unquoted_hash => `# begins a comment (for the key # itself, write "#")`
    :not_a_rule => "expected `KEYS -> TEXT`, or `KEYS -> TEXT keep KEYS`"
    :no_keys => "a rule needs at least one key to match"
    :unprintable_key(key) =>
      "unprintable {code_point(key)} in keys that aren't quoted (remove it, or quote the word)"
    :uncomposed_keys =>
      "unquoted keys aren't in Unicode's composed form, NFC (compose the word, or quote it)"
    :repeated(first) => "these keys already have a rule, on line {first.line}"
    :not_one_name(keyword) => "expected `{keyword} NAME`, and then the end of the line"
    :bad_name => "a mode's name can't be quoted, or be ->"
    :unprintable_name(c) => "unprintable {code_point(c)} in a mode's name"
    :second_start(first) => "this file already has a `start`, on line {first.line}"
    :not_one_key => "expected `erase KEY`, with exactly one key (for Backspace, write \"\\b\")"
    :second_erase(first) => "this file already has an `erase`, on line {first.line}"
  }
}

fn code_point(c: Char) -> Text { "U+{Int(c).hex(4).upper_ascii()}" }

type Reader {
  layer: Layer = Layer {},
  section: Section = :every_mode,
  first_start: Place? = none,
  first_erase: Place? = none,
}

// Reads a rule file, which has at most one rule on each line. `file` names it in messages.
pub fn parse(file: Str, source: [u8]) -> Layer {
  var reader = Reader {}
  for index, line in split_lines(source) {
    place = Place { file, line: index + 1 }
    reader.add_line(line, place) catch error {
      reader.layer.mistakes.push(Mistake { place, message: error.message() })
      reader.count_bad_line(line.utf8_lossy(), place)
    }
  }

  take reader.layer
}

// Whatever its mistake, a line still counts as a heading, or as the file's one `start` or `erase`.
fn Reader.count_bad_line(edit self, line: Str, place: Place) {
  if is_meant_as("mode", line) { @section = :bad_heading(place.line) }
  if is_meant_as("start", line) and @first_start is none { @first_start = place }
  if is_meant_as("erase", line) and @first_erase is none { @first_erase = place }
}

fn is_meant_as(keyword: Str, line: Str) -> Bool {
  words.begins_with(line, [keyword]) and not words.begins_with(line, [keyword, "->"])
}

// These are all of Unicode's. If one were left out, a comment would hide the rules that follow it.
// CR LF comes before CR, so that it counts as one.
const line_breaks: List<Text> = [
  "\r\n",
  "\n",
  "\r",
  "\u{b}",
  "\u{c}",
  "\u{85}",
  "\u{2028}",
  "\u{2029}",
]

// This works on bytes, so that a line that isn't UTF-8 doesn't hide the mistakes in the others.
fn split_lines(source: [u8]) -> List<[u8]> {
  var lines = List<[u8]>(), line_start = 0, at = 0
  while at < source.size {
    if line_breaks.first_where(ending => source[at..].starts_with(ending)) is some(line_break) {
      lines.push(source[line_start..at])
      at += line_break.size
      line_start = at
    } else {
      at += 1
    }
  }

  lines.push(source[line_start..])
  lines
}

fn Reader.add_line(edit self, line: [u8], place: Place) {
  source = line.utf8() else fail LineError.not_utf8
  if words.begins_with(source, ["#", "->"]) { fail LineError.unquoted_hash }
  line_words = words.split(source) catch error { fail LineError.bad_word(error) }
  match line_words {
    [] => {}
    [_, arrow, ..] if arrow.is_keyword("->") => @add_rule(line_words, place)
    [first, ..] if first.is_keyword("mode") => {
      name = only_name("mode", line_words[1..])
      @layer.headings.push(Mention { name, place })
      @section = :mode(name)
    }
    [first, ..] if first.is_keyword("start") => {
      if @first_start is some(earlier) { fail LineError.second_start(earlier) }
      @first_start = place
      @layer.start = Mention { name: only_name("start", line_words[1..]), place }
    }
    [first, ..] if first.is_keyword("erase") => {
      if @first_erase is some(earlier) { fail LineError.second_erase(earlier) }
      @first_erase = place
      @layer.erase = EraseKey { key: only_key(line_words[1..]), place }
    }
    else => fail LineError.not_a_rule
  }
}

// Reads the words that follow a keyword.
fn only_name(keyword: Str, rest: [words.Word]) -> Text {
  [word] = rest else fail LineError.not_one_name(keyword)
  if word.first_unprintable() is some(c) { fail LineError.unprintable_name(c) }
  if word.is_quoted or not words.is_name(word.chars) { fail LineError.bad_name }
  Text.from_chars(word.chars)
}

// Reads the words that follow `erase`.
fn only_key(rest: [words.Word]) -> Char {
  [word] = rest else fail LineError.not_one_key
  check_keys(rest)
  [key] = word.chars else fail LineError.not_one_key
  key
}

// Refuses keys that aren't what they seem to be, unless they're quoted.
fn check_keys(key_words: [words.Word]) {
  for word in key_words {
    if word.first_unprintable() is some(key) { fail LineError.unprintable_key(key) }
  }

  if key_words.any(word => word.is_uncomposed()) { fail LineError.uncomposed_keys }
}

fn Reader.add_rule(edit self, line_words: [words.Word], place: Place) {
  [matched, _, text, ..] = line_words else fail LineError.not_a_rule
  (kept, ending) = match line_words[3..] {
    [keep, keys, ..] if keep.is_keyword("keep") => (copy keys, line_words[5..])
    else => (words.Word { chars: [], is_quoted: false }, line_words[3..])
  }

  switch: Text? = match ending {
    [] => none
    [keyword, ..] if keyword.is_keyword("switch") => only_name("switch", ending[1..])
    else => fail LineError.not_a_rule
  }

  // The text isn't checked, since emoji are joined by U+200D.
  check_keys([matched, kept])

  keys = Keys.of(copy matched.chars) else fail LineError.no_keys
  rule = Rule { text: text.chars, kept: kept.chars, switch, place }
  add_once(edit @layer.sections.get_or_insert(@section, Map()), keys, rule)
  if switch is some(name) { @layer.switches.push(Mention { name, place }) }
}

fn add_once(edit rules: Rules, take keys: Keys, take rule: Rule) {
  if rules.get(keys) is some(first) { fail LineError.repeated(first.place) }
  rules[keys] = rule
}

// Writes a rule as a line of a rule file.
pub fn spell(keys: [Char], rule: Rule) -> Text {
  var line = "{words.spell_keys(keys)} -> {words.spell(rule.text)}"
  if not rule.kept.is_empty() { line.add(" keep {words.spell_keys(rule.kept)}") }
  if rule.switch is some(name) { line.add(" switch {name}") }
  line
}
