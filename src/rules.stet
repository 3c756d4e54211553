// Typing rules, and how they're read from one file.
import ./words

// A key is one Unicode character.
pub type Keys = List<Char> where it.size > 0

pub data Place { file: Text, line: Int }

Place is Shown {
  fn text(self) -> Text { "{@file}:{@line}" }
}

// What a match does: it commits `text`, and puts `kept` in front of the keys that are still unread.
// If it has a `switch`, all of those are matched in the mode of that name.
pub data Rule { text: List<Char>, kept: List<Char>, switch: Text? = none, place: Place }

// Each rule, by the keys that it matches.
pub type Rules = Map<Keys, Rule>

pub data Mistake { place: Place, message: Text }

// A mode's name, and where it was written.
pub data Mention { name: Text, place: Place }

// The key that an `erase` line names, and where that line is.
pub data EraseKey { key: Char, place: Place }

// The part of a file that a rule is in.
pub type Section =
  | every_mode              // Above the first heading.
  | mode(Text)              // Below any heading with this name.
  | bad_heading(line: Int)  // Below a heading that has a mistake. These rules are only checked.

// What one file says. It can only be used if it has no mistakes.
pub data Layer {
  sections: Map<Section, Rules> = Map(),
  headings: List<Mention> = [],
  switches: List<Mention> = [],
  start: Mention? = none,
  erase: EraseKey? = none,
  mistakes: List<Mistake> = [],
}

// The lines that a file can have only one of.
table Directive | with_article: Str {
  start         | "a `start`"
  erase         | "an `erase`"
}

type LineError =
  | not_utf8
  | bad_word(words.WordError)
  | unquoted_hash
  | not_a_rule
  | no_keys
  | unprintable_key(Char)
  | uncomposed_keys
  | repeated(Place)
  | not_one_name(keyword: Text)
  | bad_name
  | unprintable_name(Char)
  | not_one_key
  | repeated_directive(Directive, first: Place)

fn LineError.message(self) -> Text {
  match self {
    :not_utf8 => "the line isn't UTF-8"
    :bad_word(error) => error.message
    :unquoted_hash => `# begins a comment (for the key # itself, write "#")`
    :not_a_rule => "expected `KEYS -> TEXT`, or `KEYS -> TEXT keep KEYS`"
    :no_keys => "a rule needs at least one key to match"
    :unprintable_key(key) =>
      "unprintable {code_point(key)} in keys that aren't quoted (remove it, or quote the word)"
    :uncomposed_keys =>
      "unquoted keys aren't in Unicode's composed form, NFC (compose the word, or quote it)"
    :repeated(first) => "these keys already have a rule, on line {first.line}"
    :not_one_name(keyword) => "expected `{keyword} NAME`, and then the end of the line"
    :bad_name => "a mode's name can't be quoted, or be ->"
    :unprintable_name(c) => "unprintable {code_point(c)} in a mode's name"
    :not_one_key => "expected `erase KEY`, with exactly one key (for Backspace, write \"\\b\")"
    :repeated_directive(directive, first) =>
      "this file already has {directive.with_article}, on line {first.line}"
  }
}

fn code_point(c: Char) -> Text { "U+{Int(c).hex(4).upper_ascii()}" }

type Reader {
  layer: Layer = Layer {},
  section: Section = :every_mode,  // Where the next rule goes.
  first_places: Map<Directive, Place> = Map(),
}

// Reads a rule file, which has at most one rule on each line. `file` names it in messages.
pub fn parse(file: Str, source: [u8]) -> Layer {
  var reader = Reader {}
  for index, line in split_lines(source) {
    place = Place { file, line: index + 1 }
    reader.add_line(line, place) catch error {
      reader.layer.mistakes.push(Mistake { place, message: error.message() })
    }
  }

  take reader.layer
}

// These are all of Unicode's. If one were left out, a comment would hide the rules that follow it.
// CR LF comes before CR, so that it counts as one.
const line_breaks: List<Text> = [
  "\r\n",
  "\n",
  "\r",
  "\u{b}",
  "\u{c}",
  "\u{85}",
  "\u{2028}",
  "\u{2029}",
]

// This works on bytes, so that a line that isn't UTF-8 doesn't hide the mistakes in the others.
fn split_lines(source: [u8]) -> List<[u8]> {
  var lines = List<[u8]>(), line_start = 0, at = 0
  while at < source.size {
    if line_breaks.first_where(ending => source[at..].starts_with(ending)) is some(line_break) {
      lines.push(source[line_start..at])
      at += line_break.size
      line_start = at
    } else {
      at += 1
    }
  }

  lines.push(source[line_start..])
  lines
}

type LineKind = heading | directive(Directive) | unquoted_hash | rule_or_blank

// The first two words decide, exactly as they're written, so a line has a kind whatever its
// mistake.
table line_kind(first: Str, second: Str) -> LineKind {
  "#"     | "->" => :unquoted_hash
  _       | "->" => :rule_or_blank
  "mode"  | _    => :heading
  "start" | _    => :directive(:start)
  "erase" | _    => :directive(:erase)
  _       | _    => :rule_or_blank
}

fn Reader.add_line(edit self, line: [u8], place: Place) {
  source = line.utf8()
  (first, second) = words.first_two(source else line.utf8_lossy()[..])
  match line_kind(first, second) {
    :heading => @add_heading(source, place)
    :directive(directive) => @add_directive(directive, source, place)
    :unquoted_hash => fail if source is none { LineError.not_utf8 } else { LineError.unquoted_hash }
    :rule_or_blank => @add_rule(read_words(source), place)
  }
}

fn Reader.add_heading(edit self, source: Str?, place: Place) {
  @section = :bad_heading(place.line)  // This stays if the line turns out to have a mistake.
  name = only_name("mode", read_words(source)[1..])
  @layer.headings.push(Mention { name, place })
  @section = :mode(name)
}

fn Reader.add_directive(edit self, directive: Directive, source: Str?, place: Place) {
  // This comes first, since the line counts as the file's one even if it has a mistake.
  first = @first_places.get_or_insert(directive, place)
  rest = read_words(source)[1..]
  if first != place { fail LineError.repeated_directive(directive, first) }
  match directive {
    :start => @layer.start = Mention { name: only_name("start", rest), place }
    :erase => @layer.erase = EraseKey { key: only_key(rest), place }
  }
}

fn Reader.add_rule(edit self, line_words: [words.Word], place: Place) {
  if line_words.is_empty() { return }
  [matched, arrow, text, ..] = line_words else fail LineError.not_a_rule
  if not arrow.is_keyword("->") { fail LineError.not_a_rule }
  (kept, ending) = match line_words[3..] {
    [keep, keys, ..] if keep.is_keyword("keep") => (copy keys, line_words[5..])
    else => (words.Word { chars: [], is_quoted: false }, line_words[3..])
  }

  switch: Text? = match ending {
    [] => none
    [keyword, ..] if keyword.is_keyword("switch") => only_name("switch", ending[1..])
    else => fail LineError.not_a_rule
  }

  // The text isn't checked, since emoji are joined by U+200D.
  check_keys([matched, kept])

  keys = Keys.of(copy matched.chars) else fail LineError.no_keys
  rule = Rule { text: text.chars, kept: kept.chars, switch, place }
  add_once(edit @layer.sections.get_or_insert(@section, Map()), keys, rule)
  if switch is some(name) { @layer.switches.push(Mention { name, place }) }
}

fn add_once(edit rules: Rules, take keys: Keys, take rule: Rule) {
  if rules.get(keys) is some(first) { fail LineError.repeated(first.place) }
  rules[keys] = rule
}

// There's no `source` if the line isn't UTF-8.
fn read_words(source: Str?) -> List<words.Word> {
  line = source else fail LineError.not_utf8
  words.split(line) catch error { fail LineError.bad_word(error) }
}

// Reads the words that follow a keyword.
fn only_name(keyword: Str, rest: [words.Word]) -> Text {
  [word] = rest else fail LineError.not_one_name(keyword)
  if word.first_unprintable() is some(c) { fail LineError.unprintable_name(c) }
  if word.is_quoted or not words.is_name(word.chars) { fail LineError.bad_name }
  Text.from_chars(word.chars)
}

// Reads the words that follow `erase`.
fn only_key(rest: [words.Word]) -> Char {
  [word] = rest else fail LineError.not_one_key
  check_keys(rest)
  [key] = word.chars else fail LineError.not_one_key
  key
}

// Refuses keys that aren't what they seem to be, unless they're quoted.
fn check_keys(key_words: [words.Word]) {
  for word in key_words {
    if word.first_unprintable() is some(key) { fail LineError.unprintable_key(key) }
  }

  if key_words.any(word => word.is_uncomposed()) { fail LineError.uncomposed_keys }
}

// Writes a rule as a line of a rule file.
pub fn spell(keys: [Char], rule: Rule) -> Text {
  var line = "{words.spell_keys(keys)} -> {words.spell(rule.text)}"
  if not rule.kept.is_empty() { line.add(" keep {words.spell_keys(rule.kept)}") }
  if rule.switch is some(name) { line.add(" switch {name}") }
  line
}
