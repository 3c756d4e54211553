// Typing rules: reading them from a file, and layering one file's rules over another's.
import ./words

// A key is one Unicode character.
pub type Keys = List<Char> where it.size > 0

pub data Place { file: Text, line: Int }

Place is Shown {
  fn text(self) -> Text { "{@file}:{@line}" }
}

// What a match does: it commits `text`, and puts `kept` in front of the keys that are still unread.
pub data Rule { text: List<Char>, kept: List<Char>, place: Place }

// Each rule, by the keys that it matches.
pub type Rules = Map<Keys, Rule>

pub data Mistake { place: Place, message: Text }

// The rules of one file. It can only be used if it has no mistakes.
pub data Layer { rules: Rules, mistakes: List<Mistake> }

type LineError =
  | not_utf8
  | bad_word(words.WordError)
  | unquoted_hash
  | not_a_rule
  | no_keys
  | unprintable_key(Char)
  | repeated(Place)

fn LineError.message(self) -> Text {
  match self {
    :not_utf8 => "the line isn't UTF-8"
    :bad_word(error) => error.message
    :unquoted_hash => `# begins a comment (for the key # itself, write "#")`
    :not_a_rule => "expected `KEYS -> TEXT`, or `KEYS -> TEXT keep KEYS`"
    :no_keys => "a rule needs at least one key to match"
    :unprintable_key(key) =>
      "unprintable U+{Int(key).hex(4).upper_ascii()} in keys that aren't quoted"
        + " (remove it, or quote the word)"
    :repeated(first) => "these keys already have a rule, on line {first.line}"
  }
}

// Reads a rule file, which has at most one rule on each line. `file` names it in messages.
pub fn parse(file: Str, source: [u8]) -> Layer {
  var layer = Layer { rules: Map(), mistakes: [] }
  for index, line in split_lines(source) {
    place = Place { file, line: index + 1 }
    add_line(edit layer.rules, line, place) catch error {
      layer.mistakes.push(Mistake { place, message: error.message() })
    }
  }

  layer
}

// These are all of Unicode's. If one were left out, a comment would hide the rules that follow it.
// CR LF comes before CR, so that it counts as one.
const line_breaks: List<Text> = [
  "\r\n",
  "\n",
  "\r",
  "\u{b}",
  "\u{c}",
  "\u{85}",
  "\u{2028}",
  "\u{2029}",
]

// This works on bytes, so that a line that isn't UTF-8 doesn't hide the mistakes in the others.
fn split_lines(source: [u8]) -> List<[u8]> {
  var lines = List<[u8]>(), line_start = 0, at = 0
  while at < source.size {
    if line_breaks.first_where(ending => source[at..].starts_with(ending)) is some(line_break) {
      lines.push(source[line_start..at])
      at += line_break.size
      line_start = at
    } else {
      at += 1
    }
  }

  lines.push(source[line_start..])
  lines
}

fn add_line(edit rules: Rules, line: [u8], place: Place) {
  source = line.utf8() else fail LineError.not_utf8
  if words.begins_with(source, ["#", "->"]) { fail LineError.unquoted_hash }
  line_words = words.split(source) catch error { fail LineError.bad_word(error) }
  if line_words.is_empty() { return }

  [matched, arrow, text, ..] = line_words else fail LineError.not_a_rule
  if not arrow.is_keyword("->") { fail LineError.not_a_rule }
  kept = match line_words[3..] {
    [] => words.Word { chars: [], is_quoted: false }
    [keep, keys] if keep.is_keyword("keep") => keys
    else => fail LineError.not_a_rule
  }

  // The text isn't checked, since emoji are joined by U+200D.
  unprintable = matched.first_unprintable() else kept.first_unprintable()
  if unprintable is some(key) { fail LineError.unprintable_key(key) }

  keys = Keys.of(copy matched.chars) else fail LineError.no_keys
  if rules.get(keys) is some(first) { fail LineError.repeated(first.place) }
  rules[keys] = Rule { text: text.chars, kept: kept.chars, place }
}

// Lays personal rules over shared ones.
pub fn overlay(take shared_rules: Rules, personal_rules: Rules) -> Rules {
  claim every keys: Keys {
    result.get(keys) == (personal_rules.get(keys) else (old shared_rules).get(keys))
  }

  for keys, rule in personal_rules { shared_rules[keys] = rule }
  shared_rules
}

// Lays each file's rules over those of the files before it, and gathers all their mistakes.
pub fn combine(take layers: List<Layer>) -> Layer {
  // The last file that has a rule for some keys decides them.
  claim every keys: Keys {
    every at, layer in old layers {
      is_replaced = (old layers)[at + 1..].any(later => later.rules.has(keys))
      if layer.rules.has(keys) and not is_replaced {
        result.rules.get(keys) == layer.rules.get(keys)
      }
    }
  }

  // No keys lose their rule, and none gain one from nowhere.
  claim every keys: Keys {
    result.rules.has(keys) == (old layers).any(layer => layer.rules.has(keys))
  }

  claim result.mistakes == (old layers).flat_map(layer => layer.mistakes)

  var combined = Layer { rules: Map(), mistakes: [] }
  for at, layer in take layers {
    combined.rules = overlay(take combined.rules, layer.rules)
    combined.mistakes.extend(layer.mistakes)
  }

  combined
}

// Writes a rule as a line of a rule file.
pub fn spell(keys: [Char], rule: Rule) -> Text {
  line = "{words.spell(keys)} -> {words.spell(rule.text)}"
  if rule.kept.is_empty() { line } else { "{line} keep {words.spell(rule.kept)}" }
}
