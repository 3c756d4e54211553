// A slow, plain version of SPEC.md's rules, which shares no code with the compiler.
import random

pub data ModelRule { keys: Text, text: Text, kept: Text }

// Far more than any typing of these tests needs, unless it's endless.
const max_steps = 2000

// The text that the keys make, or none if they're fed back forever.
pub fn final_text(rules: [ModelRule], keys: Str) -> Text? {
  var text = "", unread: Text = keys
  for _ in 0..max_steps {
    if unread.is_empty() { return text }
    matching = rules.filter(rule => unread.starts_with(rule.keys))
    if matching.max_by(rule => rule.keys.size) is some(rule) {
      text.add(rule.text)
      unread = rule.kept + unread[rule.keys.size..]
    } else {
      text.add(unread[..1])
      unread = copy unread[1..]
    }
  }

  none
}

// Every typing of up to `max_keys` keys. No rule has the key z.
pub fn typings(max_keys: Int) -> List<Text> {
  if max_keys == 0 { return [""] }
  var all: List<Text> = [""]
  for rest in typings(max_keys - 1) {
    for key in "abcz".chars { all.push("{key}{rest}") }
  }

  all
}

// There are few letters, so that the rules often overlap, and their texts often begin alike.
pub fn random_rules(edit rng: random.Rng) -> List<ModelRule> {
  var rules = List<ModelRule>()
  for _ in 0..1 + rng.below(7) {
    keys = random_word(edit rng, "abc", 1, 3)
    text = random_word(edit rng, "aXX", 0, 2)
    kept = if rng.below(2) == 0 { "" } else { random_word(edit rng, "abc", 1, 3) }
    if rules.all(rule => rule.keys != keys) { rules.push(ModelRule { keys, text, kept }) }
  }

  rules
}

fn random_word(edit rng: random.Rng, letters: Str, min_size: Int, max_size: Int) -> Text {
  var word = ""
  for _ in 0..min_size + rng.below(max_size - min_size + 1) {
    word.push_char(Char(letters[rng.below(letters.size)]))
  }

  word
}

pub fn source(rules: [ModelRule]) -> Text {
  rules.map(rule => "{rule.keys} -> \"{rule.text}\" keep \"{rule.kept}\"").join("\n")
}

// What the final text is sure to begin with after `keys`, whichever of `futures` is typed next.
pub fn certain_text(rules: [ModelRule], keys: Str, futures: [Text]) -> Text {
  var certain = final_text(rules, keys) else panic("the rules have no loop")
  for future in futures {
    if certain.is_empty() { break }
    text = final_text(rules, keys + future) else panic("the rules have no loop")
    while not text.starts_with(certain) { _ = certain.pop() }
  }

  certain
}
