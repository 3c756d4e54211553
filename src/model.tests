// A slow, plain version of SPEC.md's rules, which shares no code with the compiler.
import random

pub data ModelRule { keys: Text, text: Text, kept: Text }

// Far more than any typing of these tests needs, unless it's endless.
const max_steps = 2000

// The text that the keys make, or none if they're fed back forever.
pub fn final_text(rules: [ModelRule], keys: Str) -> Text? {
  var text = "", unread: Text = keys
  for _ in 0..max_steps {
    if unread.is_empty() { return text }
    _ = match_once(rules, edit text, edit unread)
  }

  none
}

// Returns the keys of the rule that it applied, if any matched.
fn match_once(rules: [ModelRule], edit text: Text, edit unread: Text) -> Text? {
  matching = rules.filter(rule => unread.starts_with(rule.keys))
  rule = matching.max_by(rule => rule.keys.size) else {
    text.add(unread[..1])
    unread = copy unread[1..]
    return none
  }

  text.add(rule.text)
  unread = rule.kept + unread[rule.keys.size..]
  rule.keys
}

// The keys of the rules that are still being applied long after these keys were typed.
pub fn repeating_rules(rules: [ModelRule], keys: Str) -> Set<Text> {
  var text = "", unread: Text = keys, repeating = Set<Text>()
  for step in 0..max_steps {
    if unread.is_empty() { return Set() }
    matched = match_once(rules, edit text, edit unread) else continue
    if step >= max_steps / 2 { repeating.add(matched) }
  }

  repeating
}

// The text of the matches that are over, and the keys that a longer rule could still match.
pub data Progress { text: Text = "", pending: Text = "" }

// The rules mustn't have a loop.
pub fn Progress.after(self, rules: [ModelRule], keys: Str) -> Progress {
  var text = @text, unread = @pending + keys
  while not unread.is_empty() {
    if rules.any(rule => rule.keys != unread and rule.keys.starts_with(unread)) { break }
    _ = match_once(rules, edit text, edit unread)
  }

  Progress { text, pending: unread }
}

// Every typing of up to `max_keys` keys. No rule has the key z.
pub fn typings(max_keys: Int) -> List<Text> {
  if max_keys == 0 { return [""] }
  var all: List<Text> = [""]
  for rest in typings(max_keys - 1) {
    for key in "abcz".chars { all.push("{key}{rest}") }
  }

  all
}

// There are few letters, so that the rules often overlap, and their texts often begin alike.
pub fn random_rules(edit rng: random.Rng) -> List<ModelRule> {
  var rules = List<ModelRule>()
  for _ in 0..1 + rng.below(7) {
    keys = random_word(edit rng, "abc", 1, 3)
    text = random_word(edit rng, "aXX", 0, 2)
    kept = if rng.below(2) == 0 { "" } else { random_word(edit rng, "abc", 1, 3) }
    if rules.all(rule => rule.keys != keys) { rules.push(ModelRule { keys, text, kept }) }
  }

  rules
}

// Many of these are built on a part of an earlier rule, since long random keys would seldom
// overlap.
pub fn random_long_rules(edit rng: random.Rng) -> List<ModelRule> {
  var rules = List<ModelRule>()
  for _ in 0..1 + rng.below(16) {
    keys = (random_part(edit rng, rules) + random_word(edit rng, "abc", 1, 5)).first_bytes(10)
    stem = rng.choice(rules)?.text else ""
    text = stem.first_bytes(rng.below(5)) + random_word(edit rng, "aXXY", 0, 2)
    if rules.all(rule => rule.keys != keys) { rules.push(ModelRule { keys, text, kept: "" }) }
  }

  // A rule may keep part of a later one, so these often form chains and loops.
  for index in 0..rules.size {
    if rng.below(2) == 0 { continue }
    rules[index].kept = random_part(edit rng, rules) + random_word(edit rng, "abc", 0, 2)
  }

  rules
}

// Keys that keep starting on the rules, and then either finish them or break off.
pub fn random_typing(edit rng: random.Rng, rules: [ModelRule]) -> Text {
  var keys = ""
  for _ in 0..1 + rng.below(4) {
    keys.add(random_part(edit rng, rules) + random_word(edit rng, "abcz", 0, 1))
  }

  keys
}

// A part of some rule's keys, which is often their beginning, their end or the whole of them.
fn random_part(edit rng: random.Rng, rules: [ModelRule]) -> Text {
  keys = rng.choice(rules)?.keys else return ""
  to = if rng.below(2) == 0 { keys.size } else { 1 + rng.below(keys.size) }
  from = if rng.below(2) == 0 { 0 } else { rng.below(to) }
  keys[from..to]
}

fn random_word(edit rng: random.Rng, letters: Str, min_size: Int, max_size: Int) -> Text {
  var word = ""
  for _ in 0..min_size + rng.below(max_size - min_size + 1) {
    word.push_char(Char(letters[rng.below(letters.size)]))
  }

  word
}

// The rules that no later layer replaces.
pub fn layered(layers: [List<ModelRule>]) -> List<ModelRule> {
  var rules = List<ModelRule>()
  for layer in reverse layers {
    for rule in layer {
      if rules.all(later => later.keys != rule.keys) { rules.push(rule) }
    }
  }

  rules
}

pub fn source(rules: [ModelRule]) -> Text {
  rules.map(rule => "{rule.keys} -> \"{rule.text}\" keep \"{rule.kept}\"").join("\n")
}

// What the final text is sure to begin with after `keys`, whichever of `futures` is typed next.
pub fn certain_text(rules: [ModelRule], keys: Str, futures: [Text]) -> Text {
  var certain = final_text(rules, keys) else panic("the rules have no loop")
  for future in futures {
    if certain.is_empty() { break }
    text = final_text(rules, keys + future) else panic("the rules have no loop")
    while not text.starts_with(certain) { _ = certain.pop() }
  }

  certain
}

// The same for futures of any length. It follows each one until it has made as much text as could
// be certain, or comes to where another has been.
pub fn certain_for_good(rules: [ModelRule], keys: Str) -> Text {
  var certain = final_text(rules, keys) else panic("the rules have no loop")
  var to_try: List<Progress> = [Progress {}.after(rules, keys)], tried = Set<Progress>()
  while to_try.pop() is some(progress) {
    if tried.has(progress) { continue }
    tried.add(progress)
    text =
      progress.text + (final_text(rules, progress.pending) else panic("the rules have no loop"))
    while not text.starts_with(certain) { _ = certain.pop() }
    if progress.text.size >= certain.size { continue }
    for key in "abcz".chars { to_try.push(progress.after(rules, "{key}")) }
  }

  certain
}
