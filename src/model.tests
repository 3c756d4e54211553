// A slow, plain version of SPEC.md's rules, which shares no code with the compiler.
import random

// A rule whose `mode` is empty is for every mode, and one whose `switch` is empty doesn't switch.
pub data ModelRule { keys: Text, text: Text, kept: Text, mode: Text = "", switch: Text = "" }

fn ModelRule.is_for(self, mode: Str) -> Bool { @mode == "" or @mode == mode }

// Far more than any typing of these tests needs, unless it's endless.
const max_steps = 2000

// The text of the matches that are over, the keys that are still to be matched, and their mode.
pub data Progress { text: Text = "", pending: Text = "", mode: Text = "" }

// Types the keys in `mode`, and ends the input. Returns none if they're fed back forever.
pub fn finish(rules: [ModelRule], keys: Str, mode: Str) -> Progress? {
  var progress = Progress { pending: keys, mode }
  for _ in 0..max_steps {
    if progress.pending.is_empty() { return progress }
    _ = progress.match_once(rules)
  }

  none
}

pub fn final_text(rules: [ModelRule], keys: Str, mode: Str = "") -> Text? {
  (try finish(rules, keys, mode)).text
}

// Returns the keys of the rule that it applied, if any matched. Of two rules for the same keys, the
// earlier one wins.
fn Progress.match_once(edit self, rules: [ModelRule]) -> Text? {
  var longest: read ModelRule? = none
  for rule in rules {
    is_match = @pending.starts_with(rule.keys) and rule.is_for(@mode)
    if is_match and rule.keys.size > (longest?.keys.size else 0) { longest = rule }
  }

  rule = longest else {
    @text.add(@pending[..1])
    @pending = copy @pending[1..]
    return none
  }

  @text.add(rule.text)
  @pending = rule.kept + @pending[rule.keys.size..]
  if rule.switch != "" { @mode = rule.switch }
  rule.keys
}

// The keys of the rules that are still being applied long after these keys were typed.
pub fn repeating_rules(rules: [ModelRule], keys: Str, mode: Str = "") -> Set<Text> {
  var progress = Progress { pending: keys, mode }, repeating = Set<Text>()
  for step in 0..max_steps {
    if progress.pending.is_empty() { return Set() }
    matched = progress.match_once(rules) else continue
    if step >= max_steps / 2 { repeating.add(matched) }
  }

  repeating
}

// Makes each match that no longer rule could still beat. The rules mustn't have a loop.
pub fn Progress.after(self, rules: [ModelRule], keys: Str) -> Progress {
  var progress = Progress { ..self, pending: @pending + keys }
  while not progress.pending.is_empty() {
    is_waiting = rules.any(rule => {
      rule.is_for(progress.mode)
        and rule.keys != progress.pending
        and rule.keys.starts_with(progress.pending)
    })

    if is_waiting { break }
    _ = progress.match_once(rules)
  }

  progress
}

// Types one key, where < is the erase key.
pub fn Progress.press(self, rules: [ModelRule], key: Char) -> Progress {
  if key != '<' { return @after(rules, "{key}") }
  if @pending.is_empty() { return Progress { ..self, text: @text + "<" } }
  Progress { ..self, pending: @pending[..@pending.size - 1] }
}

// Every typing of up to `max_keys` keys. No rule has the key z.
pub fn typings(max_keys: Int) -> List<Text> {
  if max_keys == 0 { return [""] }
  var all: List<Text> = [""]
  for rest in typings(max_keys - 1) {
    for key in "abcz".chars { all.push("{key}{rest}") }
  }

  all
}

// There are few letters, so that the rules often overlap, and their texts often begin alike.
pub fn random_rules(edit rng: random.Rng) -> List<ModelRule> {
  var rules = List<ModelRule>()
  for _ in 0..1 + rng.below(7) {
    keys = random_word(edit rng, "abc", 1, 3)
    text = random_word(edit rng, "aXX", 0, 2)
    kept = if rng.below(2) == 0 { "" } else { random_word(edit rng, "abc", 1, 3) }
    if rules.all(rule => rule.keys != keys) { rules.push(ModelRule { keys, text, kept }) }
  }

  rules
}

// Many of these are built on a part of an earlier rule, since long random keys would seldom
// overlap.
pub fn random_long_rules(edit rng: random.Rng) -> List<ModelRule> {
  var rules = List<ModelRule>()
  for _ in 0..1 + rng.below(16) {
    keys = (random_part(edit rng, rules) + random_word(edit rng, "abc", 1, 5)).first_bytes(10)
    stem = rng.choice(rules)?.text else ""
    text = stem.first_bytes(rng.below(5)) + random_word(edit rng, "aXXY", 0, 2)
    if rules.all(rule => rule.keys != keys) { rules.push(ModelRule { keys, text, kept: "" }) }
  }

  // A rule may keep part of a later one, so these often form chains and loops.
  for index in 0..rules.size {
    if rng.below(2) == 0 { continue }
    rules[index].kept = random_part(edit rng, rules) + random_word(edit rng, "abc", 0, 2)
  }

  rules
}

// Keys that keep starting on the rules, and then either finish them or break off.
pub fn random_typing(edit rng: random.Rng, rules: [ModelRule]) -> Text {
  var keys = ""
  for _ in 0..1 + rng.below(4) {
    keys.add(random_part(edit rng, rules) + random_word(edit rng, "abcz", 0, 1))
  }

  keys
}

// The same, with the erase key pressed now and then, and often several times.
pub fn random_erasing(edit rng: random.Rng, rules: [ModelRule]) -> Text {
  var keys = ""
  for _ in 0..1 + rng.below(4) {
    keys.add(random_typing(edit rng, rules) + random_word(edit rng, "<", 0, 3))
  }

  keys
}

// A part of some rule's keys, which is often their beginning, their end or the whole of them.
fn random_part(edit rng: random.Rng, rules: [ModelRule]) -> Text {
  keys = rng.choice(rules)?.keys else return ""
  to = if rng.below(2) == 0 { keys.size } else { 1 + rng.below(keys.size) }
  from = if rng.below(2) == 0 { 0 } else { rng.below(to) }
  keys[from..to]
}

fn random_word(edit rng: random.Rng, letters: Str, min_size: Int, max_size: Int) -> Text {
  var word = ""
  for _ in 0..min_size + rng.below(max_size - min_size + 1) {
    word.push_char(Char(letters[rng.below(letters.size)]))
  }

  word
}

pub const mode_names: List<Text> = ["p", "q", "r"]

// Short or long rules, of which most are a mode's own, and some switch.
pub fn random_rules_with_modes(edit rng: random.Rng) -> List<ModelRule> {
  var rules = List<ModelRule>()
  for _ in 0..1 + rng.below(3) {
    drawn = if rng.below(2) == 0 { random_rules(edit rng) } else { random_long_rules(edit rng) }
    for rule in drawn {
      mode = if rng.below(4) == 0 { "" } else { mode_names[rng.below(3)] }
      switch = if rng.below(2) == 0 { "" } else { mode_names[rng.below(3)] }

      // Fewer of these keep keys, or nearly every set would have a loop.
      kept = if rng.below(2) == 0 { "" } else { rule.kept }
      if rules.all(other => other.keys != rule.keys or other.mode != mode) {
        rules.push(ModelRule { ..rule, kept, mode, switch })
      }
    }
  }

  rules
}

// The rules that nothing replaces in all their modes, with each before any that it replaces in one.
pub fn layered(layers: [List<ModelRule>]) -> List<ModelRule> {
  var rules = List<ModelRule>()
  for layer in reverse layers {
    for rule in layer.filter(own => own.mode != "")
        + layer.filter(shared_rule => shared_rule.mode == "") {
      if rules.all(later => later.keys != rule.keys or not later.is_for(rule.mode)) {
        rules.push(rule)
      }
    }
  }

  rules
}

// Each of a mode's own rules gets a heading.
pub fn source(rules: [ModelRule]) -> Text {
  rules.sorted_by(rule => rule.mode != "").map(line_of).join("\n")
}

fn line_of(rule: ModelRule) -> Text {
  heading = if rule.mode == "" { "" } else { "mode {rule.mode}\n" }
  switch = if rule.switch == "" { "" } else { " switch {rule.switch}" }
  "{heading}{rule.keys} -> \"{rule.text}\" keep \"{rule.kept}\"{switch}"
}

// A file that declares every mode, and starts in p.
pub const headings = "mode p\nmode q\nmode r\nstart p\n"

// What the final text is sure to begin with after `keys`, whichever of `futures` is typed next.
pub fn certain_text(rules: [ModelRule], keys: Str, futures: [Text]) -> Text {
  var certain = final_text(rules, keys) else panic("the rules have no loop")
  for future in futures {
    if certain.is_empty() { break }
    text = final_text(rules, keys + future) else panic("the rules have no loop")
    while not text.starts_with(certain) { _ = certain.pop() }
  }

  certain
}

// The same for futures of any length. It follows each one until it has made as much text as could
// be certain, or comes to where another has been.
pub fn certain_for_good(rules: [ModelRule], keys: Str, mode: Str = "") -> Text {
  var certain = final_text(rules, keys, mode) else panic("the rules have no loop")
  var to_try: List<Progress> = [Progress { mode }.after(rules, keys)], tried = Set<Progress>()
  while to_try.pop() is some(progress) {
    if tried.has(progress) { continue }
    tried.add(progress)
    text = progress.text
      + (final_text(rules, progress.pending, progress.mode) else panic("the rules have no loop"))
    while not text.starts_with(certain) { _ = certain.pop() }
    if progress.text.size >= certain.size { continue }
    for key in "abcz".chars { to_try.push(progress.after(rules, "{key}")) }
  }

  certain
}
