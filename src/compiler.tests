import random
import ./helpers { modes_of }
import ./model { ModelRule, Progress }
import ./matcher

fn typed(source: Str, keys: Str) -> Text {
  Text.from_chars(compile(modes_of(source)).final_text(keys.char_list()))
}

test typed {
  // The longest rule wins, wherever it is in the file.
  "n -> ん; na -> な; nya -> にゃ", "nyanan"     => "にゃなん"
  "nya -> にゃ; na -> な; n -> ん", "nyanan"     => "にゃなん"

  // A partial match fails, or the input ends in one.
  "n -> ん; nya -> にゃ; yo -> よ", "nyo"        => "んよ"
  "n -> ん; nya -> にゃ", "ny?ny"                => "んy?んy"
  "aab -> 1", "aaab"                             => "a1"
  "", "añ"                                       => "añ"

  // Kept keys begin the next match, and are committed as they are if there's none.
  "tt -> っ keep t; te -> て", "ttett"           => "ってっt"
  `aa -> "" keep â; âs -> ấ`, "aasaa"            => "ấâ"

  // Text isn't matched again, so this is no loop.
  "a -> aa", "aa"                                => "aaaa"

  // The longest rule wins, whether or not it switches.
  "mode x; a -> 1 switch y; ab -> 2; mode y; a -> 3", "abaa" => "213"
  "mode x; a -> 1; ab -> 2 switch y; mode y; a -> 3", "aaba" => "123"

  // Kept keys are matched in the new mode, and so are keys that were already pending.
  "mode x; a -> 1 keep b switch y; b -> 2; mode y; bc -> 3", "ac" => "13"
  "mode x; a -> 1 switch y; abc -> 2; b -> 3; mode y; b -> 4; bd -> 5", "abd" => "15"
  "mode x; a -> 1 switch y; abc -> 2; b -> 3; mode y; b -> 4; bd -> 5", "ab" => "14"

  // The same keys in another mode are no loop.
  "mode x; a -> 1 keep a switch y; mode y", "aa" => "1aa"
}

test "a loop is rejected, with keys that set it off" {
  expect compile(modes_of("a -> 1; bc -> 2 keep bc")) fails matcher.Endless {
    typed: ['b', 'c'],
    ..,
  }

  // An a or a b would end this loop, but the input may stop before one comes.
  expect compile(modes_of("a -> 1 keep a; aa -> 2; ab -> 3")) fails matcher.Endless { .. }
}

test "a loop is rejected even if it makes no text" {
  source = each(`a -> "" keep a`, `a -> "" keep b; b -> "" keep a`, `abcde -> "" keep abcde`)
  expect compile(modes_of(source)) fails matcher.Endless { .. }
}

test "only the rules that are left after layering can make a loop" {
  expect compile(modes_of("a -> 1 keep b; b -> 2 keep a | b -> 2")) succeeds
  expect compile(modes_of("a -> 1 keep b | b -> 2 keep a")) fails matcher.Endless { .. }
}

test "a loop is rejected in any mode, even one that no typing reaches" {
  expect compile(
    modes_of("mode x; a -> 1 switch y; mode y; b -> 2 keep b | mode x; a -> 1")
  ) fails matcher.Endless { mode: 1, typed: ['b'], .. }
}

test "a long chain of kept keys isn't taken for a loop" {
  var lines = List<Text>()
  for link in 0..300 {
    lines.push("{link.zero_pad(3)} -> x keep {(link + 1).zero_pad(3)}")
  }

  expect typed(lines.join(";"), "000") == "x".repeat(300) + "300"
}

fn compiled(model_rules: [ModelRule]) -> Table { compile(modes_of(model.source(model_rules))) }

test "the table and the model agree on every short typing, and on what's endless" (seed: u64) {
  var rng = random.new(seed)
  for _ in 0..10 {
    model_rules = model.random_rules(edit rng)
    compiled_table = compiled(model_rules) catch endless {
      expect model.final_text(model_rules, Text.from_chars(endless.typed)) is none
      continue
    }

    for keys in model.typings(4) {
      expect model.final_text(model_rules, keys)
        == Text.from_chars(compiled_table.final_text(keys.char_list()))
    }
  }
}

// The committed text after the keys, a bar, and the pending text.
fn screen(source: Str, keys: Str) -> Text {
  compiled_table = compile(modes_of(source))
  fed = compiled_table.feed(keys.char_list())
  "{Text.from_chars(fed.text)}|{Text.from_chars(compiled_table.states[fed.next].fallback)}"
}

test screen {
  // It waits while something could still change, and no longer.
  "n -> ん; na -> な", "n"                             => "|ん"
  "n -> ん; na -> な", "na"                            => "な|"
  "ka -> か", "k"                                      => "|k"

  // Every rule that could still win begins the same way.
  "ka -> か; kan -> かん", "ka"                        => "か|"
  "ka -> か; kan -> かん", "kan"                       => "かん|"
  "ka -> か; kan -> かん", "kak"                       => "か|k"
  "a -> xy; ab -> xz", "a"                             => "x|y"

  // The rule's text begins with the keys that would be committed if it didn't match.
  "Muel -> Mül", "Mu"                                  => "M|u"

  // It's only certain because of what the kept key will become.
  `a -> X; ab -> "" keep c; c -> XY; cd -> XZ`, "a"    => "X|"
  `a -> X; ab -> "" keep c; c -> XY; cd -> Z`, "a"     => "|X"

  // After the a, the b's own rule for c can't apply, so its text doesn't count against the Y.
  "a -> X keep b; ac -> XYZ; b -> Y; bc -> W", "a"     => "XY|"

  // Any number of keys may come before the text does.
  `a -> X; aa -> "" keep a`, "aaa"                     => "X|"

  // What's certain can depend on a key that's far ahead.
  "a -> XYZ; abcdefgh -> XYW; ab -> XY", "a"           => "XY|Z"
  "a -> XYZ; abcdefgh -> XW; ab -> XY", "a"            => "X|YZ"

  // That key may come after a move back to an earlier state, which takes another round to find.
  `c -> X; cz -> "" keep b; b -> X; bz -> "" keep a; a -> X; az -> Y`, "c" => "|X"

  // It's certain whichever mode the keys turn out to be matched in.
  `mode x; a -> "" keep b switch y; ac -> XZ; mode y; b -> XY`, "a" => "X|Y"
  `mode x; a -> "" keep b switch y; ac -> X; mode y; b -> X; bd -> Y`, "a" => "|X"

  // Each press of the erase key removes a pending key. If there's none, it's committed.
  "erase <; ka -> か; kya -> きゃ", "ky<"              => "|k"
  "erase <; ka -> か; kya -> きゃ", "ky<a"             => "か|"
  "erase <; ka -> か; kya -> きゃ", "ky<<"             => "|"
  "erase <; ka -> か; kya -> きゃ", "ky<<<"            => "<|"
  "erase <", "a<"                                      => "a<|"

  // It removes a kept key like any other, and doesn't undo a match that's over.
  "erase <; tt -> っ keep t", "tt<"                    => "っ|"
  `erase <; a -> "" keep bc; bcd -> 1; be -> 2`, "a<e" => "2|"
  "erase <; n -> ん; na -> な; ka -> か", "nk<a"       => "んa|"

  // A switch that's still pending isn't made, and one that's over isn't undone.
  "erase <; mode x; a -> 1 switch y; ab -> 2; c -> 3; mode y", "a<c" => "3|"
  "erase <; mode x; a -> 1 keep b switch y; mode y; bc -> 2; c -> 3", "a<<c" => "1<3|"

  // Text isn't certain while its keys could still be erased.
  "erase <; ka -> か; kan -> かん; ki -> き", "ka"     => "|か"
  "erase <; ka -> か; kan -> かん; ki -> き", "ka<i"   => "き|"
  "erase <; a -> XY; abcde -> XZ", "abcd"              => "|XYbcd"
}

test "what's committed is exactly what the model finds to be certain" (seed: u64) {
  var rng = random.new(seed)
  near_futures = model.typings(3)
  for _ in 0..10 {
    model_rules = model.random_rules(edit rng)
    compiled_table = compiled(model_rules) catch _ { continue }
    for keys in model.typings(3) {
      committed = Text.from_chars(compiled_table.feed(keys.char_list()).text)

      // It's rare that only a longer future changes the text, and those are slow to try.
      expect committed == model.certain_text(model_rules, keys, near_futures)
        or committed == model.certain_text(model_rules, keys, model.typings(7))
    }
  }
}

// The proofs leave it open that the compiler could fail its own audit, or never notice a loop.
test "long rules either compile, or are rejected with just the rules that repeat" (seed: u64) {
  var rng = random.new(seed)
  for _ in 0..5 {
    model_rules = model.random_long_rules(edit rng)
    _ = compiled(model_rules) catch endless {
      repeating = model.repeating_rules(model_rules, Text.from_chars(endless.typed))
      expect endless.cycle.map(((keys, _)) => Text.from_chars(keys)).sorted()
        == repeating.keys().sorted()
      continue
    }
  }
}

// Where a table is after some keys, in the model's terms, and where it is if the input then ends.
data Snapshot { waiting: Progress, finished: Progress }

fn snapshot(compiled_table: Table, keys: Str) -> Snapshot {
  fed = compiled_table.feed(keys.char_list())
  state = compiled_table.states[fed.next]
  Snapshot {
    waiting: Progress {
      text: Text.from_chars(fed.text),
      pending: Text.from_chars(state.pending),
      mode: compiled_table.modes[state.mode],
    },
    finished: Progress {
      text: Text.from_chars(fed.text + state.fallback),
      mode: compiled_table.modes[state.retry],
    },
  }
}

// For a table that has no erase key, and starts in `mode`.
fn expect_to_follow_model(
  compiled_table: Table,
  model_rules: [ModelRule],
  typing: Str,
  mode: Str = "",
) {
  for size in 0..=typing.size {
    keys = typing[..size]
    actual = snapshot(compiled_table, keys)
    certain = model.certain_for_good(model_rules, keys, mode)
    waiting = Progress { mode }.after(model_rules, keys)
    expect actual.waiting == Progress { ..waiting, text: certain }
    expect actual.finished == model.finish(model_rules, keys, mode)
  }
}

test "with long rules, the text and the pending keys are the model's after every key" (seed: u64) {
  var rng = random.new(seed)
  for _ in 0..5 {
    model_rules = model.random_long_rules(edit rng)
    compiled_table = compiled(model_rules) catch _ { continue }
    typing = model.random_typing(edit rng, model_rules)
    expect_to_follow_model(compiled_table, model_rules, typing)
  }
}

test "with modes, the table is the model's after every key, or the loop is the model's" (
  seed: u64,
) {
  var rng = random.new(seed)
  for _ in 0..5 {
    written = model.random_rules_with_modes(edit rng)
    model_rules = model.layered([written])
    layered = modes_of("{model.source(written)} | {model.headings}")
    compiled_table = compile(layered) catch endless {
      keys = Text.from_chars(endless.typed)
      expect Set.of(endless.cycle.map(((matched, _)) => Text.from_chars(matched)))
        == model.repeating_rules(model_rules, keys, layered.names[endless.mode])
      continue
    }

    typing = model.random_typing(edit rng, model_rules)
    expect_to_follow_model(compiled_table, model_rules, typing, "p")
  }
}

// The model's text is all that's certain, since every pending key could yet be erased.
test "with an erase key, the table is the model's after every key" (seed: u64) {
  var rng = random.new(seed)
  for _ in 0..5 {
    written = model.random_rules_with_modes(edit rng)
    model_rules = model.layered([written])
    layered = modes_of("{model.source(written)} | {model.headings} erase <")
    compiled_table = compile(layered) catch _ { continue }
    typing = model.random_erasing(edit rng, model_rules).char_list()
    var progress = Progress { mode: "p" }
    for at, key in typing {
      progress = progress.press(model_rules, key)
      actual = snapshot(compiled_table, Text.from_chars(typing[..=at]))
      expect actual.waiting == progress

      rest = try model.finish(model_rules, progress.pending, progress.mode)
      expect actual.finished == Progress { ..rest, text: progress.text + rest.text }
    }
  }
}

test "an erase line changes neither the text of other typing, nor what's a loop" (seed: u64) {
  var rng = random.new(seed)
  for _ in 0..5 {
    written = model.random_rules_with_modes(edit rng)
    source = "{model.source(written)} | {model.headings}"
    keys = model.random_typing(edit rng, written)
    text = typed(source, keys) catch _ {
      expect typed("{source} erase <", keys) fails matcher.Endless { .. }
      continue
    }

    expect typed("{source} erase <", keys) == text
  }
}

// These rules only put in capitals the keys that they don't keep, so every key can be accounted
// for.
test "no key is lost, repeated or moved, even in a long typing" (seed: u64) {
  var rng = random.new(seed), keys = ""
  model_rules = model.random_rules(edit rng).map(rule => {
    used = 1 + rng.below(rule.keys.size)
    ModelRule { keys: rule.keys, text: rule.keys[..used].upper_ascii(), kept: rule.keys[used..] }
  })

  for _ in 0..rng.below(300) { keys.push_char(['a', 'b', 'c', 'ư'][rng.below(4)]) }
  expect Text.from_chars(compiled(model_rules).final_text(keys.char_list())).lower_ascii() == keys
}
