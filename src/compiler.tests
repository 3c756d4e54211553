import random
import ./helpers { rules_of }
import ./model { ModelRule }
import ./matcher
import ./rules

fn typed(source: Str, keys: Str) -> Text {
  Text.from_chars(compile(rules_of(source)).final_text(keys.char_list()))
}

test typed {
  // The longest rule wins, wherever it is in the file.
  "n -> ん; na -> な; nya -> にゃ", "nyanan" => "にゃなん"
  "nya -> にゃ; na -> な; n -> ん", "nyanan" => "にゃなん"

  // A partial match fails, or the input ends in one.
  "n -> ん; nya -> にゃ; yo -> よ", "nyo"    => "んよ"
  "n -> ん; nya -> にゃ", "ny?ny"            => "んy?んy"
  "aab -> 1", "aaab"                         => "a1"
  "", "añ"                                   => "añ"

  // Kept keys begin the next match, and are committed as they are if there's none.
  "tt -> っ keep t; te -> て", "ttett"       => "ってっt"
  `aa -> "" keep â; âs -> ấ`, "aasaa"        => "ấâ"

  // Text isn't matched again, so this is no loop.
  "a -> aa", "aa"                            => "aaaa"
}

test "a loop is rejected, with keys that set it off" {
  expect compile(rules_of("a -> 1; bc -> 2 keep bc")) fails matcher.Endless {
    typed: ['b', 'c'],
    ..,
  }

  // Any key after the a would end this loop, but the end of the input doesn't.
  expect compile(rules_of("a -> 1 keep a; aa -> 2; ab -> 3")) fails matcher.Endless { .. }
}

test "only the rules that are left after layering can make a loop" {
  looping = rules_of("a -> 1 keep b; b -> 2 keep a")
  expect compile(rules.overlay(looping, rules_of("b -> 2"))) succeeds

  harmless = rules_of("a -> 1 keep b")
  expect compile(rules.overlay(harmless, rules_of("b -> 2 keep a"))) fails matcher.Endless { .. }
}

test "a long chain of kept keys isn't taken for a loop" {
  var lines = List<Text>()
  for link in 0..300 {
    lines.push("{link.zero_pad(3)} -> x keep {(link + 1).zero_pad(3)}")
  }

  expect typed(lines.join(";"), "000") == "x".repeat(300) + "300"
}

fn compiled(model_rules: [ModelRule]) -> Table { compile(rules_of(model.source(model_rules))) }

test "the table and the model agree on every short typing, and on what's endless" (seed: u64) {
  var rng = random.new(seed)
  for _ in 0..10 {
    model_rules = model.random_rules(edit rng)
    compiled_table = compiled(model_rules) catch endless {
      expect model.final_text(model_rules, Text.from_chars(endless.typed)) is none
      continue
    }

    for keys in model.typings(4) {
      expect model.final_text(model_rules, keys)
        == Text.from_chars(compiled_table.final_text(keys.char_list()))
    }
  }
}
