// What a set of rules means, in the terms that claims use. None of this is ever run.
import ./rules { Rule, Rules }

part proofs/meaning

// Kept keys can make a typing longer than any list that a Map could be asked about.
pub spec fn rule_for(rules: Rules, keys: [Char]) -> Rule? {
  if keys.size <= Size.max_items() { rules.get(keys) } else { none }
}

pub spec fn has_rule(rules: Rules, keys: [Char]) -> Bool { rule_for(rules, keys) is not none }

// How many keys the longest rule at the front matches, or 0 if there's none.
pub spec fn longest(rules: Rules, keys: [Char]) -> Int {
  claim 0 <= result <= keys.size
  claim result == 0 or has_rule(rules, keys[..result])
  claim every size in result + 1..=keys.size { not has_rule(rules, keys[..size]) }

  if keys.is_empty() or has_rule(rules, keys) {
    keys.size
  } else {
    longest(rules, keys[..keys.size - 1])
  }
}

pub spec fn first_text(rules: Rules, keys: [Char]) -> [Char] {
  size = longest(rules, keys)
  if rule_for(rules, keys[..size]) is some(rule) { rule.text } else { keys[..min(1, keys.size)] }
}

pub spec fn left_over(rules: Rules, keys: [Char]) -> [Char] {
  size = longest(rules, keys)
  if rule_for(rules, keys[..size]) is some(rule) {
    rule.kept + keys[size..]
  } else {
    keys[min(1, keys.size)..]
  }
}

// A number of matches, which has no limit.
pub spec data Steps { count: Int }

// Whether the keys are used up after at most this many matches.
pub spec fn ends_within(rules: Rules, keys: [Char], steps: Int) -> Bool {
  claim if result { steps >= 0 }

  steps >= 0
    and (keys.is_empty() or (steps > 0 and ends_within(rules, left_over(rules, keys), steps - 1)))
}

// Whether the keys are ever used up, and not fed back forever.
pub spec fn ends(rules: Rules, keys: [Char]) -> Bool {
  any steps: Steps { ends_within(rules, keys, steps.count) }
}

// The text that the first so many matches commit.
pub spec fn text_within(rules: Rules, keys: [Char], steps: Int) -> [Char] {
  if keys.is_empty() or steps <= 0 { return [] }
  first_text(rules, keys) + text_within(rules, left_over(rules, keys), steps - 1)
}

// Whether the rules use up these keys, and commit just this text as they do.
pub spec fn makes(rules: Rules, keys: [Char], text: [Char]) -> Bool {
  any steps: Steps {
    ends_within(rules, keys, steps.count) and text_within(rules, keys, steps.count) == text
  }
}

// Whether these keys have a first match that no later key could change, as no longer rule begins
// with them.
pub spec fn is_decided(rules: Rules, keys: [Char]) -> Bool {
  keys.size > 0
    and every longer, _ in rules { longer.size <= keys.size or not keys.is_prefix_of(longer) }
}

// The keys that are left after at most this many matches, if only decided ones are made.
pub spec fn waiting_within(rules: Rules, keys: [Char], steps: Int) -> [Char] {
  if steps <= 0 or not is_decided(rules, keys) { return keys }
  waiting_within(rules, left_over(rules, keys), steps - 1)
}

// Whether `pending` is what's left of the keys once every decided match has been made.
pub spec fn leaves_pending(rules: Rules, keys: [Char], pending: [Char]) -> Bool {
  not is_decided(rules, pending)
    and any steps: Steps { waiting_within(rules, keys, steps.count) == pending }
}

// No key is lost: the text has each key as often as it was typed, unless some rule uses that key
// up.
pub proof fn no_key_is_lost(rules: Rules, keys: [Char], text: [Char], key: Char) {
  require makes(rules, keys, text)
  require every matched, rule in rules {
    matched.count_of(key) <= rule.text.count_of(key) + rule.kept.count_of(key)
  }

  claim keys.count_of(key) <= text.count_of(key)

  prove every steps: Steps {
    if ends_within(rules, keys, steps.count) {
      keys.count_of(key) <= text_within(rules, keys, steps.count).count_of(key)
    }
  } by {
    none_lost_within(rules, keys, key, steps.count)
  }
}

// A key that no rule matches, such as a space, stays in its place. It ends any partial match just
// as the end of the input would, and the keys after it start afresh.
pub proof fn other_keys_stay_in_place(
  rules: Rules,
  before: [Char],
  text_before: [Char],
  key: Char,
  after: [Char],
  text_after: [Char],
) {
  require every matched, _ in rules { not matched.has(key) }
  require makes(rules, before, text_before), makes(rules, after, text_after)
  claim makes(rules, before + [key] + after, text_before + [key] + text_after)

  prove every steps: Steps {
    if ends_within(rules, before, steps.count)
        and text_within(rules, before, steps.count) == text_before {
      makes(rules, before + [key] + after, text_before + [key] + text_after)
    }
  } by {
    in_place_within(rules, before, key, after, text_after, steps.count)
  }
}
