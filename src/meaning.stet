// What a set of rules means, in the terms that claims use. None of this is ever run.
import ./modes { Modes }
import ./rules { Rule, Rules }
import ./states { start }

part proofs/meaning

// Kept keys can make a typing longer than any list that a Map could be asked about.
pub spec fn rule_for(rules: Rules, keys: [Char]) -> Rule? {
  if keys.size <= Size.max_items() { rules.get(keys) } else { none }
}

pub spec fn has_rule(rules: Rules, keys: [Char]) -> Bool { rule_for(rules, keys) is not none }

// How many keys the longest rule at the front matches, or 0 if there's none.
pub spec fn longest(rules: Rules, keys: [Char]) -> Int {
  claim 0 <= result <= keys.size
  claim result == 0 or has_rule(rules, keys[..result])
  claim every size in result + 1..=keys.size { not has_rule(rules, keys[..size]) }

  if keys.is_empty() or has_rule(rules, keys) {
    keys.size
  } else {
    longest(rules, keys[..keys.size - 1])
  }
}

pub spec fn first_text(rules: Rules, keys: [Char]) -> [Char] {
  size = longest(rules, keys)
  if rule_for(rules, keys[..size]) is some(rule) { rule.text } else { keys[..min(1, keys.size)] }
}

pub spec fn left_over(rules: Rules, keys: [Char]) -> [Char] {
  size = longest(rules, keys)
  if rule_for(rules, keys[..size]) is some(rule) {
    rule.kept + keys[size..]
  } else {
    keys[min(1, keys.size)..]
  }
}

pub spec fn is_mode(modes: Modes, mode: Int) -> Bool { 0 <= mode < modes.names.size }

pub spec fn rules_in(modes: Modes, mode: Int) -> Rules {
  modes.rules[if is_mode(modes, mode) { mode } else { start }]
}

pub spec fn mode_after(modes: Modes, mode: Int, rule: Rule) -> Int {
  name = rule.switch else return mode
  modes.numbers.get(name) else mode
}

// The mode in which the keys that are left over are matched. Only the rule that won can change it.
pub spec fn next_mode(modes: Modes, mode: Int, keys: [Char]) -> Int {
  claim if is_mode(modes, mode) { is_mode(modes, result) }

  rules = rules_in(modes, mode)
  rule = rule_for(rules, keys[..longest(rules, keys)]) else return mode
  mode_after(modes, mode, rule)
}

// Rules only give a meaning to keys like these. `Table.erases_one_key` says what the erase key
// does.
pub spec fn lacks_erase(modes: Modes, keys: [Char]) -> Bool {
  if modes.erase is some(erase) { not keys.has(erase) } else { true }
}

pub spec fn never_keeps_erase(modes: Modes) -> Bool {
  every rules in modes.rules {
    every _, rule in rules { lacks_erase(modes, rule.kept) }
  }
}

// Whether these differ in nothing but their erase keys.
pub spec fn have_same_rules(modes: Modes, others: Modes) -> Bool {
  identical(modes.rules, others.rules) and identical(modes.numbers, others.numbers)
}

// A number of matches, which has no limit.
pub spec data Steps { count: Int }

// Whether keys that are typed in `mode` are used up after at most this many matches.
pub spec fn ends_within(modes: Modes, mode: Int, keys: [Char], steps: Int) -> Bool {
  claim if result { steps >= 0 }

  if keys.is_empty() or steps <= 0 { return keys.is_empty() and steps >= 0 }
  left = left_over(rules_in(modes, mode), keys)
  ends_within(modes, next_mode(modes, mode, keys), left, steps - 1)
}

// Whether the keys are ever used up, and not fed back forever.
pub spec fn ends(modes: Modes, mode: Int, keys: [Char]) -> Bool {
  any steps: Steps { ends_within(modes, mode, keys, steps.count) }
}

// The text that the first so many matches commit.
pub spec fn text_within(modes: Modes, mode: Int, keys: [Char], steps: Int) -> [Char] {
  if keys.is_empty() or steps <= 0 { return [] }
  rules = rules_in(modes, mode)
  first_text(rules, keys)
    + text_within(modes, next_mode(modes, mode, keys), left_over(rules, keys), steps - 1)
}

// The mode that they lead to.
pub spec fn mode_within(modes: Modes, mode: Int, keys: [Char], steps: Int) -> Int {
  if keys.is_empty() or steps <= 0 { return mode }
  left = left_over(rules_in(modes, mode), keys)
  mode_within(modes, next_mode(modes, mode, keys), left, steps - 1)
}

// Whether the rules use up these keys, commit just this text as they do, and end in `last_mode`.
pub spec fn makes(modes: Modes, mode: Int, keys: [Char], text: [Char], last_mode: Int) -> Bool {
  any steps: Steps {
    makes_within(modes, mode, keys, text, last_mode, steps.count)
  }
}

pub spec fn makes_within(
  modes: Modes,
  mode: Int,
  keys: [Char],
  text: [Char],
  last_mode: Int,
  steps: Int,
) -> Bool {
  ends_within(modes, mode, keys, steps)
    and text_within(modes, mode, keys, steps) == text
    and mode_within(modes, mode, keys, steps) == last_mode
}

// Whether these keys have a first match that no later key could change, as no longer rule begins
// with them.
pub spec fn is_decided(rules: Rules, keys: [Char]) -> Bool {
  keys.size > 0
    and every longer, _ in rules { longer.size <= keys.size or not keys.is_prefix_of(longer) }
}

// The keys that are left after at most this many matches, if only decided ones are made.
pub spec fn waiting_within(modes: Modes, mode: Int, keys: [Char], steps: Int) -> [Char] {
  rules = rules_in(modes, mode)
  if steps <= 0 or not is_decided(rules, keys) { return keys }
  waiting_within(modes, next_mode(modes, mode, keys), left_over(rules, keys), steps - 1)
}

// The mode that they wait in.
pub spec fn waiting_mode_within(modes: Modes, mode: Int, keys: [Char], steps: Int) -> Int {
  rules = rules_in(modes, mode)
  if steps <= 0 or not is_decided(rules, keys) { return mode }
  waiting_mode_within(modes, next_mode(modes, mode, keys), left_over(rules, keys), steps - 1)
}

// Whether `pending` is what's left of the keys once every decided match has been made, and
// `pending_mode` is where those matches lead.
pub spec fn leaves_pending(
  modes: Modes,
  mode: Int,
  keys: [Char],
  pending: [Char],
  pending_mode: Int,
) -> Bool {
  not is_decided(rules_in(modes, pending_mode), pending) and any steps: Steps {
    waiting_within(modes, mode, keys, steps.count) == pending
      and waiting_mode_within(modes, mode, keys, steps.count) == pending_mode
  }
}

spec fn gives_back(rules: Rules, key: Char) -> Bool {
  every matched, rule in rules {
    matched.count_of(key) <= rule.text.count_of(key) + rule.kept.count_of(key)
  }
}

// No key is lost: the text has each key as often as it was typed, unless some rule uses that key
// up.
pub proof fn no_key_is_lost(
  modes: Modes,
  mode: Int,
  keys: [Char],
  text: [Char],
  last_mode: Int,
  key: Char,
) {
  require makes(modes, mode, keys, text, last_mode)
  require every rules in modes.rules { gives_back(rules, key) }
  claim keys.count_of(key) <= text.count_of(key)

  prove every steps: Steps {
    if ends_within(modes, mode, keys, steps.count) {
      keys.count_of(key) <= text_within(modes, mode, keys, steps.count).count_of(key)
    }
  } by {
    none_lost_within(modes, mode, keys, key, steps.count)
  }
}

spec fn never_matches(rules: Rules, key: Char) -> Bool {
  every matched, _ in rules { not matched.has(key) }
}

// A key that no rule matches, such as a space, stays in its place. It ends any partial match just
// as the end of the input would, and the keys after it start afresh in the mode that this leaves.
pub proof fn other_keys_stay_in_place(
  modes: Modes,
  mode: Int,
  before: [Char],
  text_before: [Char],
  mode_between: Int,
  key: Char,
  after: [Char],
  text_after: [Char],
  last_mode: Int,
) {
  require every rules in modes.rules { never_matches(rules, key) }
  require makes(modes, mode, before, text_before, mode_between)
  require makes(modes, mode_between, after, text_after, last_mode)
  claim makes(modes, mode, before + [key] + after, text_before + [key] + text_after, last_mode)

  prove every steps: Steps {
    if makes_within(modes, mode, before, text_before, mode_between, steps.count) {
      makes(modes, mode, before + [key] + after, text_before + [key] + text_after, last_mode)
    }
  } by {
    in_place_within(modes, mode, before, key, after, text_after, last_mode, steps.count)
  }
}

// Whether these rules can only switch if `key` is typed.
spec fn only_switch_by(rules: Rules, key: Char) -> Bool {
  every matched, rule in rules {
    (rule.switch is none or matched.has(key)) and not rule.kept.has(key)
  }
}

// If each of my mode's switches needs some key, such as `;`, then until I type it, I stay in that
// mode. And I'd get the same text if all the other modes had quite different rules.
pub proof fn other_modes_keep_out(
  modes: Modes,
  others: Modes,
  mode: Int,
  keys: [Char],
  text: [Char],
  last_mode: Int,
  key: Char,
) {
  require only_switch_by(rules_in(modes, mode), key), not keys.has(key)
  require identical(rules_in(others, mode), rules_in(modes, mode))
  require makes(modes, mode, keys, text, last_mode)
  claim last_mode == mode and makes(others, mode, keys, text, mode)

  prove every steps: Steps {
    if makes_within(modes, mode, keys, text, last_mode, steps.count) {
      last_mode == mode and makes(others, mode, keys, text, mode)
    }
  } by {
    kept_out_within(modes, others, mode, keys, key, steps.count)
  }
}
