// Facts about matching that the matcher's and the audit's proofs share.
part of meaning

// A key that doesn't complete a rule leaves the first match as it was.
pub proof fn same_match(modes: Modes, mode: Int, keys: [Char], key: Char) {
  spec rules = rules_in(modes, mode)

  require keys.size > 0, not has_rule(rules, keys + [key])

  claim first_text(rules, keys + [key]) == first_text(rules, keys)
  claim left_over(rules, keys + [key]) == left_over(rules, keys) + [key]
  claim next_mode(modes, mode, keys + [key]) == next_mode(modes, mode, keys)
}

pub proof fn stays_decided(modes: Modes, mode: Int, keys: [Char], more: [Char]) {
  spec rules = rules_in(modes, mode)

  require is_decided(rules, keys)

  claim is_decided(rules, keys + more)
  claim left_over(rules, keys + more) == left_over(rules, keys) + more
  claim next_mode(modes, mode, keys + more) == next_mode(modes, mode, keys)

  key = more.last() else return
  earlier = more[..more.size - 1]
  stays_decided(modes, mode, keys, earlier)
  same_match(modes, mode, keys + earlier, key)
}

pub proof fn ends_within_more(modes: Modes, mode: Int, keys: [Char], steps: Int) {
  require ends_within(modes, mode, keys, steps)
  claim ends_within(modes, mode, keys, steps + 1)
  decreases steps

  if keys.is_empty() { return }
  left = left_over(rules_in(modes, mode), keys)
  ends_within_more(modes, next_mode(modes, mode, keys), left, steps - 1)
}

proof fn ends_after(modes: Modes, mode: Int, keys: [Char], steps: Steps) {
  require ends_within(modes, mode, keys, steps.count)
  claim ends(modes, mode, keys)
}

pub proof fn ends_as_the_rest_does(modes: Modes, mode: Int, keys: [Char]) {
  spec next = next_mode(modes, mode, keys)
  spec left = left_over(rules_in(modes, mode), keys)
  claim if keys.is_empty() { ends(modes, mode, keys) }
  claim ends(modes, mode, keys) == ends(modes, next, left)

  if keys.is_empty() {
    ends_after(modes, mode, keys, Steps { count: 0 })
    return
  }

  prove every steps: Steps {
    if ends_within(modes, mode, keys, steps.count) { ends(modes, next, left) }
  } by {
    ends_after(modes, next, left, Steps { count: steps.count - 1 })
  }

  prove every steps: Steps {
    if ends_within(modes, next, left, steps.count) { ends(modes, mode, keys) }
  } by {
    ends_after(modes, mode, keys, Steps { count: steps.count + 1 })
  }
}

// Whether the keys of each of a mode's rules are used up, when they're typed in that mode.
pub spec fn each_rule_ends(modes: Modes, mode: Int) -> Bool {
  every matched, _ in rules_in(modes, mode) { ends(modes, mode, matched) }
}

// Any loop can be set off by the keys of one rule, so there's no need to try longer typings.
pub proof fn every_typing_ends(modes: Modes, mode: Int, keys: [Char]) {
  require is_mode(modes, mode), every each in 0..modes.names.size { each_rule_ends(modes, each) }
  claim ends(modes, mode, keys)

  key = keys.last() else {
    ends_as_the_rest_does(modes, mode, keys)
    return
  }

  earlier = keys[..keys.size - 1]
  every_typing_ends(modes, mode, earlier)
  prove every steps: Steps {
    if ends_within(modes, mode, earlier, steps.count) { ends(modes, mode, keys) }
  } by {
    one_more_key_ends(modes, mode, earlier, key, steps.count)
  }
}

// The new key waits behind the others, until it either completes a rule or is all that's left.
proof fn one_more_key_ends(modes: Modes, mode: Int, keys: [Char], key: Char, steps: Int) {
  require is_mode(modes, mode), every each in 0..modes.names.size { each_rule_ends(modes, each) }
  require ends_within(modes, mode, keys, steps)
  claim ends(modes, mode, keys + [key])
  decreases steps

  rules = rules_in(modes, mode)
  if has_rule(rules, keys + [key]) { return }
  ends_as_the_rest_does(modes, mode, keys + [key])
  if keys.size > 0 {
    same_match(modes, mode, keys, key)
    one_more_key_ends(modes, next_mode(modes, mode, keys), left_over(rules, keys), key, steps - 1)
  }
}

proof fn none_lost_within(modes: Modes, mode: Int, keys: [Char], key: Char, steps: Int) {
  require ends_within(modes, mode, keys, steps)
  require every rules in modes.rules { gives_back(rules, key) }
  claim keys.count_of(key) <= text_within(modes, mode, keys, steps).count_of(key)
  decreases steps

  if keys.is_empty() { return }
  rules = rules_in(modes, mode)
  prove gives_back(rules, key)
  none_lost_within(modes, next_mode(modes, mode, keys), left_over(rules, keys), key, steps - 1)
}

proof fn makes_one_more(modes: Modes, mode: Int, keys: [Char], rest_text: [Char], last_mode: Int) {
  spec next = next_mode(modes, mode, keys)
  spec left = left_over(rules_in(modes, mode), keys)
  spec text = first_text(rules_in(modes, mode), keys) + rest_text

  require keys.size > 0, makes(modes, next, left, rest_text, last_mode)

  claim makes(modes, mode, keys, text, last_mode)

  prove every steps: Steps {
    if makes_within(modes, next, left, rest_text, last_mode, steps.count) {
      makes(modes, mode, keys, text, last_mode)
    }
  } by {
    makes_after(modes, mode, keys, text, last_mode, Steps { count: steps.count + 1 })
  }
}

proof fn makes_after(
  modes: Modes,
  mode: Int,
  keys: [Char],
  text: [Char],
  last_mode: Int,
  steps: Steps,
) {
  require makes_within(modes, mode, keys, text, last_mode, steps.count)
  claim makes(modes, mode, keys, text, last_mode)
}

// No match reaches past a key that's in no rule.
proof fn match_stops_at(rules: Rules, before: [Char], key: Char, after: [Char]) {
  require never_matches(rules, key)
  claim longest(rules, before + [key] + after) == longest(rules, before)

  if after.size > 0 { match_stops_at(rules, before, key, after[..after.size - 1]) }
}

proof fn in_place_within(
  modes: Modes,
  mode: Int,
  before: [Char],
  key: Char,
  after: [Char],
  text_after: [Char],
  last_mode: Int,
  steps: Int,
) {
  spec keys = before + [key] + after

  require every rules in modes.rules { never_matches(rules, key) }
  require ends_within(modes, mode, before, steps)
  require makes(modes, mode_within(modes, mode, before, steps), after, text_after, last_mode)

  claim makes(
    modes,
    mode,
    keys,
    text_within(modes, mode, before, steps) + [key] + text_after,
    last_mode,
  )

  decreases steps

  rules = rules_in(modes, mode)
  match_stops_at(rules, before, key, after)
  if before.is_empty() {
    makes_one_more(modes, mode, keys, text_after, last_mode)
  } else {
    next = next_mode(modes, mode, before)
    left = left_over(rules, before)
    in_place_within(modes, next, left, key, after, text_after, last_mode, steps - 1)
    rest_text = text_within(modes, next, left, steps - 1) + [key] + text_after
    makes_one_more(modes, mode, keys, rest_text, last_mode)
  }
}

proof fn kept_out_within(
  modes: Modes,
  others: Modes,
  mode: Int,
  keys: [Char],
  key: Char,
  steps: Int,
) {
  require only_switch_by(rules_in(modes, mode), key), not keys.has(key)
  require identical(rules_in(others, mode), rules_in(modes, mode))
  require ends_within(modes, mode, keys, steps)
  claim mode_within(modes, mode, keys, steps) == mode
  claim makes_within(others, mode, keys, text_within(modes, mode, keys, steps), mode, steps)
  decreases steps

  if keys.is_empty() { return }
  prove next_mode(modes, mode, keys) == mode and next_mode(others, mode, keys) == mode
  kept_out_within(modes, others, mode, left_over(rules_in(modes, mode), keys), key, steps - 1)
}

pub proof fn same_within(modes: Modes, others: Modes, mode: Int, keys: [Char], steps: Int) {
  require have_same_rules(modes, others)
  claim ends_within(modes, mode, keys, steps) == ends_within(others, mode, keys, steps)
  claim text_within(modes, mode, keys, steps) == text_within(others, mode, keys, steps)
  decreases steps

  if keys.is_empty() or steps <= 0 { return }
  left = left_over(rules_in(modes, mode), keys)
  same_within(modes, others, next_mode(modes, mode, keys), left, steps - 1)
}
