// Facts about matching that the matcher's and the audit's proofs share.
part of meaning

// A key that doesn't complete a rule leaves the first match as it was.
pub proof fn same_match(rules: Rules, keys: [Char], key: Char) {
  require keys.size > 0, not has_rule(rules, keys + [key])
  claim first_text(rules, keys + [key]) == first_text(rules, keys)
  claim left_over(rules, keys + [key]) == left_over(rules, keys) + [key]
}

pub proof fn stays_decided(rules: Rules, keys: [Char], more: [Char]) {
  require is_decided(rules, keys)
  claim is_decided(rules, keys + more)
  claim left_over(rules, keys + more) == left_over(rules, keys) + more

  key = more.last() else return
  earlier = more[..more.size - 1]
  stays_decided(rules, keys, earlier)
  prove keys + earlier + [key] == keys + more
}

pub proof fn ends_within_more(rules: Rules, keys: [Char], steps: Int) {
  require ends_within(rules, keys, steps)
  claim ends_within(rules, keys, steps + 1)
  decreases steps

  if keys.size > 0 { ends_within_more(rules, left_over(rules, keys), steps - 1) }
}

proof fn ends_after(rules: Rules, keys: [Char], steps: Steps) {
  require ends_within(rules, keys, steps.count)
  claim ends(rules, keys)
}

pub proof fn ends_as_the_rest_does(rules: Rules, keys: [Char]) {
  claim if keys.is_empty() { ends(rules, keys) }
  claim ends(rules, keys) == ends(rules, left_over(rules, keys))

  if keys.is_empty() {
    ends_after(rules, keys, Steps { count: 0 })
    return
  }

  left = left_over(rules, keys)
  prove every steps: Steps {
    if ends_within(rules, keys, steps.count) { ends(rules, left) }
  } by {
    ends_after(rules, left, Steps { count: steps.count - 1 })
  }

  prove every steps: Steps {
    if ends_within(rules, left, steps.count) { ends(rules, keys) }
  } by {
    ends_after(rules, keys, Steps { count: steps.count + 1 })
  }
}

// Any loop can be set off by the keys of one rule, so there's no need to try longer typings.
pub proof fn every_typing_ends(rules: Rules, keys: [Char]) {
  require every matched, _ in rules { ends(rules, matched) }
  claim ends(rules, keys)

  key = keys.last() else return
  earlier = keys[..keys.size - 1]
  every_typing_ends(rules, earlier)
  prove every steps: Steps {
    if ends_within(rules, earlier, steps.count) { ends(rules, keys) }
  } by {
    one_more_key_ends(rules, earlier, key, steps.count)
  }
}

// The new key waits behind the others, until it either completes a rule or is all that's left.
proof fn one_more_key_ends(rules: Rules, keys: [Char], key: Char, steps: Int) {
  require every matched, _ in rules { ends(rules, matched) }
  require ends_within(rules, keys, steps)
  claim ends(rules, keys + [key])
  decreases steps

  if has_rule(rules, keys + [key]) { return }
  ends_as_the_rest_does(rules, keys + [key])
  if keys.is_empty() {
    ends_as_the_rest_does(rules, [])
    prove left_over(rules, keys + [key]) == []
  } else {
    one_more_key_ends(rules, left_over(rules, keys), key, steps - 1)
  }
}

proof fn none_lost_within(rules: Rules, keys: [Char], key: Char, steps: Int) {
  require ends_within(rules, keys, steps)
  require every matched, rule in rules {
    matched.count_of(key) <= rule.text.count_of(key) + rule.kept.count_of(key)
  }

  claim keys.count_of(key) <= text_within(rules, keys, steps).count_of(key)
  decreases steps

  if keys.is_empty() { return }
  none_lost_within(rules, left_over(rules, keys), key, steps - 1)
}

proof fn makes_one_more(rules: Rules, keys: [Char], rest_text: [Char]) {
  require keys.size > 0, makes(rules, left_over(rules, keys), rest_text)
  claim makes(rules, keys, first_text(rules, keys) + rest_text)

  left = left_over(rules, keys)
  prove every steps: Steps {
    if ends_within(rules, left, steps.count)
        and text_within(rules, left, steps.count) == rest_text {
      makes(rules, keys, first_text(rules, keys) + rest_text)
    }
  } by {
    makes_within(rules, keys, Steps { count: steps.count + 1 })
  }
}

proof fn makes_within(rules: Rules, keys: [Char], steps: Steps) {
  require ends_within(rules, keys, steps.count)
  claim makes(rules, keys, text_within(rules, keys, steps.count))
}

// No match reaches past a key that's in no rule.
proof fn match_stops_at(rules: Rules, before: [Char], key: Char, after: [Char]) {
  require every matched, _ in rules { not matched.has(key) }
  claim longest(rules, before + [key] + after) == longest(rules, before)

  if after.size > 0 { match_stops_at(rules, before, key, after[..after.size - 1]) }
}

proof fn in_place_within(
  rules: Rules,
  before: [Char],
  key: Char,
  after: [Char],
  text_after: [Char],
  steps: Int,
) {
  require every matched, _ in rules { not matched.has(key) }
  require ends_within(rules, before, steps), makes(rules, after, text_after)
  claim makes(rules, before + [key] + after, text_within(rules, before, steps) + [key] + text_after)
  decreases steps

  keys = before + [key] + after
  match_stops_at(rules, before, key, after)
  if before.is_empty() {
    makes_one_more(rules, keys, text_after)
  } else {
    left = left_over(rules, before)
    in_place_within(rules, left, key, after, text_after, steps - 1)
    rest_text = text_within(rules, left, steps - 1) + [key] + text_after
    makes_one_more(rules, keys, rest_text)
  }
}
