// What a set of rules means, in the terms that claims use. None of this is ever run.
import ./rules { Rule, Rules }

// Kept keys can make a typing longer than any list that a Map could be asked about.
pub spec fn rule_for(rules: Rules, keys: [Char]) -> Rule? {
  if keys.size <= Size.max_items() { rules.get(keys) } else { none }
}

pub spec fn has_rule(rules: Rules, keys: [Char]) -> Bool { rule_for(rules, keys) is not none }

// How many keys the longest rule at the front matches, or 0 if there's none.
pub spec fn longest(rules: Rules, keys: [Char]) -> Int {
  claim 0 <= result <= keys.size
  claim result == 0 or has_rule(rules, keys[..result])
  claim every size in result + 1..=keys.size { not has_rule(rules, keys[..size]) }

  if keys.is_empty() or has_rule(rules, keys) {
    keys.size
  } else {
    longest(rules, keys[..keys.size - 1])
  }
}

pub spec fn first_text(rules: Rules, keys: [Char]) -> [Char] {
  size = longest(rules, keys)
  if rule_for(rules, keys[..size]) is some(rule) { rule.text } else { keys[..min(1, keys.size)] }
}

pub spec fn left_over(rules: Rules, keys: [Char]) -> [Char] {
  size = longest(rules, keys)
  if rule_for(rules, keys[..size]) is some(rule) {
    rule.kept + keys[size..]
  } else {
    keys[min(1, keys.size)..]
  }
}

// A number of matches, which has no limit.
pub spec data Steps { count: Int }

// Whether the keys are used up after at most this many matches.
pub spec fn ends_within(rules: Rules, keys: [Char], steps: Int) -> Bool {
  claim if result { steps >= 0 }

  steps >= 0
    and (keys.is_empty() or (steps > 0 and ends_within(rules, left_over(rules, keys), steps - 1)))
}

// Whether the keys are ever used up, and not fed back forever.
pub spec fn ends(rules: Rules, keys: [Char]) -> Bool {
  any steps: Steps { ends_within(rules, keys, steps.count) }
}

// The text that the first so many matches commit.
pub spec fn text_within(rules: Rules, keys: [Char], steps: Int) -> [Char] {
  if keys.is_empty() or steps <= 0 { return [] }
  first_text(rules, keys) + text_within(rules, left_over(rules, keys), steps - 1)
}

// Whether the rules use up these keys, and commit just this text as they do.
pub spec fn makes(rules: Rules, keys: [Char], text: [Char]) -> Bool {
  any steps: Steps {
    ends_within(rules, keys, steps.count) and text_within(rules, keys, steps.count) == text
  }
}

// Whether some rule is longer than these keys, and begins with them.
pub spec fn could_grow(rules: Rules, keys: [Char]) -> Bool {
  any longer, _ in rules { keys.size < longer.size and keys.is_prefix_of(longer) }
}

// A key that doesn't complete a rule leaves the first match as it was.
pub proof fn same_match(rules: Rules, keys: [Char], key: Char) {
  require keys.size > 0, not has_rule(rules, keys + [key])
  claim first_text(rules, keys + [key]) == first_text(rules, keys)
  claim left_over(rules, keys + [key]) == left_over(rules, keys) + [key]
}

proof fn ends_after(rules: Rules, keys: [Char], steps: Steps) {
  require ends_within(rules, keys, steps.count)
  claim ends(rules, keys)
}

pub proof fn ends_as_the_rest_does(rules: Rules, keys: [Char]) {
  claim if keys.is_empty() { ends(rules, keys) }
  claim ends(rules, keys) == ends(rules, left_over(rules, keys))

  if keys.is_empty() {
    ends_after(rules, keys, Steps { count: 0 })
    return
  }

  left = left_over(rules, keys)
  prove every steps: Steps {
    if ends_within(rules, keys, steps.count) { ends(rules, left) }
  } by {
    ends_after(rules, left, Steps { count: steps.count - 1 })
  }

  prove every steps: Steps {
    if ends_within(rules, left, steps.count) { ends(rules, keys) }
  } by {
    ends_after(rules, keys, Steps { count: steps.count + 1 })
  }
}

// Any loop can be set off by the keys of one rule, so there's no need to try longer typings.
pub proof fn every_typing_ends(rules: Rules, keys: [Char]) {
  require every matched, _ in rules { ends(rules, matched) }
  claim ends(rules, keys)

  ends_as_the_rest_does(rules, keys)
  key = keys.last() else return
  earlier = keys[..keys.size - 1]
  every_typing_ends(rules, earlier)
  prove earlier + [key] == keys
  prove every steps: Steps {
    if ends_within(rules, earlier, steps.count) { ends(rules, keys) }
  } by {
    one_more_key_ends(rules, earlier, key, steps.count)
  }
}

// The new key waits behind the others, until it either completes a rule or is all that's left.
proof fn one_more_key_ends(rules: Rules, keys: [Char], key: Char, steps: Int) {
  require every matched, _ in rules { ends(rules, matched) }
  require ends_within(rules, keys, steps)
  claim ends(rules, keys + [key])
  decreases steps

  if has_rule(rules, keys + [key]) { return }
  ends_as_the_rest_does(rules, keys + [key])
  if keys.is_empty() {
    ends_as_the_rest_does(rules, [])
    prove left_over(rules, keys + [key]) == []
  } else {
    same_match(rules, keys, key)
    one_more_key_ends(rules, left_over(rules, keys), key, steps - 1)
  }
}
