// Facts about matching that the matcher's and the audit's proofs share.
part of meaning

// A key that doesn't complete a rule leaves the first match as it was.
pub proof fn same_match(rules: Rules, keys: [Char], key: Char) {
  require keys.size > 0, not has_rule(rules, keys + [key])
  claim first_text(rules, keys + [key]) == first_text(rules, keys)
  claim left_over(rules, keys + [key]) == left_over(rules, keys) + [key]
}

pub proof fn stays_decided(rules: Rules, keys: [Char], more: [Char]) {
  require is_decided(rules, keys)
  claim is_decided(rules, keys + more)
  claim left_over(rules, keys + more) == left_over(rules, keys) + more

  key = more.last() else return
  earlier = more[..more.size - 1]
  stays_decided(rules, keys, earlier)
  prove keys + earlier + [key] == keys + more
  prove keys.is_prefix_of(keys + more)
  same_match(rules, keys + earlier, key)
}

pub proof fn ends_within_more(rules: Rules, keys: [Char], steps: Int) {
  require ends_within(rules, keys, steps)
  claim ends_within(rules, keys, steps + 1)
  decreases steps

  if keys.size > 0 { ends_within_more(rules, left_over(rules, keys), steps - 1) }
}

proof fn ends_after(rules: Rules, keys: [Char], steps: Steps) {
  require ends_within(rules, keys, steps.count)
  claim ends(rules, keys)
}

pub proof fn ends_as_the_rest_does(rules: Rules, keys: [Char]) {
  claim if keys.is_empty() { ends(rules, keys) }
  claim ends(rules, keys) == ends(rules, left_over(rules, keys))

  if keys.is_empty() {
    ends_after(rules, keys, Steps { count: 0 })
    return
  }

  left = left_over(rules, keys)
  prove every steps: Steps {
    if ends_within(rules, keys, steps.count) { ends(rules, left) }
  } by {
    ends_after(rules, left, Steps { count: steps.count - 1 })
  }

  prove every steps: Steps {
    if ends_within(rules, left, steps.count) { ends(rules, keys) }
  } by {
    ends_after(rules, keys, Steps { count: steps.count + 1 })
  }
}

// Any loop can be set off by the keys of one rule, so there's no need to try longer typings.
pub proof fn every_typing_ends(rules: Rules, keys: [Char]) {
  require every matched, _ in rules { ends(rules, matched) }
  claim ends(rules, keys)

  ends_as_the_rest_does(rules, keys)
  key = keys.last() else return
  earlier = keys[..keys.size - 1]
  every_typing_ends(rules, earlier)
  prove earlier + [key] == keys
  prove every steps: Steps {
    if ends_within(rules, earlier, steps.count) { ends(rules, keys) }
  } by {
    one_more_key_ends(rules, earlier, key, steps.count)
  }
}

// The new key waits behind the others, until it either completes a rule or is all that's left.
proof fn one_more_key_ends(rules: Rules, keys: [Char], key: Char, steps: Int) {
  require every matched, _ in rules { ends(rules, matched) }
  require ends_within(rules, keys, steps)
  claim ends(rules, keys + [key])
  decreases steps

  if has_rule(rules, keys + [key]) { return }
  ends_as_the_rest_does(rules, keys + [key])
  if keys.is_empty() {
    ends_as_the_rest_does(rules, [])
    prove left_over(rules, keys + [key]) == []
  } else {
    same_match(rules, keys, key)
    one_more_key_ends(rules, left_over(rules, keys), key, steps - 1)
  }
}
