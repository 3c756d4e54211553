// Why a run that LoopWatch stops would never have ended.
part of matcher

// The keys that a search looked at.
spec fn Trie.seen(self, stop: Stop) -> [Char] {
  node = @nodes.get(stop.node) else return []
  if stop.next_key is some(key) { node.keys + [key] } else { node.keys }
}

// Whether the search says truly how much of `input` it saw, and saw enough to decide its match.
spec fn Trie.saw(self, search: Search, input: [Char]) -> Bool {
  seen = @seen(search.stop)
  if search.stop.next_key is none { return search.unseen == 0 and seen == input }
  seen.is_prefix_of(input)
    and search.unseen == input.size - seen.size + 1
    and is_decided(@rules, seen)
}

// Whether `keys` take more matches to use up than `later` do, if they're ever used up.
spec fn precedes(rules: Rules, keys: [Char], later: [Char]) -> Bool {
  opaque
  every steps: Steps {
    if ends_within(rules, keys, steps.count) { ends_within(rules, later, steps.count - 1) }
  }
}

// The same, whatever keys come after both.
spec fn always_precedes(rules: Rules, keys: [Char], later: [Char]) -> Bool {
  opaque
  every rest: Chars { precedes(rules, keys + rest.chars, later + rest.chars) }
}

// Whether what an earlier search saw has turned into the front of `input`, with no help from the
// part that it left unseen.
spec fn Trie.has_led(self, earlier: Search, input: [Char]) -> Bool {
  seen = @seen(earlier.stop)
  if earlier.stop.next_key is none { return earlier.unseen == 0 and precedes(@rules, seen, input) }
  1 <= earlier.unseen <= input.size + 1
    and always_precedes(@rules, seen, input[..input.size + 1 - earlier.unseen])
}

// Whether `open` has only this search, and earlier ones whose unseen input it left unseen.
spec fn is_kept(before: [Search], open: [Search], search: Search) -> Bool {
  every each in open {
    each == search or (before.has(each) and each.unseen <= search.unseen)
  }
}

spec fn repeats(open: [Search], search: Search) -> Bool {
  any earlier in open {
    earlier.stop == search.stop and earlier.unseen <= search.unseen
  }
}

proof fn decided_outside(trie: Trie, node: Int, key: Char) {
  require 0 <= node < trie.nodes.size, not trie.nodes[node].children.has(key)
  claim is_decided(trie.rules, trie.nodes[node].keys + [key])
}

proof fn ends_sooner(rules: Rules, keys: [Char], later: [Char], steps: Steps) {
  require precedes(rules, keys, later), ends_within(rules, keys, steps.count)
  claim ends_within(rules, later, steps.count - 1)
}

proof fn precedes_with(rules: Rules, keys: [Char], later: [Char], rest: Chars) {
  require always_precedes(rules, keys, later)
  claim precedes(rules, keys + rest.chars, later + rest.chars)
}

proof fn one_match_on(rules: Rules, keys: [Char], later: [Char]) {
  require later.size > 0, keys == later or precedes(rules, keys, later)
  claim precedes(rules, keys, left_over(rules, later))

  left = left_over(rules, later)
  prove every steps: Steps {
    if ends_within(rules, keys, steps.count) { ends_within(rules, left, steps.count - 1) }
  } by {
    if keys != later { meaning.ends_within_more(rules, left, steps.count - 2) }
  }
}

proof fn one_decided_match_on(rules: Rules, keys: [Char], later: [Char]) {
  require is_decided(rules, later), keys == later or always_precedes(rules, keys, later)
  claim always_precedes(rules, keys, left_over(rules, later))

  left = left_over(rules, later)
  prove every rest: Chars { precedes(rules, keys + rest.chars, left + rest.chars) } by {
    meaning.stays_decided(rules, later, rest.chars)
    one_match_on(rules, keys + rest.chars, later + rest.chars)
  }
}

proof fn leads_on(trie: Trie, earlier: Search, search: Search, input: [Char]) {
  require input.size > 0, trie.saw(search, input)
  require earlier == search or (trie.has_led(earlier, input) and earlier.unseen <= search.unseen)
  claim trie.has_led(earlier, left_over(trie.rules, input))

  if earlier.stop.next_key is none {
    one_match_on(trie.rules, trie.seen(earlier.stop), input)
    return
  }

  front = input[..input.size + 1 - earlier.unseen]
  unseen = input[front.size..]
  meaning.stays_decided(trie.rules, front, unseen)
  one_decided_match_on(trie.rules, trie.seen(earlier.stop), front)
}

proof fn all_lead_on(trie: Trie, before: [Search], open: [Search], search: Search, input: [Char]) {
  require input.size > 0, trie.saw(search, input), is_kept(before, open, search)
  require every earlier in before { trie.has_led(earlier, input) }
  claim every earlier in open { trie.has_led(earlier, left_over(trie.rules, input)) } by {
    leads_on(trie, earlier, search, input)
  }
}

// Keys that led back to themselves would take fewer matches than they do.
proof fn circle_never_ends(rules: Rules, keys: [Char], steps: Int) {
  require precedes(rules, keys, keys)
  claim not ends_within(rules, keys, steps)
  decreases max(steps + 1, 0)

  if not ends_within(rules, keys, steps) { return }
  circle_never_ends(rules, keys, steps - 1)
}

// It's the same if they come back with more keys behind them each time.
proof fn spiral_never_ends(rules: Rules, keys: [Char], added: [Char], rest: [Char], steps: Int) {
  require always_precedes(rules, keys, keys + added)
  claim not ends_within(rules, keys + rest, steps)
  decreases max(steps + 1, 0)

  if not ends_within(rules, keys + rest, steps) { return }
  precedes_with(rules, keys, keys + added, Chars { chars: rest })
  prove keys + added + rest == keys + (added + rest)
  ends_sooner(rules, keys + rest, keys + (added + rest), Steps { count: steps })
  spiral_never_ends(rules, keys, added, added + rest, steps - 1)
}

proof fn repeat_never_ends(trie: Trie, open: [Search], search: Search, input: [Char]) {
  require trie.saw(search, input), repeats(open, search)
  require every earlier in open { trie.has_led(earlier, input) }
  claim not ends(trie.rules, input)

  earlier =
    open.first_where(each => each.stop == search.stop and each.unseen <= search.unseen) else return
  seen = trie.seen(search.stop)
  prove every steps: Steps { not ends_within(trie.rules, input, steps.count) } by {
    if search.stop.next_key is none {
      circle_never_ends(trie.rules, input, steps.count)
    } else {
      front = input[..input.size + 1 - earlier.unseen]
      spiral_never_ends(trie.rules, seen, front[seen.size..], input[seen.size..], steps.count)
    }
  }
}
