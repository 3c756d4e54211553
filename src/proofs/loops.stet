// Why a run that LoopWatch stops would never have ended.
part of matcher

// The keys that a search looked at.
spec fn Matcher.seen(self, stop: Stop) -> [Char] {
  trie = @tries.get(stop.spot.mode) else return []
  node = trie.nodes.get(stop.spot.node) else return []
  if stop.next_key is some(key) { node.keys + [key] } else { node.keys }
}

// Whether the search says truly how much of `input` it saw, and saw enough to decide its match.
spec fn Matcher.saw(self, search: Search, mode: Int, input: [Char]) -> Bool {
  if search.stop.spot.mode != mode { return false }
  seen = @seen(search.stop)
  if search.stop.next_key is none { return search.unseen == 0 and seen == input }
  seen.is_prefix_of(input)
    and search.unseen == input.size - seen.size + 1
    and is_decided(rules_in(@modes, mode), seen)
}

// Whether `keys` take more matches to use up than `later` do, if they're ever used up. Each is
// typed in its own mode.
spec fn precedes(modes: Modes, mode: Int, keys: [Char], later_mode: Int, later: [Char]) -> Bool {
  opaque
  every steps: Steps {
    if ends_within(modes, mode, keys, steps.count) {
      ends_within(modes, later_mode, later, steps.count - 1)
    }
  }
}

// The same, whatever keys come after both.
spec fn always_precedes(
  modes: Modes,
  mode: Int,
  keys: [Char],
  later_mode: Int,
  later: [Char],
) -> Bool {
  opaque
  every rest: Chars {
    precedes(modes, mode, keys + rest.chars, later_mode, later + rest.chars)
  }
}

// Whether what an earlier search saw has turned into the front of `input`, with no help from the
// part that it left unseen.
spec fn Matcher.has_led(self, earlier: Search, mode: Int, input: [Char]) -> Bool {
  seen = @seen(earlier.stop)
  from = earlier.stop.spot.mode
  if earlier.stop.next_key is none {
    return earlier.unseen == 0 and precedes(@modes, from, seen, mode, input)
  }

  1 <= earlier.unseen <= input.size + 1
    and always_precedes(@modes, from, seen, mode, input[..input.size + 1 - earlier.unseen])
}

// Whether `open` has only this search, and earlier ones whose unseen input it left unseen.
spec fn is_kept(before: [Search], open: [Search], search: Search) -> Bool {
  every each in open {
    each == search or (before.has(each) and each.unseen <= search.unseen)
  }
}

spec fn repeats(open: [Search], search: Search) -> Bool {
  any earlier in open {
    earlier.stop == search.stop and earlier.unseen <= search.unseen
  }
}

proof fn decided_outside(trie: Trie, node: Int, key: Char) {
  require 0 <= node < trie.nodes.size, not trie.nodes[node].children.has(key)
  claim is_decided(trie.rules, trie.nodes[node].keys + [key])
}

proof fn ends_sooner(modes: Modes, mode: Int, keys: [Char], later: [Char], steps: Steps) {
  require precedes(modes, mode, keys, mode, later), ends_within(modes, mode, keys, steps.count)
  claim ends_within(modes, mode, later, steps.count - 1)
}

proof fn precedes_with(modes: Modes, mode: Int, keys: [Char], later: [Char], rest: Chars) {
  require always_precedes(modes, mode, keys, mode, later)
  claim precedes(modes, mode, keys + rest.chars, mode, later + rest.chars)
}

proof fn one_match_on(modes: Modes, mode: Int, keys: [Char], later_mode: Int, later: [Char]) {
  spec is_same = mode == later_mode and keys == later
  spec next = next_mode(modes, later_mode, later)
  spec left = left_over(rules_in(modes, later_mode), later)

  require later.size > 0, is_same or precedes(modes, mode, keys, later_mode, later)

  claim precedes(modes, mode, keys, next, left)

  prove every steps: Steps {
    if ends_within(modes, mode, keys, steps.count) {
      ends_within(modes, next, left, steps.count - 1)
    }
  } by {
    if not is_same { meaning.ends_within_more(modes, next, left, steps.count - 2) }
  }
}

proof fn one_decided_match_on(
  modes: Modes,
  mode: Int,
  keys: [Char],
  later_mode: Int,
  later: [Char],
) {
  spec next = next_mode(modes, later_mode, later)
  spec left = left_over(rules_in(modes, later_mode), later)

  require is_decided(rules_in(modes, later_mode), later)
  require (mode == later_mode and keys == later)
    or always_precedes(modes, mode, keys, later_mode, later)

  claim always_precedes(modes, mode, keys, next, left)

  prove every rest: Chars {
    precedes(modes, mode, keys + rest.chars, next, left + rest.chars)
  } by {
    meaning.stays_decided(modes, later_mode, later, rest.chars)
    one_match_on(modes, mode, keys + rest.chars, later_mode, later + rest.chars)
  }
}

proof fn leads_on(matcher: Matcher, earlier: Search, search: Search, mode: Int, input: [Char]) {
  spec modes = matcher.modes

  require input.size > 0, matcher.saw(search, mode, input)
  require earlier == search
    or (matcher.has_led(earlier, mode, input) and earlier.unseen <= search.unseen)

  claim matcher.has_led(
    earlier,
    next_mode(modes, mode, input),
    left_over(rules_in(modes, mode), input),
  )

  from = earlier.stop.spot.mode
  if earlier.stop.next_key is none {
    one_match_on(modes, from, matcher.seen(earlier.stop), mode, input)
    return
  }

  front = input[..input.size + 1 - earlier.unseen]
  unseen = input[front.size..]
  meaning.stays_decided(modes, mode, front, unseen)
  one_decided_match_on(modes, from, matcher.seen(earlier.stop), mode, front)
}

proof fn all_lead_on(
  matcher: Matcher,
  before: [Search],
  open: [Search],
  search: Search,
  mode: Int,
  input: [Char],
) {
  spec next = next_mode(matcher.modes, mode, input)
  spec left = left_over(rules_in(matcher.modes, mode), input)

  require input.size > 0, matcher.saw(search, mode, input), is_kept(before, open, search)
  require every earlier in before { matcher.has_led(earlier, mode, input) }

  claim every earlier in open { matcher.has_led(earlier, next, left) } by {
    leads_on(matcher, earlier, search, mode, input)
  }
}

// Keys that led back to themselves would take fewer matches than they do.
proof fn circle_never_ends(modes: Modes, mode: Int, keys: [Char], steps: Int) {
  require precedes(modes, mode, keys, mode, keys)
  claim not ends_within(modes, mode, keys, steps)
  decreases max(steps + 1, 0)

  if not ends_within(modes, mode, keys, steps) { return }
  circle_never_ends(modes, mode, keys, steps - 1)
}

// It's the same if they come back with more keys behind them each time.
proof fn spiral_never_ends(
  modes: Modes,
  mode: Int,
  keys: [Char],
  added: [Char],
  rest: [Char],
  steps: Int,
) {
  require always_precedes(modes, mode, keys, mode, keys + added)
  claim not ends_within(modes, mode, keys + rest, steps)
  decreases max(steps + 1, 0)

  if not ends_within(modes, mode, keys + rest, steps) { return }
  precedes_with(modes, mode, keys, keys + added, Chars { chars: rest })
  prove keys + added + rest == keys + (added + rest)
  ends_sooner(modes, mode, keys + rest, keys + (added + rest), Steps { count: steps })
  spiral_never_ends(modes, mode, keys, added, added + rest, steps - 1)
}

proof fn repeat_never_ends(
  matcher: Matcher,
  open: [Search],
  search: Search,
  mode: Int,
  input: [Char],
) {
  spec modes = matcher.modes

  require matcher.saw(search, mode, input), repeats(open, search)
  require every earlier in open { matcher.has_led(earlier, mode, input) }

  claim not ends(modes, mode, input)

  earlier =
    open.first_where(each => each.stop == search.stop and each.unseen <= search.unseen) else return
  seen = matcher.seen(search.stop)
  prove every steps: Steps { not ends_within(modes, mode, input, steps.count) } by {
    if search.stop.next_key is none {
      circle_never_ends(modes, mode, input, steps.count)
    } else {
      front = input[..input.size + 1 - earlier.unseen]
      spiral_never_ends(modes, mode, seen, front[seen.size..], input[seen.size..], steps.count)
    }
  }
}
