// Checks a finished table against its rules, using nothing from the compiler. It tries a finite set
// of typings, and a proof shows that a table that passes is right for every typing.
import ./meaning { Steps, first_text, has_rule, is_decided, left_over, same_match }
import ./rules { Rules }
import ./states { Chars, Table, start }

part proofs/audit

// Whether the table's final text for these keys is what the rules say. If a rule matches at the
// front, that's the text of the longest, and then whatever its kept keys and the rest make. If none
// does, it's the first key, and then whatever the rest make.
pub spec fn obeys(state_table: Table, rules: Rules, keys: [Char]) -> Bool {
  if keys.is_empty() { return state_table.text_of(start, keys).is_empty() }
  state_table.text_of(start, keys)
    == first_text(rules, keys) + state_table.text_of(start, left_over(rules, keys))
}

// Whether the table's pending keys are what the rules say. If the first match is decided, they're
// those of the keys that it leaves. If it isn't, all the keys are pending.
pub spec fn shows_pending(state_table: Table, rules: Rules, keys: [Char]) -> Bool {
  state_table.pending_after(start, keys)
    == if is_decided(rules, keys) {
      state_table.pending_after(start, left_over(rules, keys))
    } else {
      keys
    }
}

// `obeys` speaks of one match, so it only fixes the text of keys that are used up in the end.
pub proof fn has_the_whole_text(state_table: Table, rules: Rules, keys: [Char]) {
  require every typing: Chars { obeys(state_table, rules, typing.chars) }
  require meaning.ends(rules, keys)
  claim meaning.makes(rules, keys, state_table.text_of(start, keys))

  prove every steps: Steps {
    if meaning.ends_within(rules, keys, steps.count) {
      meaning.text_within(rules, keys, steps.count) == state_table.text_of(start, keys)
    }
  } by {
    text_by_steps(state_table, rules, keys, steps.count)
  }
}

pub proof fn has_the_pending_keys(state_table: Table, rules: Rules, keys: [Char]) {
  require every typing: Chars { shows_pending(state_table, rules, typing.chars) }
  require meaning.ends(rules, keys)
  claim meaning.leaves_pending(rules, keys, state_table.pending_after(start, keys))

  pending = state_table.pending_after(start, keys)
  prove every steps: Steps {
    if meaning.ends_within(rules, keys, steps.count) {
      meaning.waiting_within(rules, keys, steps.count) == pending and not is_decided(rules, pending)
    }
  } by {
    pending_by_steps(state_table, rules, keys, steps.count)
  }
}

// Keys that are the beginning of a longer rule, and so may have to wait.
type Partials = Set<List<Char>>

pub fn passes(state_table: Table, rules: Rules) -> Bool {
  claim if result {
    every keys: Chars { obeys(state_table, rules, keys.chars) }
  }

  claim if result {
    every keys: Chars { shows_pending(state_table, rules, keys.chars) }
  }

  partials = partial_matches(rules)
  for keys, _ in rules {
    invariant every done, _ in rules {
      _rest.has(done) or partials.has(done) or settles(state_table, rules, done)
    }

    if not partials.has(keys) and not is_settled(state_table, rules, keys) { return false }
  }

  for keys in partials {
    invariant every done in partials {
      _rest.has(done) or waits_well(state_table, rules, partials, done)
    }

    if not can_wait(state_table, rules, partials, keys) { return false }
  }

  prove every keys: Chars { obeys(state_table, rules, keys.chars) } by {
    audit_suffices(state_table, rules, partials, keys.chars)
  }

  prove every keys: Chars { shows_pending(state_table, rules, keys.chars) } by {
    partial_is_undecided(rules, partials, keys.chars)
  }

  true
}

fn partial_matches(rules: Rules) -> Partials {
  claim covers(result, rules) and are_undecided(result, rules)

  var partials: Partials = Set()
  partials.add([])
  for keys, _ in rules {
    invariant partials.has([]) and are_undecided(partials, rules)
    invariant every done, _ in rules { _rest.has(done) or has_beginnings(partials, done) }

    add_beginnings(edit partials, keys)
  }

  partials
}

fn add_beginnings(edit partials: Partials, keys: [Char]) {
  claim has_beginnings(partials, keys)
  claim every earlier in old partials { partials.has(earlier) }
  claim every partial in partials {
    (old partials).has(partial) or (partial.size < keys.size and partial.is_prefix_of(keys))
  }

  for size in 0..keys.size { partials.add(keys[..size]) }
}

// Returns the text of the first match, and the keys that are left to match after it.
fn first_match(rules: Rules, keys: [Char]) -> (List<Char>, List<Char>) {
  claim result.0 == first_text(rules, keys) and result.1 == left_over(rules, keys)

  for size in reverse 1..keys.size + 1 {
    if rules.get(copy keys[..size]) is some(rule) { return (rule.text, rule.kept + keys[size..]) }
  }

  (keys[..min(1, keys.size)], keys[min(1, keys.size)..])
}

// Whether the table acts on these keys as if their first match were over: it commits that match's
// text, and otherwise does just what it would for the keys that are left.
fn is_settled(state_table: Table, rules: Rules, keys: [Char]) -> Bool {
  claim result == settles(state_table, rules, keys)

  (text, left) = first_match(rules, keys)
  whole = state_table.feed(keys)
  rest = state_table.feed(left)
  whole.next == rest.next and whole.text == text + rest.text
}

// Whether the table has this partial match as its pending keys, and is right if the input ends
// there, or a key cuts it short.
fn can_wait(state_table: Table, rules: Rules, partials: Partials, keys: [Char]) -> Bool {
  claim if result { waits_well(state_table, rules, partials, keys) }

  (text, left) = first_match(rules, keys)
  if state_table.final_text(keys) != text + state_table.final_text(left) { return false }

  own = state_table.feed(keys).next
  if state_table.states[own].pending != keys { return false }

  // A key that has a move in neither of these states commits the same text as the end of the input.
  other = state_table.feed(left).next
  are_moves_settled(state_table, rules, partials, keys, own)
    and (other == start or are_moves_settled(state_table, rules, partials, keys, other))
}

// Tries following `keys` with each key that has a move in `state`.
fn are_moves_settled(
  state_table: Table,
  rules: Rules,
  partials: Partials,
  keys: [Char],
  state: Size,
) -> Bool {
  claim if result { moves_settle(state_table, rules, partials, keys, state) }

  state_table.states[state].moves.all((key, _) => {
    longer = keys + [key]
    partials.has(longer) or is_settled(state_table, rules, longer)
  })
}
