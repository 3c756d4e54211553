// Checks a finished table against its rules, using nothing from the compiler. It tries a finite set
// of typings, and a proof shows that a table that passes is right for every typing.
import ./meaning {
  Steps, first_text, has_rule, have_same_rules, is_decided, is_mode, lacks_erase, left_over,
  next_mode, rules_in,
}
import ./modes { Modes }
import ./rules { Rules }
import ./states { Chars, Table, start }

part proofs/audit

// Whether the table's final text and last mode are what the rules say, if these keys are typed in
// `mode`. If one of that mode's rules matches at the front, the text is that of the longest, and
// then whatever its kept keys and the rest make in the mode that follows it. If none does, it's the
// first key, and then whatever the rest make.
pub spec fn obeys(state_table: Table, modes: Modes, mode: Int, keys: [Char]) -> Bool {
  text = state_table.text_of(mode, keys)
  if keys.is_empty() {
    return text.is_empty() and state_table.last_mode(mode, keys) == mode
  }

  next = next_mode(modes, mode, keys)
  left = left_over(rules_in(modes, mode), keys)
  text == first_text(rules_in(modes, mode), keys) + state_table.text_of(next, left)
    and state_table.last_mode(mode, keys) == state_table.last_mode(next, left)
}

// Whether the table's pending keys and their mode are what the rules say. If the first match is
// decided, they're those of the keys that it leaves. If it isn't, all the keys are pending.
pub spec fn shows_pending(state_table: Table, modes: Modes, mode: Int, keys: [Char]) -> Bool {
  pending = state_table.pending_after(mode, keys)
  shown_mode = state_table.mode_after(mode, keys)
  if not is_decided(rules_in(modes, mode), keys) { return pending == keys and shown_mode == mode }
  next = next_mode(modes, mode, keys)
  left = left_over(rules_in(modes, mode), keys)
  pending == state_table.pending_after(next, left)
    and shown_mode == state_table.mode_after(next, left)
}

spec fn is_right_in(state_table: Table, modes: Modes, mode: Int) -> Bool {
  every keys: Chars {
    if lacks_erase(modes, keys.chars) {
      obeys(state_table, modes, mode, keys.chars)
        and shows_pending(state_table, modes, mode, keys.chars)
    }
  }
}

pub spec fn always_obeys(state_table: Table, modes: Modes) -> Bool {
  meaning.never_keeps_erase(modes)
    and every mode in 0..modes.names.size { is_right_in(state_table, modes, mode) }
}

pub spec fn always_erases(state_table: Table, erase: Char) -> Bool {
  every state in 0..state_table.states.size { erases_well(state_table, state, erase) }
}

pub spec fn has_the_text(state_table: Table, modes: Modes, mode: Int, keys: [Char]) -> Bool {
  meaning.makes(
    modes,
    mode,
    keys,
    state_table.text_of(mode, keys),
    state_table.last_mode(mode, keys),
  )
}

pub spec fn has_the_pending_keys(
  state_table: Table,
  modes: Modes,
  mode: Int,
  keys: [Char],
) -> Bool {
  pending = state_table.pending_after(mode, keys)
  meaning.leaves_pending(modes, mode, keys, pending, state_table.mode_after(mode, keys))
}

// `obeys` speaks of one match, so it only fixes the text of keys that are used up in the end.
pub proof fn text_follows(state_table: Table, modes: Modes, mode: Int, keys: [Char]) {
  require always_obeys(state_table, modes), is_mode(modes, mode), meaning.ends(modes, mode, keys)
  require lacks_erase(modes, keys)
  claim has_the_text(state_table, modes, mode, keys)

  prove every steps: Steps {
    if meaning.ends_within(modes, mode, keys, steps.count) {
      has_the_text(state_table, modes, mode, keys)
    }
  } by {
    text_by_steps(state_table, modes, mode, keys, steps.count)
  }
}

pub proof fn pending_keys_follow(state_table: Table, modes: Modes, mode: Int, keys: [Char]) {
  require always_obeys(state_table, modes), is_mode(modes, mode), meaning.ends(modes, mode, keys)
  require lacks_erase(modes, keys)
  claim has_the_pending_keys(state_table, modes, mode, keys)

  prove every steps: Steps {
    if meaning.ends_within(modes, mode, keys, steps.count) {
      has_the_pending_keys(state_table, modes, mode, keys)
    }
  } by {
    pending_by_steps(state_table, modes, mode, keys, steps.count)
  }
}

// An `erase` line doesn't change the text of typing that doesn't use its key.
pub proof fn other_typing_is_unchanged(
  erasing: Table,
  modes: Modes,
  plain: Table,
  plain_modes: Modes,
  keys: [Char],
) {
  require always_obeys(erasing, modes), always_obeys(plain, plain_modes)
  require have_same_rules(modes, plain_modes), plain_modes.erase is none
  require meaning.ends(modes, start, keys), lacks_erase(modes, keys)
  claim erasing.text_of(start, keys) == plain.text_of(start, keys)

  prove every steps: Steps {
    if meaning.ends_within(modes, start, keys, steps.count) {
      erasing.text_of(start, keys) == plain.text_of(start, keys)
    }
  } by {
    meaning.same_within(modes, plain_modes, start, keys, steps.count)
    text_by_steps(erasing, modes, start, keys, steps.count)
    text_by_steps(plain, plain_modes, start, keys, steps.count)
  }
}

// A press does the right thing after any keys, even those that include earlier presses.
pub proof fn erasing_follows(state_table: Table, keys: [Char], erase: Char) {
  require always_erases(state_table, erase)
  claim state_table.erases_and_goes_on(keys, erase)

  prove every more: Chars { state_table.goes_on_from_pending(keys + [erase], more.chars) } by {
    goes_on(state_table, keys + [erase], more.chars)
  }
}

// Keys that are the beginning of a longer rule, and so may have to wait.
type Partials = Set<List<Char>>

pub fn passes(state_table: Table, modes: Modes) -> Bool {
  claim if result {
    state_table.modes == modes.names and always_obeys(state_table, modes)
  }

  claim if result and modes.erase is some(key) { always_erases(state_table, key) }

  if state_table.modes != modes.names { return false }
  for mode in 0..modes.names.size {
    if not mode_passes(state_table, modes, mode) { return false }
  }

  erase_key_passes(state_table, modes)
}

fn mode_passes(state_table: Table, modes: Modes, mode: Size) -> Bool {
  require mode < modes.names.size
  claim if result { is_right_in(state_table, modes, mode) }

  rules = modes.rules[mode]
  partials = partial_matches(rules)
  for keys, _ in rules {
    invariant every done, _ in rules {
      _rest.has(done) or partials.has(done) or settles(state_table, modes, mode, done)
    }

    if not partials.has(keys) and not is_settled(state_table, modes, mode, keys) { return false }
  }

  for keys in partials {
    invariant every done in partials {
      _rest.has(done) or waits_well(state_table, modes, mode, partials, done)
    }

    if not partial_match_passes(state_table, modes, mode, partials, keys) { return false }
  }

  prove every keys: Chars {
    if lacks_erase(modes, keys.chars) { obeys(state_table, modes, mode, keys.chars) }
  } by {
    audit_suffices(state_table, modes, mode, partials, keys.chars)
  }

  prove every keys: Chars {
    if lacks_erase(modes, keys.chars) { shows_pending(state_table, modes, mode, keys.chars) }
  } by {
    audit_suffices(state_table, modes, mode, partials, keys.chars)
    partial_is_undecided(rules, partials, keys.chars)
  }

  true
}

// If there's an erase key, no rule may keep it, and it has to work in every state.
fn erase_key_passes(state_table: Table, modes: Modes) -> Bool {
  claim if result { meaning.never_keeps_erase(modes) }
  claim if result and modes.erase is some(key) { always_erases(state_table, key) }

  erase = modes.erase else return true
  if modes.rules.any(rules => rules.any((_, rule) => rule.kept.has(erase))) { return false }
  for state in 0..state_table.states.size {
    if not can_erase(state_table, state, erase) { return false }
  }

  true
}

fn partial_matches(rules: Rules) -> Partials {
  claim covers(result, rules) and are_undecided(result, rules)

  var partials: Partials = Set()
  partials.add([])
  for keys, _ in rules {
    invariant partials.has([]) and are_undecided(partials, rules)
    invariant every done, _ in rules { _rest.has(done) or has_beginnings(partials, done) }

    add_beginnings(edit partials, keys)
  }

  partials
}

fn add_beginnings(edit partials: Partials, keys: [Char]) {
  claim has_beginnings(partials, keys)
  claim every earlier in old partials { partials.has(earlier) }
  claim every partial in partials {
    (old partials).has(partial) or (partial.size < keys.size and partial.is_prefix_of(keys))
  }

  for size in 0..keys.size { partials.add(keys[..size]) }
}

// The text of the first match, and the keys that are left to match after it, in the mode `next`.
data FirstMatch { text: List<Char>, left: List<Char>, next: Size }

fn first_match(modes: Modes, mode: Size, keys: [Char]) -> FirstMatch {
  require mode < modes.names.size
  claim result.text == first_text(rules_in(modes, mode), keys)
  claim result.left == left_over(rules_in(modes, mode), keys)
  claim result.next == next_mode(modes, mode, keys)

  for size in reverse 1..keys.size + 1 {
    if modes.rules[mode].get(copy keys[..size]) is some(rule) {
      return FirstMatch {
        text: rule.text,
        left: rule.kept + keys[size..],
        next: modes.after(mode, rule),
      }
    }
  }

  FirstMatch { text: keys[..min(1, keys.size)], left: keys[min(1, keys.size)..], next: mode }
}

// Whether the table acts on these keys as if their first match were over: it commits that match's
// text, and otherwise does just what it would for the keys that are left.
fn is_settled(state_table: Table, modes: Modes, mode: Size, keys: [Char]) -> Bool {
  claim result == settles(state_table, modes, mode, keys)

  first = first_match(modes, mode, keys)
  whole = state_table.feed(keys, mode)
  rest = state_table.feed(first.left, first.next)
  whole.next == rest.next and whole.text == first.text + rest.text
}

// Whether the table has this partial match as its pending keys, and is right if the input ends
// there, or a key cuts it short.
fn partial_match_passes(
  state_table: Table,
  modes: Modes,
  mode: Size,
  partials: Partials,
  keys: [Char],
) -> Bool {
  claim if result { waits_well(state_table, modes, mode, partials, keys) }

  first = first_match(modes, mode, keys)
  rest_text = state_table.final_text(first.left, first.next)
  if state_table.final_text(keys, mode) != first.text + rest_text { return false }

  own = state_table.feed(keys, mode).next
  state = state_table.states[own]
  if state.pending != keys or state.mode != mode { return false }

  // A key that has a move in neither of these states commits the same text as the end of the input,
  // and is then tried in the same mode.
  other = state_table.feed(first.left, first.next).next
  state_table.states[other].retry == state.retry
    and are_moves_settled(state_table, modes, mode, partials, keys, own)
    and (other == state.retry or are_moves_settled(state_table, modes, mode, partials, keys, other))
}

// Tries following `keys` with each key that has a move in `state`, apart from the erase key.
fn are_moves_settled(
  state_table: Table,
  modes: Modes,
  mode: Size,
  partials: Partials,
  keys: [Char],
  state: Size,
) -> Bool {
  claim if result {
    moves_settle(state_table, modes, mode, partials, keys, state)
  }

  state_table.states[state].moves.all((key, _) => {
    longer = keys + [key]
    modes.erase == key or partials.has(longer) or is_settled(state_table, modes, mode, longer)
  })
}

// Whether the erase key leads from this state to where all but the last of its pending keys would,
// and is only committed if there are none.
fn can_erase(state_table: Table, state: Size, erase: Char) -> Bool {
  claim if result { erases_well(state_table, state, erase) }

  before = state_table.states[state]
  left = before.pending[..max(before.pending.size - 1, 0)]
  pressed = state_table.press(state, erase)
  after = state_table.states[pressed.next]
  retyped = state_table.feed(left, before.mode)
  (if before.pending.is_empty() { pressed.text == [erase] } else { pressed.text.is_empty() })
    and after.pending == left
    and after.mode == before.mode
    and not left.has(erase)
    and retyped.next == pressed.next
    and retyped.text.is_empty()
}
