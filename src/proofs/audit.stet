// Why the typings that the audit tries stand for all others.
part of audit

spec fn is_among(partials: Partials, keys: [Char]) -> Bool {
  keys.size <= Size.max_items() and partials.has(keys)
}

spec fn has_beginnings(partials: Partials, keys: [Char]) -> Bool {
  every size in 0..keys.size { partials.has(keys[..size]) }
}

spec fn covers(partials: Partials, rules: Rules) -> Bool {
  partials.has([]) and every keys, _ in rules { has_beginnings(partials, keys) }
}

spec fn are_undecided(partials: Partials, rules: Rules) -> Bool {
  every partial in partials { not is_decided(rules, partial) }
}

spec fn settles(state_table: Table, modes: Modes, mode: Int, keys: [Char]) -> Bool {
  next = next_mode(modes, mode, keys)
  left = left_over(rules_in(modes, mode), keys)
  state_table.reached(mode, keys) == state_table.reached(next, left)
    and state_table.committed(mode, keys)
      == first_text(rules_in(modes, mode), keys) + state_table.committed(next, left)
}

spec fn moves_settle(
  state_table: Table,
  modes: Modes,
  mode: Int,
  partials: Partials,
  keys: [Char],
  state: Int,
) -> Bool {
  0 <= state < state_table.states.size and every key, _ in state_table.states[state].moves {
    modes.erase == key
      or is_among(partials, keys + [key])
      or settles(state_table, modes, mode, keys + [key])
  }
}

spec fn waits_well(
  state_table: Table,
  modes: Modes,
  mode: Int,
  partials: Partials,
  keys: [Char],
) -> Bool {
  own = state_table.reached(mode, keys)
  other = state_table.reached(next_mode(modes, mode, keys), left_over(rules_in(modes, mode), keys))
  obeys(state_table, modes, mode, keys)
    and state_table.pending_after(mode, keys) == keys
    and state_table.mode_after(mode, keys) == mode
    and moves_settle(state_table, modes, mode, partials, keys, own)
    and (other == state_table.retry_of(own)
      or moves_settle(state_table, modes, mode, partials, keys, other))
}

spec fn erases_well(state_table: Table, state: Int, erase: Char) -> Bool {
  before = state_table.states.get(state) else return false
  left = before.pending[..max(before.pending.size - 1, 0)]
  text = state_table.step_text(state, erase)
  next = state_table.step_next(state, erase)
  (if before.pending.is_empty() { text == [erase] } else { text.is_empty() })
    and state_table.states[next].pending == left
    and state_table.states[next].mode == before.mode
    and not left.has(erase)
    and state_table.reached(before.mode, left) == next
    and state_table.committed(before.mode, left).is_empty()
}

proof fn one_more_key(state_table: Table, mode: Int, keys: [Char], key: Char) {
  spec state = state_table.reached(mode, keys)
  claim state_table.reached(mode, keys + [key]) == state_table.step_next(state, key)
  claim state_table.committed(mode, keys + [key])
    == state_table.committed(mode, keys) + state_table.step_text(state, key)
}

proof fn goes_on(state_table: Table, keys: [Char], more: [Char]) {
  spec mode = state_table.mode_after(start, keys)
  spec pending = state_table.pending_after(start, keys)

  require state_table.reached(mode, pending) == state_table.reached(start, keys)
  require state_table.committed(mode, pending).is_empty()

  claim state_table.goes_on_from_pending(keys, more)

  key = more.last() else {
    prove keys + more == keys and pending + more == pending
    return
  }

  earlier = more[..more.size - 1]
  goes_on(state_table, keys, earlier)
  one_more_key(state_table, start, keys + earlier, key)
  one_more_key(state_table, mode, pending + earlier, key)
  prove keys + earlier + [key] == keys + more and pending + earlier + [key] == pending + more
}

proof fn stays_settled(state_table: Table, modes: Modes, mode: Int, keys: [Char], key: Char) {
  require keys.size > 0, not has_rule(rules_in(modes, mode), keys + [key])
  require settles(state_table, modes, mode, keys)
  claim settles(state_table, modes, mode, keys + [key])

  meaning.same_match(modes, mode, keys, key)
}

// A key that cuts a partial match short was either tried by the audit, or takes the fallback.
proof fn cut_short(
  state_table: Table,
  modes: Modes,
  mode: Int,
  partials: Partials,
  keys: [Char],
  key: Char,
) {
  require waits_well(state_table, modes, mode, partials, keys), modes.erase != key
  require not has_rule(rules_in(modes, mode), keys + [key]), not is_among(partials, keys + [key])
  claim settles(state_table, modes, mode, keys + [key])

  next = next_mode(modes, mode, keys)
  left = left_over(rules_in(modes, mode), keys)
  own = state_table.reached(mode, keys)
  other = state_table.reached(next, left)
  retry = state_table.retry_of(own)
  if state_table.move_for(own, key) is not none { return }
  if other != retry and state_table.move_for(other, key) is not none { return }
  one_more_key(state_table, mode, keys, key)
  if keys.size > 0 {
    meaning.same_match(modes, mode, keys, key)
    one_more_key(state_table, next, left, key)
    afresh = state_table.step_text(retry, key)
    prove state_table.committed(mode, keys + [key]) == state_table.text_of(mode, keys) + afresh
    prove state_table.committed(next, left + [key]) == state_table.text_of(next, left) + afresh
  }
}

// Every typing is either a partial match, which the audit tried, or has settled its first match.
proof fn audit_suffices(
  state_table: Table,
  modes: Modes,
  mode: Int,
  partials: Partials,
  keys: [Char],
) {
  spec rules = rules_in(modes, mode)

  require covers(partials, rules), lacks_erase(modes, keys)
  require every matched, _ in rules {
    is_among(partials, matched) or settles(state_table, modes, mode, matched)
  }

  require every partial in partials { waits_well(state_table, modes, mode, partials, partial) }

  claim is_among(partials, keys) or settles(state_table, modes, mode, keys)
  claim obeys(state_table, modes, mode, keys)

  key = keys.last() else return
  earlier = keys[..keys.size - 1]
  if is_among(partials, keys) or has_rule(rules, keys) { return }
  if is_among(partials, earlier) {
    cut_short(state_table, modes, mode, partials, earlier, key)
  } else {
    audit_suffices(state_table, modes, mode, partials, earlier)
    stays_settled(state_table, modes, mode, earlier, key)
  }
}

proof fn right_for(state_table: Table, modes: Modes, mode: Int, keys: Chars) {
  require always_obeys(state_table, modes), is_mode(modes, mode), lacks_erase(modes, keys.chars)
  claim obeys(state_table, modes, mode, keys.chars)
  claim shows_pending(state_table, modes, mode, keys.chars)
}

proof fn text_by_steps(state_table: Table, modes: Modes, mode: Int, keys: [Char], steps: Int) {
  require always_obeys(state_table, modes), is_mode(modes, mode)
  require meaning.ends_within(modes, mode, keys, steps), lacks_erase(modes, keys)
  claim meaning.text_within(modes, mode, keys, steps) == state_table.text_of(mode, keys)
  claim meaning.mode_within(modes, mode, keys, steps) == state_table.last_mode(mode, keys)
  decreases steps

  right_for(state_table, modes, mode, Chars { chars: keys })
  if keys.size > 0 {
    left = left_over(rules_in(modes, mode), keys)
    text_by_steps(state_table, modes, next_mode(modes, mode, keys), left, steps - 1)
  }
}

proof fn partial_is_undecided(rules: Rules, partials: Partials, keys: [Char]) {
  require covers(partials, rules), are_undecided(partials, rules)
  claim is_among(partials, keys) == not is_decided(rules, keys)
}

proof fn pending_by_steps(state_table: Table, modes: Modes, mode: Int, keys: [Char], steps: Int) {
  spec pending = state_table.pending_after(mode, keys)
  spec pending_mode = state_table.mode_after(mode, keys)

  require always_obeys(state_table, modes), is_mode(modes, mode)
  require meaning.ends_within(modes, mode, keys, steps), lacks_erase(modes, keys)

  claim meaning.waiting_within(modes, mode, keys, steps) == pending
  claim meaning.waiting_mode_within(modes, mode, keys, steps) == pending_mode
  claim not is_decided(rules_in(modes, pending_mode), pending)

  decreases steps

  if is_decided(rules_in(modes, mode), keys) {
    left = left_over(rules_in(modes, mode), keys)
    pending_by_steps(state_table, modes, next_mode(modes, mode, keys), left, steps - 1)
  }
}
