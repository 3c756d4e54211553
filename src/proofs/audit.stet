// Why the typings that the audit tries stand for all others.
part of audit

spec fn is_among(partials: Partials, keys: [Char]) -> Bool {
  keys.size <= Size.max_items() and partials.has(keys)
}

spec fn has_beginnings(partials: Partials, keys: [Char]) -> Bool {
  every size in 0..keys.size { partials.has(keys[..size]) }
}

spec fn covers(partials: Partials, rules: Rules) -> Bool {
  partials.has([]) and every keys, _ in rules { has_beginnings(partials, keys) }
}

spec fn are_undecided(partials: Partials, rules: Rules) -> Bool {
  every partial in partials { not is_decided(rules, partial) }
}

spec fn settles(state_table: Table, rules: Rules, keys: [Char]) -> Bool {
  left = left_over(rules, keys)
  state_table.reached(start, keys) == state_table.reached(start, left)
    and state_table.committed(start, keys)
      == first_text(rules, keys) + state_table.committed(start, left)
}

spec fn moves_settle(
  state_table: Table,
  rules: Rules,
  partials: Partials,
  keys: [Char],
  state: Int,
) -> Bool {
  0 <= state < state_table.states.size and every key, _ in state_table.states[state].moves {
    is_among(partials, keys + [key]) or settles(state_table, rules, keys + [key])
  }
}

spec fn waits_well(state_table: Table, rules: Rules, partials: Partials, keys: [Char]) -> Bool {
  other = state_table.reached(start, left_over(rules, keys))
  obeys(state_table, rules, keys)
    and state_table.pending_after(start, keys) == keys
    and moves_settle(state_table, rules, partials, keys, state_table.reached(start, keys))
    and (other == start or moves_settle(state_table, rules, partials, keys, other))
}

proof fn one_more_key(state_table: Table, keys: [Char], key: Char) {
  claim state_table.reached(start, keys + [key])
    == state_table.step_next(state_table.reached(start, keys), key)
  claim state_table.committed(start, keys + [key])
    == state_table.committed(start, keys)
      + state_table.step_text(state_table.reached(start, keys), key)
}

proof fn stays_settled(state_table: Table, rules: Rules, keys: [Char], key: Char) {
  require keys.size > 0, not has_rule(rules, keys + [key]), settles(state_table, rules, keys)
  claim settles(state_table, rules, keys + [key])

  same_match(rules, keys, key)
}

// A key that cuts a partial match short was either tried by the audit, or takes the fallback.
proof fn cut_short(state_table: Table, rules: Rules, partials: Partials, keys: [Char], key: Char) {
  require waits_well(state_table, rules, partials, keys)
  require not has_rule(rules, keys + [key]), not is_among(partials, keys + [key])
  claim settles(state_table, rules, keys + [key])

  left = left_over(rules, keys)
  own = state_table.reached(start, keys)
  other = state_table.reached(start, left)
  if state_table.move_for(own, key) is not none { return }
  if other != start and state_table.move_for(other, key) is not none { return }
  one_more_key(state_table, keys, key)
  if keys.size > 0 {
    same_match(rules, keys, key)
    one_more_key(state_table, left, key)
    afresh = state_table.step_text(start, key)
    prove state_table.committed(start, keys + [key]) == state_table.text_of(start, keys) + afresh
    prove state_table.committed(start, left + [key]) == state_table.text_of(start, left) + afresh
  }
}

// Every typing is either a partial match, which the audit tried, or has settled its first match.
proof fn audit_suffices(state_table: Table, rules: Rules, partials: Partials, keys: [Char]) {
  require covers(partials, rules)
  require every matched, _ in rules {
    is_among(partials, matched) or settles(state_table, rules, matched)
  }

  require every partial in partials { waits_well(state_table, rules, partials, partial) }
  claim is_among(partials, keys) or settles(state_table, rules, keys)
  claim obeys(state_table, rules, keys)

  key = keys.last() else return
  earlier = keys[..keys.size - 1]
  if is_among(partials, keys) or has_rule(rules, keys) { return }
  if is_among(partials, earlier) {
    cut_short(state_table, rules, partials, earlier, key)
  } else {
    audit_suffices(state_table, rules, partials, earlier)
    stays_settled(state_table, rules, earlier, key)
  }
}

proof fn text_by_steps(state_table: Table, rules: Rules, keys: [Char], steps: Int) {
  require every typing: Chars { obeys(state_table, rules, typing.chars) }
  require meaning.ends_within(rules, keys, steps)
  claim meaning.text_within(rules, keys, steps) == state_table.text_of(start, keys)
  decreases steps

  if keys.size > 0 {
    text_by_steps(state_table, rules, left_over(rules, keys), steps - 1)
  }
}

proof fn partial_is_undecided(rules: Rules, partials: Partials, keys: [Char]) {
  require covers(partials, rules), are_undecided(partials, rules)
  claim is_among(partials, keys) == not is_decided(rules, keys)
}

proof fn pending_by_steps(state_table: Table, rules: Rules, keys: [Char], steps: Int) {
  require every typing: Chars { shows_pending(state_table, rules, typing.chars) }
  require meaning.ends_within(rules, keys, steps)
  claim meaning.waiting_within(rules, keys, steps) == state_table.pending_after(start, keys)
  claim not is_decided(rules, state_table.pending_after(start, keys))
  decreases steps

  if is_decided(rules, keys) {
    pending_by_steps(state_table, rules, left_over(rules, keys), steps - 1)
  }
}
