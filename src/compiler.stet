// Turns rules into a state table.
import ./audit
import ./early
import ./matcher { Matcher, Run, Spot, root }
import ./meaning { lacks_erase }
import ./modes { Modes }
import ./states { Chars, Move, State, Table }

// There are three steps. It makes the plain states, changes them to release text as soon as it's
// certain, and audits the finished table against the rules.
//
// Fails with `matcher.Endless` if some typing would feed keys back forever.
pub fn compile(modes: Modes) -> Table {
  claim if succeeds { result.modes == modes.names }
  claim if succeeds { audit.always_obeys(result, modes) }

  // In any mode, no typing is fed back forever.
  claim if succeeds {
    every mode in 0..modes.names.size {
      every keys: Chars { meaning.ends(modes, mode, keys.chars) }
    }
  } by {
    meaning.every_typing_ends(modes, mode, keys.chars)
  }

  // Until the erase key is pressed, the final text and the last mode are what the rules make of it.
  claim if succeeds {
    every mode in 0..modes.names.size {
      every keys: Chars {
        if lacks_erase(modes, keys.chars) { audit.has_the_text(result, modes, mode, keys.chars) }
      }
    }
  } by {
    audit.text_follows(result, modes, mode, keys.chars)
  }

  // The pending keys are the ones that are waiting to see whether a longer rule matches, and the
  // mode is the one that they're waiting in.
  claim if succeeds {
    every mode in 0..modes.names.size {
      every keys: Chars {
        if lacks_erase(modes, keys.chars) {
          audit.has_the_pending_keys(result, modes, mode, keys.chars)
        }
      }
    }
  } by {
    audit.pending_keys_follow(result, modes, mode, keys.chars)
  }

  // After any typing, a press erases one pending key. Typing goes on as if from the others alone,
  // so the claims above apply again.
  claim if succeeds {
    every erase: Char {
      every keys: Chars {
        if modes.erase == erase { result.erases_and_goes_on(keys.chars, erase) }
      }
    }
  } by {
    audit.erasing_follows(result, keys.chars, erase)
  }

  // Rules are only rejected for a typing that really would be fed back forever.
  claim if fails endless {
    endless.mode < modes.names.size and not meaning.ends(modes, endless.mode, endless.typed)
  }

  // After any typing, the committed text is exactly what no later key could change.
  claim if succeeds {
    every keys: Chars { result.commits_what_is_certain(keys.chars) }
  } by {
    early.releases_all_that_is_certain(result, keys.chars)
  }

  plain = plain_states(Matcher.new(modes))
  released = early.release(plain)
  state_table = Table.from_states(released, modes.names) else panic("each move leads to a state")
  if not audit.passes(state_table, modes) { panic("the table doesn't do what its rules say") }
  state_table
}

// Makes a state for each node at which typing can wait. These states commit a rule's text only once
// that rule has won.
//
// Running the keys of every node finds every loop (see `meaning.every_typing_ends`).
fn plain_states(matcher: Matcher) -> List<State> {
  claim if succeeds {
    every mode in 0..matcher.tries.size { meaning.each_rule_ends(matcher.modes, mode) }
  }

  claim if fails endless {
    endless.mode < matcher.tries.size
      and not meaning.ends(matcher.modes, endless.mode, endless.typed)
  }

  var runs = List<List<Run>>()
  for mode in 0..matcher.tries.size { runs.push(runs_in(matcher, mode)) }

  state_of = number_states(matcher)

  // What happens when typing reaches each node, up to the moment when it waits for another key.
  arrivals = runs.map(runs_of_mode => runs_of_mode.map(run => {
    pause = run.pauses[0]
    Move { text: run.text[..pause.text_size], next: state_of[pause.spot] }
  }))

  var plain = state_of.keys().map(spot => {
    run = runs[spot.mode][spot.node]
    State {
      pending: matcher.node_at(spot).keys,
      fallback: run.text,
      moves: moves_of(run, matcher, arrivals),
      mode: spot.mode,
      retry: run.last_mode,
    }
  })

  if matcher.modes.erase is some(erase) { add_erase_moves(edit plain, erase, matcher, state_of) }
  plain
}

// Runs the keys of each of a mode's nodes.
fn runs_in(matcher: Matcher, mode: Size) -> List<Run> {
  require mode < matcher.tries.size
  claim if succeeds { meaning.each_rule_ends(matcher.modes, mode) }
  claim if fails endless {
    endless.mode == mode and not meaning.ends(matcher.modes, mode, endless.typed)
  }

  matcher.tries[mode].nodes.map(node => matcher.run(mode, node.keys))
}

// The roots come first, so that each has the number of its mode.
fn number_states(matcher: Matcher) -> Map<Spot, Size> {
  var state_of = Map<Spot, Size>()
  for mode in 0..matcher.tries.size { state_of[Spot { mode, node: root }] = mode }
  for mode, trie in matcher.tries {
    for index, node in trie.nodes {
      if index != root and node.can_wait() { state_of[Spot { mode, node: index }] = state_of.size }
    }
  }

  state_of
}

// As a state's pending keys fall back, they pause at other nodes, which may be in other modes. The
// next key is taken by the first of those that it can extend.
fn moves_of(run: Run, matcher: Matcher, arrivals: [List<Move>]) -> Map<Char, Move> {
  var moves = Map<Char, Move>()
  for index, pause in run.pauses {
    // `Table.press` tries the last mode's root by itself, so no other state repeats its moves.
    if index > 0 and pause.spot.node == root { break }
    for key, child in matcher.node_at(pause.spot).children {
      if moves.has(key) { continue }
      arrival = arrivals[pause.spot.mode][child]
      moves[key] = Move { text: run.text[..pause.text_size] + arrival.text, next: arrival.next }
    }
  }

  moves
}

// The erase key leads from each node's state back to its parent's. A root has no move for it, so
// it's committed there like any key that no rule has.
fn add_erase_moves(edit plain: [State], erase: Char, matcher: Matcher, state_of: Map<Spot, Size>) {
  for spot, parent in state_of {
    for _, node in matcher.node_at(spot).children {
      child = state_of.get(Spot { mode: spot.mode, node }) else continue
      plain[child].moves[erase] = Move { text: [], next: parent }
    }
  }
}
