// Turns rules into a state table.
import ./audit
import ./early
import ./matcher { Run, Trie }
import ./meaning
import ./rules { Rules }
import ./states { Chars, Move, State, Table, start }

// Fails with `matcher.Endless` if some typing would feed keys back forever.
pub fn compile(rules: Rules) -> Table {
  claim if succeeds {
    every keys: Chars { audit.obeys(result, rules, keys.chars) }
  }

  // No typing is fed back forever, and the final text is what the rules make of it.
  claim if succeeds {
    every keys: Chars {
      meaning.makes(rules, keys.chars, result.text_of(start, keys.chars))
    }
  }

  // The pending keys are the ones that are waiting to see whether a longer rule matches.
  claim if succeeds {
    every keys: Chars {
      meaning.leaves_pending(rules, keys.chars, result.pending_after(start, keys.chars))
    }
  }

  // Rules are only rejected for a typing that really would be fed back forever.
  claim if fails endless { not meaning.ends(rules, endless.typed) }

  // After any typing, the committed text is exactly what no later key could change.
  claim if succeeds {
    every keys: Chars { result.commits_what_is_certain(keys.chars) }
  }

  plain = plain_states(Trie.new(rules))
  state_table = Table.from_states(early.release(plain)) else panic("each move leads to a state")
  if not audit.passes(state_table, rules) { panic("the table doesn't do what its rules say") }
  prove every keys: Chars {
    meaning.makes(rules, keys.chars, state_table.text_of(start, keys.chars))
  } by {
    meaning.every_typing_ends(rules, keys.chars)
    audit.has_the_whole_text(state_table, rules, keys.chars)
  }

  prove every keys: Chars {
    meaning.leaves_pending(rules, keys.chars, state_table.pending_after(start, keys.chars))
  } by {
    audit.has_the_pending_keys(state_table, rules, keys.chars)
  }

  prove every keys: Chars { state_table.commits_what_is_certain(keys.chars) } by {
    early.releases_all_that_is_certain(state_table, keys.chars)
  }

  state_table
}

// Makes a state for each node at which typing can wait. These states commit a rule's text only once
// that rule has won.
//
// Running the keys of every node finds every loop (see `meaning.every_typing_ends`).
fn plain_states(trie: Trie) -> List<State> {
  claim if succeeds {
    every keys, _ in trie.rules { meaning.ends(trie.rules, keys) }
  }

  claim if fails endless { not meaning.ends(trie.rules, endless.typed) }

  runs = trie.nodes.map(node => trie.run(node.keys))
  var state_of = Map<Size, Size>()
  for index, node in trie.nodes {
    if node.can_wait() { state_of[index] = state_of.size }
  }

  // What happens when typing reaches each node, up to the moment when it waits for another key.
  arrivals = runs.map(run => {
    pause = run.pauses[0]
    Move { text: run.text[..pause.text_size], next: state_of[pause.node] }
  })

  state_of.keys().map(index => State {
    pending: trie.nodes[index].keys,
    fallback: runs[index].text,
    moves: moves_of(runs[index], trie, arrivals),
  })
}

// As a state's pending keys fall back, they pause at other nodes. The next key is taken by the
// first of those that it can extend.
fn moves_of(run: Run, trie: Trie, arrivals: [Move]) -> Map<Char, Move> {
  var moves = Map<Char, Move>()
  for index, pause in run.pauses {
    // `Table.press` tries the start state by itself, so no other state repeats its moves.
    if index > 0 and trie.nodes[pause.node].keys.is_empty() { break }
    for key, child in trie.nodes[pause.node].children {
      if moves.has(key) { continue }
      arrival = arrivals[child]
      moves[key] = Move { text: run.text[..pause.text_size] + arrival.text, next: arrival.next }
    }
  }

  moves
}
