// The JSON form in which a table is saved.
import json { Json }
import ./states { Move, State, Table, start, unnamed }
import ./words

// A table without modes has no `modes`, `mode` or `retry`.
data SavedTable { modes: List<Text>? = none, states: List<SavedState> }

data SavedState {
  pending: Text,
  fallback: Text,
  moves: Map<Text, SavedMove>,
  mode: Size? = none,
  retry: Size? = none,  // This is left out if it's the same as `mode`.
}

data SavedMove { text: Text, next: Size }

SavedTable is Json {
  is_saved = true
  null_is_none = false
}

SavedState is Json { null_is_none = false }

pub data NotATable { reason: Text }

pub fn encode(state_table: Table) -> Text {
  has_modes = state_table.has_modes()
  json.encode(SavedTable {
    modes: if has_modes { state_table.modes } else { none },
    states: state_table.states.map(state => saved_state(state, has_modes)),
  }) + "\n"
}

fn saved_state(state: State, has_modes: Bool) -> SavedState {
  var moves = Map<Text, SavedMove>()
  for key, move in state.moves {
    moves["{key}"] = SavedMove { text: Text.from_chars(move.text), next: move.next }
  }

  SavedState {
    pending: Text.from_chars(state.pending),
    fallback: Text.from_chars(state.fallback),
    moves,
    mode: if has_modes { state.mode } else { none },
    retry: if state.retry != state.mode { state.retry } else { none },
  }
}

pub fn decode(source: [u8]) -> Table {
  saved = json.decode_strict<SavedTable>(source) catch error {
    fail NotATable { reason: "{error}" }
  }

  has_modes = saved.modes is not none
  modes: List<Text> = copy (saved.modes else [unnamed])
  if has_modes and not are_names(modes) {
    fail NotATable { reason: "a mode's name isn't valid, or is repeated" }
  }

  // Each saved state is dropped once it's loaded, so the table is never held twice.
  var loaded = List<State>()
  for state in take saved.states { loaded.push(loaded_state(state, has_modes)) }
  Table.from_states(loaded, modes) else fail NotATable {
    reason: if has_modes {
      "it lacks a mode's empty state, or a mode or a state that it refers to"
    } else {
      "it lacks an empty start state, or a state that a move leads to"
    },
  }
}

fn are_names(modes: [Text]) -> Bool {
  modes.all(name => words.is_name(name.char_list())) and Set.of(modes).size == modes.size
}

fn loaded_state(saved: SavedState, has_modes: Bool) -> State {
  if has_modes and saved.mode is none { fail NotATable { reason: "a state has no mode" } }
  if not has_modes and (saved.mode else saved.retry) is not none {
    fail NotATable { reason: "a state names a mode, but the table has none" }
  }

  var moves = Map<Char, Move>()
  for name, move in saved.moves {
    [key] = name.char_list() else fail NotATable { reason: "a move's key isn't one character" }
    moves[key] = Move { text: move.text.char_list(), next: move.next }
  }

  mode = saved.mode else start
  State {
    pending: saved.pending.char_list(),
    fallback: saved.fallback.char_list(),
    moves,
    mode,
    retry: saved.retry else mode,
  }
}
