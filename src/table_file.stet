// The JSON form in which a table is saved.
import json { Json }
import ./states { Move, State, Table }

data SavedTable { states: List<SavedState> }
data SavedState { pending: Text, fallback: Text, moves: Map<Text, SavedMove> }
data SavedMove { text: Text, next: Size }

SavedTable is Json { is_saved = true }

pub data NotATable { reason: Text }

pub fn encode(state_table: Table) -> Text {
  json.encode(SavedTable { states: state_table.states.map(saved_state) }) + "\n"
}

fn saved_state(state: State) -> SavedState {
  var moves = Map<Text, SavedMove>()
  for key, move in state.moves {
    moves["{key}"] = SavedMove { text: Text.from_chars(move.text), next: move.next }
  }

  SavedState {
    pending: Text.from_chars(state.pending),
    fallback: Text.from_chars(state.fallback),
    moves,
  }
}

pub fn decode(source: [u8]) -> Table {
  saved = json.decode_strict<SavedTable>(source) catch error {
    fail NotATable { reason: "{error}" }
  }

  // Each saved state is dropped once it's loaded, so the table is never held twice.
  var loaded = List<State>()
  for state in take saved.states { loaded.push(loaded_state(state)) }
  Table.from_states(loaded)
    else fail NotATable { reason: "it lacks an empty start state, or a state that a move leads to" }
}

fn loaded_state(saved: SavedState) -> State {
  var moves = Map<Char, Move>()
  for name, move in saved.moves {
    [key] = name.char_list() else fail NotATable { reason: "a move's key isn't one character" }
    moves[key] = Move { text: move.text.char_list(), next: move.next }
  }

  State { pending: saved.pending.char_list(), fallback: saved.fallback.char_list(), moves }
}
