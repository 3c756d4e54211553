// Replays sample typing on a table, and shows the text after every key.
import ./columns { Columns, with_mode }
import ./states { Table, start }
import ./words

// Passes `visit` a heading, a row for each key, and a row for the end of the input.
fn each_row(state_table: Table, keys: [Char], visit: fn([Text])) {
  claim emit_row.calls.size == keys.size + 2
  claim before emit_row(row, _) {
    number = emit_row.calls.size
    if number > keys.size {
      is_end_row(row, state_table, keys)
    } else if number > 0 {
      is_key_row(row, state_table, keys[..number])
    }
  }

  emit_row(with_mode(state_table, "mode", ["key", "committed", "pending", "pending keys"]), visit)
  var committed = List<Char>(), current: Size = start
  for at, key in keys {
    invariant committed == state_table.committed(start, keys[..at])
      and current == state_table.reached(start, keys[..at])

    move = state_table.press(current, key)
    committed.extend(move.text)
    current = move.next
    state = state_table.states[current]
    cells: List<Text> = [
      words.spell([key]),
      cell(committed),
      cell(state.fallback),
      cell(state.pending),
    ]
    emit_row(with_mode(state_table, state_table.modes[state.mode], cells), visit)
  }

  last_mode = state_table.modes[state_table.states[current].retry]
  emit_row(with_mode(state_table, last_mode, ["(end)", cell(state_table.final_text(keys))]), visit)
}

// Every row goes through here, since a claim can't name the calls of a closure.
fn emit_row(row: [Text], visit: fn([Text])) { visit(row) }

// Whether the row has the last key that was typed, any mode, the committed text, what would be
// added to that if the input ended, and the pending keys.
spec fn is_key_row(row: [Text], state_table: Table, typed: [Char]) -> Bool {
  committed = state_table.committed(start, typed)
  has_columns(row, state_table, 4, state_table.mode_after(start, typed))
    and typed.last() is some(key)
    and row[0] == words.spell([key])
    and is_cell(row[row.size - 3], committed)
    and is_cell(row[row.size - 2], state_table.text_of(start, typed)[committed.size..])
    and is_cell(row[row.size - 1], state_table.pending_after(start, typed))
}

spec fn is_end_row(row: [Text], state_table: Table, typed: [Char]) -> Bool {
  has_columns(row, state_table, 2, state_table.last_mode(start, typed))
    and row[0] == "(end)"
    and is_cell(row[row.size - 1], state_table.text_of(start, typed))
}

// Whether the row has this many cells and, if the table has modes, this one's name after the first.
spec fn has_columns(row: [Text], state_table: Table, count: Int, mode: Int) -> Bool {
  if not state_table.has_modes() { return row.size == count }
  row.size == count + 1 and row.size > 1 and state_table.modes.get(mode) == row[1]
}

spec fn is_cell(text: Str, chars: [Char]) -> Bool {
  chars.size <= Size.max_items() and text == cell(chars)
}

fn cell(chars: [Char]) -> Text {
  if chars.is_empty() { "" } else { words.spell(chars) }
}

// Writes the rows in aligned columns. Each row repeats all that's committed, so together they can
// be very large. They're made twice, first to measure them, so that only one is ever in memory.
pub fn write(state_table: Table, keys: [Char], print_line: fn(Str)) {
  var columns = Columns()
  each_row(state_table, keys, row => columns.measure(row))
  each_row(state_table, keys, row => print_line(columns.line_up(row)))
}
