// Replays sample typing on a table, and shows the text after every key.
import unicode
import ./states { Table, start }
import ./words

// Passes `visit` a heading, a row for each key, and a row for the end of the input.
fn each_row(state_table: Table, keys: [Char], visit: fn([Text])) {
  visit(["key", "committed", "pending", "pending keys"])
  var committed = List<Char>(), current: Size = start
  for key in keys {
    move = state_table.press(current, key)
    committed.extend(move.text)
    current = move.next
    state = state_table.states[current]
    visit([words.spell([key]), cell(committed), cell(state.fallback), cell(state.pending)])
  }

  visit(["(end)", cell(state_table.final_text(keys))])
}

fn cell(chars: [Char]) -> Text {
  if chars.is_empty() { "" } else { words.spell(chars) }
}

// Writes the rows in aligned columns. Each row repeats all that's committed, so together they can
// be very large. They're made twice, first to measure them, so that only one is ever in memory.
pub fn write(state_table: Table, keys: [Char], print_line: fn(Str)) {
  var widths = [0; 4]
  each_row(state_table, keys, row => {
    for column, text in row {
      widths[column] = max(widths[column], unicode.display_width(text))
    }
  })

  each_row(state_table, keys, row => {
    var line = ""
    for column, text in row { line.add(unicode.pad_end(text, widths[column] + 2)) }
    print_line(line.trim_end())
  })
}
