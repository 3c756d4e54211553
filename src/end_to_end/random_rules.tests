// Compares the whole program with the slow model, on random rule files.
import random
import server/scenarios { CommandResult, read_file, run_command, write_file }
import ../main { with_tool }
import ../model { ModelRule, Progress }

// What `replay` should print, if all the keys and text are letters. `mode` is the starting one, or
// is empty if there are no modes.
fn model_replay(model_rules: [ModelRule], typing: Str, mode: Str = "") -> Text {
  var rows: List<List<Text>> = [["key", "mode", "committed", "pending", "pending keys"]]
  for size in 1..=typing.size {
    keys = typing[..size]
    committed = model.certain_for_good(model_rules, keys, mode)
    text = model.final_text(model_rules, keys, mode) else panic("the rules have no loop")
    waiting = Progress { mode }.after(model_rules, keys)
    rows.push([keys[size - 1..], waiting.mode, committed, text[committed.size..], waiting.pending])
  }

  finished = model.finish(model_rules, typing, mode) else panic("the rules have no loop")
  rows.push(["(end)", finished.mode, finished.text, "", ""])
  if mode == "" {
    for edit row in rows { _ = row.remove(1) }
  }

  widths = List.filled_by(rows[0].size, column => rows.map(row => row[column].size).max() else 0)
  var printed = ""
  for row in rows {
    var line = ""
    for column, cell in row { line.add(cell.pad_end(widths[column] + 2)) }
    printed.add("{line.trim_end()}\n")
  }

  printed
}

// Writes each source to a file, and compiles them in that order to the file `table`.
fn compile_files(sources: [Text]) -> CommandResult {
  var command = "compile -o table"
  for index, source in sources {
    write_file("layer{index}", source)
    command.add(" layer{index}")
  }

  run_command(command)
}

fn expect_rejection(compiled: CommandResult, reason: Str) {
  expect compiled.exit_code == 1 and compiled.stderr.contains(reason)
  expect read_file("table") is none
}

fn has_loop(model_rules: [ModelRule], mode: Str = "") -> Bool {
  model_rules.any(rule => model.final_text(model_rules, rule.keys, mode) is none)
}

test "from up to six rule files to the screen, it does what the model does" (seed: u64)
    with scenarios {
  var rng = random.new(seed)

  // Short rules often replace each other.
  layers = List.filled_by(1 + rng.below(6), _ => {
    if rng.below(2) == 0 { model.random_rules(edit rng) } else { model.random_long_rules(edit rng) }
  })

  model_rules = model.layered(layers)
  typing = model.random_typing(edit rng, model_rules)
  with_tool(() => {
    compiled = compile_files(layers.map(layer => model.source(layer)))
    if has_loop(model_rules) {
      expect_rejection(compiled, "would feed keys back forever")
    } else {
      expect compiled == CommandResult {}
      expect run_command("replay table {typing}")
        == CommandResult { stdout: model_replay(model_rules, typing) }
      expect run_command("replay table --final {typing}").stdout.strip_suffix("\n")
        == model.final_text(model_rules, typing)
    }
  })
}

test "with modes too, it does what the model does" (seed: u64) with scenarios {
  var rng = random.new(seed)
  layers = List.filled_by(1 + rng.below(3), _ => model.random_rules_with_modes(edit rng))
  model_rules = model.layered(layers)
  typing = model.random_typing(edit rng, model_rules)
  starting = model.mode_names[rng.below(3)]
  is_every_mode_named = model.mode_names.all(mode => {
    mode == starting or layers.any(layer => layer.any(rule => rule.switch == mode))
  })

  first_files: List<Text> = [model.headings, "start {starting}"]
  with_tool(() => {
    compiled = compile_files(first_files + layers.map(layer => model.source(layer)))
    if not is_every_mode_named {
      expect_rejection(compiled, "no rule switches to")
    } else if model.mode_names.any(mode => has_loop(model_rules, mode)) {
      expect_rejection(compiled, "would feed keys back forever")
    } else {
      expect compiled == CommandResult {}
      expect run_command("replay table {typing}")
        == CommandResult { stdout: model_replay(model_rules, typing, starting) }
    }
  })
}
