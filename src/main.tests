// These tests run the real main on a simulated machine.
import random
import server/scenarios { CommandResult, read_file, run_command, write_file }
import ./model { ModelRule, Progress }

pub const office_rules = "n -> ん\nna -> な\nta -> た\ntt -> っ keep t\n"

pub fn with_tool(scene: fn()) {
  scenarios.run(
    main,
    autostart: false,
    files: [("office", office_rules), ("mine", "na -> ナ\n")],
    scene,
  )
}

pub fn with_table(scene: fn()) {
  with_tool(() => {
    expect run_command("compile office mine -o table") == CommandResult {}
    scene()
  })
}

pub const languages = "kana.rules vi.rules plain.rules"

// Adds the files in `languages`, their table t.json, and backspace.rules, which isn't in it.
pub fn with_languages(scene: fn()) {
  kana = """
    ;k -> "" switch kana
    mode kana
    a -> あ
    ka -> か
    kya -> きゃ
    ta -> た
    n -> ん
    na -> な
    nya -> にゃ
    tt -> っ keep t
    , -> 、
    E -> "" keep E switch plain

    """
  with_tool(() => {
    write_file("kana.rules", kana)
    write_file("vi.rules", ";v -> \"\" switch vi\nmode vi\nee -> \"\" keep ê\nêj -> ệ\n")
    write_file("plain.rules", "; -> \"\" switch plain\nmode plain\n")
    write_file("backspace.rules", "erase \"\\b\"\n")
    expect run_command("compile {languages} -o t.json") == CommandResult {}
    scene()
  })
}

test "compile prints the table, or saves it" with scenarios {
  with_tool(() => {
    printed = run_command("compile office")
    expect printed.exit_code == 0 and printed.stdout.contains(`"pending":"n","fallback":"ん"`)
    expect run_command("compile office -o table") == CommandResult {}
    expect read_file("table") == printed.stdout
  })
}

test "files that can't be used" with scenarios {
  with_tool(() => {
    expect run_command("compile").exit_code == 2
    expect run_command("compile office lost")
      == CommandResult { exit_code: 2, stderr: "keytable: \"lost\": no such file or folder\n" }
    expect run_command("compile office -o lost/table").exit_code == 3
    expect run_command("compile office mine -o ./mine") == CommandResult {
      exit_code: 2,
      stderr: "keytable: --out would overwrite the rules in mine\n",
    }

    expect read_file("mine") == "na -> ナ\n"
  })
}

test "a file that isn't a table is refused" with scenarios {
  command = each("replay office na", "show office")
  with_tool(() => {
    result = run_command(command)
    expect result.exit_code == 2 and result.stdout == ""
    expect result.stderr.starts_with("keytable: office isn't a compiled table: ")
  })
}

// What `replay` should print, if all the keys and text are letters. `mode` is the starting one, or
// is empty if there are no modes.
fn model_replay(model_rules: [ModelRule], typing: Str, mode: Str = "") -> Text {
  var rows: List<List<Text>> = [["key", "mode", "committed", "pending", "pending keys"]]
  for size in 1..=typing.size {
    keys = typing[..size]
    committed = model.certain_for_good(model_rules, keys, mode)
    text = model.final_text(model_rules, keys, mode) else panic("the rules have no loop")
    waiting = Progress { mode }.after(model_rules, keys)
    rows.push([keys[size - 1..], waiting.mode, committed, text[committed.size..], waiting.pending])
  }

  finished = model.finish(model_rules, typing, mode) else panic("the rules have no loop")
  rows.push(["(end)", finished.mode, finished.text, "", ""])
  if mode == "" {
    for edit row in rows { _ = row.remove(1) }
  }

  widths = List.filled_by(rows[0].size, column => rows.map(row => row[column].size).max() else 0)
  var printed = ""
  for row in rows {
    var line = ""
    for column, cell in row { line.add(cell.pad_end(widths[column] + 2)) }
    printed.add("{line.trim_end()}\n")
  }

  printed
}

test "from up to six rule files to the screen, it does what the model does" (seed: u64)
    with scenarios {
  var rng = random.new(seed)

  // Short rules often replace each other.
  layers = List.filled_by(1 + rng.below(6), _ => {
    if rng.below(2) == 0 { model.random_rules(edit rng) } else { model.random_long_rules(edit rng) }
  })

  model_rules = model.layered(layers)
  typing = model.random_typing(edit rng, model_rules)
  with_tool(() => {
    var command = "compile -o table"
    for index, layer in layers {
      write_file("layer{index}", model.source(layer))
      command.add(" layer{index}")
    }

    compiled = run_command(command)
    if model_rules.any(rule => model.final_text(model_rules, rule.keys) is none) {
      expect compiled.exit_code == 1 and compiled.stderr.contains("would feed keys back forever")
      expect read_file("table") is none
      return
    }

    expect compiled == CommandResult {}
    expect run_command("replay table {typing}")
      == CommandResult { stdout: model_replay(model_rules, typing) }
    expect run_command("replay table --final {typing}").stdout.strip_suffix("\n")
      == model.final_text(model_rules, typing)
  })
}

test "with modes too, it does what the model does" (seed: u64) with scenarios {
  var rng = random.new(seed)
  layers = List.filled_by(1 + rng.below(3), _ => model.random_rules_with_modes(edit rng))
  model_rules = model.layered(layers)
  typing = model.random_typing(edit rng, model_rules)
  starting = model.mode_names[rng.below(3)]
  is_entered = model.mode_names.all(mode => {
    mode == starting or layers.any(layer => layer.any(rule => rule.switch == mode))
  })

  has_loop = model.mode_names.any(mode => {
    model_rules.any(rule => model.final_text(model_rules, rule.keys, mode) is none)
  })

  with_tool(() => {
    write_file("headings", model.headings)
    write_file("mine", "start {starting}")
    var command = "compile -o table headings mine"
    for index, layer in layers {
      write_file("layer{index}", model.source(layer))
      command.add(" layer{index}")
    }

    compiled = run_command(command)
    if not is_entered or has_loop {
      reason = if is_entered { "would feed keys back forever" } else { "no rule switches to" }
      expect compiled.exit_code == 1 and compiled.stderr.contains(reason)
      expect read_file("table") is none
      return
    }

    expect compiled == CommandResult {}
    expect run_command("replay table {typing}")
      == CommandResult { stdout: model_replay(model_rules, typing, starting) }
  })
}
