// These tests run the real main on a simulated machine.
import random
import server/scenarios { CommandResult, read_file, run_command, write_file }
import ./model { ModelRule, Progress }

pub const office_rules = "n -> ん\nna -> な\nta -> た\ntt -> っ keep t\n"

pub fn with_tool(scene: fn()) {
  scenarios.run(
    main,
    autostart: false,
    files: [("office", office_rules), ("mine", "na -> ナ\n")],
    scene,
  )
}

pub fn with_table(scene: fn()) {
  with_tool(() => {
    expect run_command("compile office mine -o table") == CommandResult {}
    scene()
  })
}

test "compile prints the table, or saves it" with scenarios {
  with_tool(() => {
    printed = run_command("compile office")
    expect printed.exit_code == 0 and printed.stdout.contains(`"pending":"n","fallback":"ん"`)
    expect run_command("compile office -o table") == CommandResult {}
    expect read_file("table") == printed.stdout
  })
}

test "files that can't be used" with scenarios {
  with_tool(() => {
    expect run_command("compile").exit_code == 2
    expect run_command("compile office lost")
      == CommandResult { exit_code: 2, stderr: "keytable: \"lost\": no such file or folder\n" }
    expect run_command("compile office -o lost/table").exit_code == 3
    expect run_command("compile office mine -o ./mine") == CommandResult {
      exit_code: 2,
      stderr: "keytable: --out would overwrite the rules in mine\n",
    }

    expect read_file("mine") == "na -> ナ\n"
  })
}

test "a file that isn't a table is refused" with scenarios {
  command = each("replay office na", "show office")
  with_tool(() => {
    result = run_command(command)
    expect result.exit_code == 2 and result.stdout == ""
    expect result.stderr.starts_with("keytable: office isn't a compiled table: ")
  })
}

fn with_languages(scene: fn()) {
  kana = """
    ;k -> "" switch kana
    mode kana
    ta -> た
    na -> な
    ka -> か
    n -> ん
    tt -> っ keep t
    , -> 、
    E -> "" keep E switch plain

    """
  with_tool(() => {
    write_file("kana.rules", kana)
    write_file("vi.rules", ";v -> \"\" switch vi\nmode vi\nee -> \"\" keep ê\nêj -> ệ\n")
    write_file("plain.rules", "; -> \"\" switch plain\nmode plain\n")
    expect run_command("compile kana.rules vi.rules plain.rules -o t.json") == CommandResult {}
    scene()
  })
}

test "one table types several languages, and each sample begins in the first" with scenarios {
  samples = "tanaka ;vVieejt ;ta;kttan\nttaEka\nta,;vta,\n"
  with_languages(() => {
    expect run_command("replay t.json --final", input: samples)
      == CommandResult { stdout: "たなか Việt taったん\nったEka\nた、ta,\n" }
  })
}

test "replay shows the mode after every key" with scenarios {
  expected = """
    key    mode   committed  pending  pending keys
    n      kana              ん       n
    ;      kana   ん                  ;
    v      vi     ん
    e      vi     ん         e        e
    e      vi     ん         ê        ê
    ;      vi     んê                 ;
    (end)  plain  んê

    """
  with_languages(() => {
    expect run_command("replay t.json", input: "n;vee;") == CommandResult { stdout: expected }
  })
}

test "my file can change every mode, one mode, and where typing starts" with scenarios {
  mine = ", -> ，\nmode vi\n, -> ,\nstart plain\nmode plain\nmode -> M\nstart -> switch\n"
  with_languages(() => {
    write_file("mine.rules", mine)
    expect run_command("compile kana.rules vi.rules plain.rules mine.rules -o t.json")
      == CommandResult {}
    expect run_command("replay t.json --final", input: "ta,;kta,;vta,\nmode start;kmode\n")
      == CommandResult { stdout: "ta，た，ta,\nM switchmode\n" }
  })
}

test "--out replaces either kind of table with either" with scenarios {
  first = each("office", "kana.rules vi.rules plain.rules")
  second = each("mine", "plain.rules kana.rules")
  with_languages(() => {
    expect run_command("compile {first} -o table") == CommandResult {}
    expect run_command("compile {second} -o table") == CommandResult {}
    expect read_file("table") == run_command("compile {second}").stdout
  })
}

fn with_erase_key(scene: fn()) {
  kana = """
    erase "\\b"
    ;k -> "" switch kana
    mode kana
    a -> あ
    ka -> か
    kya -> きゃ
    ta -> た
    n -> ん
    na -> な
    nya -> にゃ
    tt -> っ keep t

    """
  with_tool(() => {
    write_file("kana.rules", kana)
    write_file("vi.rules", ";v -> \"\" switch vi\nmode vi\nee -> \"\" keep ê\nêj -> ệ\n")
    write_file("mine.rules", "mode vi\nerase <\n[ -> <\n")
    scene()
  })
}

test "Backspace erases a mistyped key, or is left to my editor" with scenarios {
  bs = "\u{8}"
  samples = "ky{bs}a\nky{bs}{bs}a\nny{bs}\nka{bs}\nk{bs}{bs}a\n;{bs}ka\n;vVee{bs}j\nky<a\n"
  with_erase_key(() => {
    expect run_command("compile kana.rules vi.rules -o t.json") == CommandResult {}
    expect run_command("replay t.json --final", input: samples)
      == CommandResult { stdout: "か\nあ\nん\nか{bs}\n{bs}あ\nか\nVj\nky<あ\n" }
  })
}

test "my erase key replaces the shared one in every mode, and gets a row" with scenarios {
  expected = """
    key    mode  committed  pending  pending keys
    k      kana             k        k
    y      kana             ky       ky
    <      kana             k        k
    a      kana  か
    <      kana  か<
    (end)  kana  か<

    """
  with_erase_key(() => {
    expect run_command("compile kana.rules vi.rules mine.rules -o t.json") == CommandResult {}
    expect run_command("replay t.json --final", input: "ky<a\nky\u{8}a\n;v;<e[;kny<a\nttan\n")
      == CommandResult { stdout: "か\nky\u{8}あ\ne<な\nったん\n" }
    expect run_command("replay t.json 'ky<a<'") == CommandResult { stdout: expected }
  })
}

test "the erase key is saved as an ordinary move, so other programs need no change" with scenarios {
  with_tool(() => {
    write_file("mine", "n -> ん\nna -> な\nerase \"\\b\"\n")
    expect run_command("compile mine").stdout
      == `{"states":[{"pending":"","fallback":"","moves":{"n":{"text":"","next":1}}},`
        + `{"pending":"n","fallback":"ん","moves":{"a":{"text":"な","next":0},`
        + `"\b":{"text":"","next":0}}}]}`
        + "\n"
  })
}

test "with no erase line, a table with modes is as it always was, byte for byte" with scenarios {
  with_tool(() => {
    write_file("mine", "start kana\nmode kana\n; -> XY switch plain\n;; -> XZ\nmode plain\n")
    expect run_command("compile mine").stdout
      == `{"modes":["kana","plain"],"states":[`
        + `{"pending":"","fallback":"","moves":{";":{"text":"X","next":2}},"mode":0},`
        + `{"pending":"","fallback":"","moves":{},"mode":1},`
        + `{"pending":";","fallback":"Y","moves":{";":{"text":"Z","next":0}},"mode":0,"retry":1}]}`
        + "\n"
  })
}

// What `replay` should print, if all the keys and text are letters. `mode` is the starting one, or
// is empty if there are no modes.
fn model_replay(model_rules: [ModelRule], typing: Str, mode: Str = "") -> Text {
  var rows: List<List<Text>> = [["key", "mode", "committed", "pending", "pending keys"]]
  for size in 1..=typing.size {
    keys = typing[..size]
    committed = model.certain_for_good(model_rules, keys, mode)
    text = model.final_text(model_rules, keys, mode) else panic("the rules have no loop")
    waiting = Progress { mode }.after(model_rules, keys)
    rows.push([keys[size - 1..], waiting.mode, committed, text[committed.size..], waiting.pending])
  }

  finished = model.finish(model_rules, typing, mode) else panic("the rules have no loop")
  rows.push(["(end)", finished.mode, finished.text, "", ""])
  if mode == "" {
    for edit row in rows { _ = row.remove(1) }
  }

  widths = List.filled_by(rows[0].size, column => rows.map(row => row[column].size).max() else 0)
  var printed = ""
  for row in rows {
    var line = ""
    for column, cell in row { line.add(cell.pad_end(widths[column] + 2)) }
    printed.add("{line.trim_end()}\n")
  }

  printed
}

test "from up to six rule files to the screen, it does what the model does" (seed: u64)
    with scenarios {
  var rng = random.new(seed)

  // Short rules often replace each other.
  layers = List.filled_by(1 + rng.below(6), _ => {
    if rng.below(2) == 0 { model.random_rules(edit rng) } else { model.random_long_rules(edit rng) }
  })

  model_rules = model.layered(layers)
  typing = model.random_typing(edit rng, model_rules)
  with_tool(() => {
    var command = "compile -o table"
    for index, layer in layers {
      write_file("layer{index}", model.source(layer))
      command.add(" layer{index}")
    }

    compiled = run_command(command)
    if model_rules.any(rule => model.final_text(model_rules, rule.keys) is none) {
      expect compiled.exit_code == 1 and compiled.stderr.contains("would feed keys back forever")
      expect read_file("table") is none
      return
    }

    expect compiled == CommandResult {}
    expect run_command("replay table {typing}")
      == CommandResult { stdout: model_replay(model_rules, typing) }
    expect run_command("replay table --final {typing}").stdout.strip_suffix("\n")
      == model.final_text(model_rules, typing)
  })
}

test "with modes too, it does what the model does" (seed: u64) with scenarios {
  var rng = random.new(seed)
  layers = List.filled_by(1 + rng.below(3), _ => model.random_rules_with_modes(edit rng))
  model_rules = model.layered(layers)
  typing = model.random_typing(edit rng, model_rules)
  starting = model.mode_names[rng.below(3)]
  is_entered = model.mode_names.all(mode => {
    mode == starting or layers.any(layer => layer.any(rule => rule.switch == mode))
  })

  has_loop = model.mode_names.any(mode => {
    model_rules.any(rule => model.final_text(model_rules, rule.keys, mode) is none)
  })

  with_tool(() => {
    write_file("headings", model.headings)
    write_file("mine", "start {starting}")
    var command = "compile -o table headings mine"
    for index, layer in layers {
      write_file("layer{index}", model.source(layer))
      command.add(" layer{index}")
    }

    compiled = run_command(command)
    if not is_entered or has_loop {
      reason = if is_entered { "would feed keys back forever" } else { "no rule switches to" }
      expect compiled.exit_code == 1 and compiled.stderr.contains(reason)
      expect read_file("table") is none
      return
    }

    expect compiled == CommandResult {}
    expect run_command("replay table {typing}")
      == CommandResult { stdout: model_replay(model_rules, typing, starting) }
  })
}
