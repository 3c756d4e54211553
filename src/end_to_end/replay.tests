// How `replay` takes its samples, and what it prints.
import server/scenarios { CommandResult, run_command, write_file }
import ../helpers { wide_json }
import ../main { with_table, with_tool }

test "replay types each argument or line afresh" with scenarios {
  expected = """
    key    committed  pending  pending keys
    n                 ん       n
    (end)  ん

    key    committed  pending  pending keys
    a      a
    (end)  a

    """
  with_table(() => {
    expect run_command("replay table n a") == CommandResult { stdout: expected }
    expect run_command("replay table", input: "n\r\na") == CommandResult { stdout: expected }
  })
}

test "replay --final prints one line for each sample" with scenarios {
  with_table(() => {
    expect run_command("replay table --final", input: "natta n\n\nt\n")
      == CommandResult { stdout: "ナった ん\n\nt\n" }
    expect run_command("replay table --final -- -na") == CommandResult { stdout: "-ナ\n" }
  })
}

test "joined sample files don't type their byte order marks" with scenarios {
  mark = "\u{feff}"
  samples = "{mark}ka\n{mark}ka\r\n{mark}{mark}ka;ka\nk{mark}a\n{mark}\ne\u{302}s ês q\n"
  with_tool(() => {
    write_file("kana.rules", "mode kana\nka -> か\n\"e\u{302}s\" -> X\nq -> e\u{302}\n")
    write_file("plain.rules", "start kana\n; -> \"\" switch plain\nmode plain\n")
    expect run_command("compile kana.rules -o t.json") == CommandResult {}
    expect run_command("compile kana.rules plain.rules -o t.json") == CommandResult {}
    expect run_command("replay t.json --final", input: samples)
      == CommandResult { stdout: "か\nか\nかka\nk{mark}a\n\nX ês e\u{302}\n" }
  })
}

test "a byte order mark is a key, except at the start of a line of standard input" with scenarios {
  command = each("replay table", "replay table --final")
  marks = "\u{feff}".repeat(each(0..4))
  keys = each("", "na", "n\u{feff}a", "n\u{feff}", " \u{feff}n", "\u{200b}n", "\u{fefc}n")
  sample = marks + keys
  with_table(() => {
    expect run_command(command, input: "{sample}\n{sample}\r\n{sample}\n")
      == run_command("{command} '{keys}' '{keys}' '{keys}'")
    expect run_command("replay table --final '{sample}'").stdout
      == marks + keys.replace("na", "ナ").replace("n", "ん") + "\n"
  })
}

test "replay lines up each sample by itself, however wide its cells are" with scenarios {
  expected = """
    key    committed  pending  pending keys
    -      -
    n      -          ん       n
    " "    "-ん "
    n      "-ん "     ん       n
    (end)  "-ん ん"

    key    committed                                     pending  pending keys
    &      いいいいいいいいいいいいいいいいいいいいい
    n      いいいいいいいいいいいいいいいいいいいいい    ん       n
    (end)  いいいいいいいいいいいいいいいいいいいいいん

    """
  with_tool(() => {
    write_file("t.json", wide_json)
    expect run_command("replay t.json -- '-n n' '&n'") == CommandResult { stdout: expected }
  })
}

test "replay doesn't quote keys merely because they aren't composed" with scenarios {
  saved = `{"states":[{"pending":"","fallback":"","moves":{"e":{"text":"","next":1}}},`
    + `{"pending":"e","fallback":"e","moves":{"\u0302":{"text":"","next":2}}},`
    + `{"pending":"e\u0302","fallback":"e\u0302","moves":{"s":{"text":"X","next":0}}}]}`
  expected = """
    key    committed  pending  pending keys
    e                 e        e
    \u{302}                  e\u{302}        e\u{302}
    s      X
    (end)  X

    """
  with_tool(() => {
    write_file("t.json", saved)
    expect run_command("replay t.json", input: "e\u{302}s\n") == CommandResult { stdout: expected }
  })
}
