// Typing several languages with one table.
import server/scenarios { CommandResult, read_file, run_command, write_file }
import ../main { languages, with_languages, with_tool }

test "one table types several languages, and each sample begins in the first" with scenarios {
  samples = "tanaka ;vVieejt ;ta;kttan\nttaEka\nta,;vta,\n"
  with_languages(() => {
    expect run_command("replay t.json --final", input: samples)
      == CommandResult { stdout: "たなか Việt taったん\nったEka\nた、ta,\n" }
  })
}

test "replay shows the mode after every key" with scenarios {
  expected = """
    key    mode   committed  pending  pending keys
    n      kana              ん       n
    ;      kana   ん                  ;
    v      vi     ん
    e      vi     ん         e        e
    e      vi     ん         ê        ê
    ;      vi     んê                 ;
    (end)  plain  んê

    """
  with_languages(() => {
    expect run_command("replay t.json", input: "n;vee;") == CommandResult { stdout: expected }
  })
}

test "my file can change every mode, one mode, and where typing starts" with scenarios {
  mine = ", -> ，\nmode vi\n, -> ,\nstart plain\nmode plain\nmode -> M\nstart -> switch\n"
  with_languages(() => {
    write_file("mine.rules", mine)
    expect run_command("compile {languages} mine.rules -o t.json") == CommandResult {}
    expect run_command("replay t.json --final", input: "ta,;kta,;vta,\nmode start;kmode\n")
      == CommandResult { stdout: "ta，た，ta,\nM switchmode\n" }
  })
}

test "--out replaces either kind of table with either" with scenarios {
  first = each("office", languages)
  second = each("mine", "plain.rules kana.rules")
  with_languages(() => {
    expect run_command("compile {first} -o table") == CommandResult {}
    expect run_command("compile {second} -o table") == CommandResult {}
    expect read_file("table") == run_command("compile {second}").stdout
  })
}

test "with no erase line, a table with modes is as it always was, byte for byte" with scenarios {
  with_tool(() => {
    write_file("mine", "start kana\nmode kana\n; -> XY switch plain\n;; -> XZ\nmode plain\n")
    expect run_command("compile mine").stdout
      == `{"modes":["kana","plain"],"states":[`
        + `{"pending":"","fallback":"","moves":{";":{"text":"X","next":2}},"mode":0},`
        + `{"pending":"","fallback":"","moves":{},"mode":1},`
        + `{"pending":";","fallback":"Y","moves":{";":{"text":"Z","next":0}},"mode":0,"retry":1}]}`
        + "\n"
  })
}
