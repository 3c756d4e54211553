// What `show` prints.
import server/scenarios { CommandResult, run_command, write_file }
import ../helpers { wide_json }
import ../main { with_table, with_tool }

test "show lists each state's moves and fallback" with scenarios {
  expected = """
    state  pending keys  key           commits    next
    0      ""            n             ""         1
    0      ""            t             ""         2
    0      ""            (other)       (the key)  0
    1      n             a             ナ         0
    1      n             (other, end)  ん         retry in 0
    2      t             a             た         0
    2      t             t             っ         2
    2      t             (other, end)  t          retry in 0

    """
  with_table(() => {
    expect run_command("show table") == CommandResult { stdout: expected }
  })
}

test "a rule that types a whole letter doesn't widen show's other rows" with scenarios {
  letter = "いつもお世話になっております。".repeat(100)
  with_tool(() => {
    write_file("mine", "@ -> {letter}\n")
    expect run_command("compile office -o plain") == CommandResult {}
    expect run_command("compile office mine -o table") == CommandResult {}
    listed = run_command("show table").stdout
    expect listed.replace("0      \"\"            @             {letter}  0\n", "")
      == run_command("show plain").stdout
  })
}

test "show widens a column for a cell of 40 columns, but not for one of 42" with scenarios {
  expected = """
    state  pending keys  key           commits                                   next
    0      ""            &             いいいいいいいいいいいいいいいいいいいいい  0
    0      ""            @             ああああああああああああああああああああ  0
    0      ""            n             ""                                        1
    0      ""            (other)       (the key)                                 0
    1      n             a             な                                        0
    1      n             (other, end)  ん                                        retry in 0

    """
  with_tool(() => {
    write_file("t.json", wide_json)
    expect run_command("show t.json") == CommandResult { stdout: expected }
  })
}

test "show lists modes, retries and the erase key" with scenarios {
  saved = `{"modes":["kana","plain"],"states":[`
    + `{"pending":"","fallback":"","moves":{";":{"text":"","next":2}},"mode":0},`
    + `{"pending":"","fallback":"","moves":{},"mode":1},`
    + `{"pending":";","fallback":"","moves":{";":{"text":";","next":0},`
    + `"\b":{"text":"","next":0}},"mode":0,"retry":1}]}`
  expected = """
    state  mode   pending keys  key           commits    next
    0      kana   ""            ;             ""         2
    0      kana   ""            (other)       (the key)  0
    1      plain  ""            (other)       (the key)  1
    2      kana   ;             "\\u0008"      ""         0
    2      kana   ;             ;             ;          0
    2      kana   ;             (other, end)  ""         retry in 1

    """
  with_tool(() => {
    write_file("t.json", saved)
    expect run_command("show t.json") == CommandResult { stdout: expected }
  })
}
