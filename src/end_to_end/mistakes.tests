// How `compile` reports mistakes and loops.
import server/scenarios { CommandResult, read_file, run_command, write_file }
import ../main { with_tool }

test "a rule for # that lacks its quotes is reported" with scenarios {
  with_tool(() => {
    write_file("marks.rules", "! -> ！\n  # -> ＃\n")
    expect run_command("compile marks.rules -o table") == CommandResult {
      exit_code: 1,
      stderr: `keytable: marks.rules:2: # begins a comment (for the key # itself, write "#")`
        + "\n",
    }

    expect read_file("table") is none
  })
}

test "an invisible character that's pasted into keys or kept keys is reported" with scenarios {
  advice = "in keys that aren't quoted (remove it, or quote the word)"
  with_tool(() => {
    write_file("pasted.rules", "k\u{200b}a -> か\n")
    write_file("kept.rules", "tt -> っ keep t\u{ad}\n")
    expect run_command("compile pasted.rules kept.rules -o table") == CommandResult {
      exit_code: 1,
      stderr: "keytable: pasted.rules:1: unprintable U+200B {advice}\n"
        + "keytable: kept.rules:1: unprintable U+00AD {advice}\n",
    }

    expect read_file("table") is none
  })
}

test "keys or kept keys with a separate accent are reported" with scenarios {
  message = "unquoted keys aren't in Unicode's composed form, NFC (compose the word, or quote it)"
  with_tool(() => {
    write_file("vi.rules", "ee -> \"\" keep ê\nês -> ế\n")
    write_file("mine.rules", "dd -> đ\ne\u{302}s -> X\n")
    write_file("kept.rules", "ga -> \"\" keep か\u{3099}\n")
    expect run_command("compile vi.rules mine.rules")
      == CommandResult { exit_code: 1, stderr: "keytable: mine.rules:2: {message}\n" }
    expect run_command("compile kept.rules")
      == CommandResult { exit_code: 1, stderr: "keytable: kept.rules:1: {message}\n" }
  })
}

test "comments, quoted keys and a rule's text may still hold # and the invisible" with scenarios {
  source = """
    # ka -> か
    #ki -> き
    # it's "open\u{200b}
    "#" -> ＃  # -> x
    "\\u200b" -> ""
    w -> 👩\u{200d}💻

    """
  moves = `"#":{"text":"＃","next":0},"w":{"text":"👩`
    + "\u{200d}"
    + `💻","next":0},"`
    + "\u{200b}"
    + `":{"text":"","next":0}`
  with_tool(() => {
    write_file("fine.rules", source)
    expect run_command("compile fine.rules") == CommandResult {
      stdout: `{"states":[{"pending":"","fallback":"","moves":{` + moves + "}}]}\n",
    }
  })
}

test "a mistake is reported even if a later file replaces that rule" with scenarios {
  with_tool(() => {
    write_file("first", "na -> 1\nna -> 2\n")
    expect run_command("compile first office mine") == CommandResult {
      exit_code: 1,
      stderr: "keytable: first:2: these keys already have a rule, on line 1\n",
    }
  })
}

test "the mistakes in every file are reported" with scenarios {
  with_tool(() => {
    write_file("first", "a -> 1\na -> 2\n")
    write_file("second", "b 2\n")
    expect run_command("compile first second") == CommandResult {
      exit_code: 1,
      stderr: "keytable: first:2: these keys already have a rule, on line 1\n"
        + "keytable: second:1: expected `KEYS -> TEXT`, or `KEYS -> TEXT keep KEYS`\n",
    }
  })
}

test "a switch to a mode that has no heading is reported" with scenarios {
  with_tool(() => {
    write_file("kana.rules", "mode kana\nka -> か\n;v -> \"\" switch viet\n")
    expect run_command("compile kana.rules") == CommandResult {
      exit_code: 1,
      stderr: "keytable: kana.rules:3: no file has the heading `mode viet`\n",
    }
  })
}

test "a misspelled heading can't silently lose my rules" with scenarios {
  with_tool(() => {
    write_file("kana.rules", "mode kana\nka -> か\n")
    write_file("mine.rules", "! -> ！\nmode kanna\nka -> カ\n")
    expect run_command("compile kana.rules mine.rules") == CommandResult {
      exit_code: 1,
      stderr: "keytable: kana.rules:1: no rule switches to the mode kana, and no `start` names it"
        + " (check its spelling, or add `start kana`)\n"
        + "keytable: mine.rules:2: no rule switches to the mode kanna, and typing doesn't start"
        + " in it\n",
    }
  })
}

test "a misspelled heading is reported even if it's the first" with scenarios {
  with_tool(() => {
    write_file("kana.rules", ";k -> \"\" switch kana\nmode kanna\nka -> か\n")
    write_file("mine.rules", "mode kana\nka -> カ\n")
    expect run_command("compile kana.rules mine.rules") == CommandResult {
      exit_code: 1,
      stderr: "keytable: kana.rules:2: no rule switches to the mode kanna, and no `start` names it"
        + " (check its spelling, or add `start kanna`)\n",
    }
  })
}

test "a wrong erase line is reported, and so is a rule that has the erase key" with scenarios {
  (kana, mine, message) = each(
    (
      "ka -> か\n<< -> 《\n",
      "erase <\n",
      "kana.rules:2: < is the erase key (mine.rules:1), so no rule can match or keep it",
    ),
    (
      "",
      "erase -> x\nerase bs\n",
      "mine.rules:2: expected `erase KEY`, with exactly one key (for Backspace, write \"\\b\")",
    ),
    (
      "",
      "erase <\nka -> か\nerase <\n",
      "mine.rules:3: this file already has an `erase`, on line 1",
    ),
  )
  with_tool(() => {
    write_file("kana.rules", kana)
    write_file("mine.rules", mine)
    expect run_command("compile kana.rules mine.rules")
      == CommandResult { exit_code: 1, stderr: "keytable: {message}\n" }
  })
}

test "a second erase or start is reported after one with a bad escape or quote" with scenarios {
  (source, first, second) = each(
    (
      "erase \"\\x08\"\nerase <\n<< -> 《\n",
      "a quoted word has a bad escape or a raw control character",
      "this file already has an `erase`, on line 1",
    ),
    (
      "start \"kana\nstart kana\nmode kana\n",
      `a quote isn't closed (for the key " itself, write "\"")`,
      "this file already has a `start`, on line 1",
    ),
  )
  with_tool(() => {
    write_file("a.rules", source)
    expect run_command("compile a.rules") == CommandResult {
      exit_code: 1,
      stderr: "keytable: a.rules:1: {first}\nkeytable: a.rules:2: {second}\n",
    }
  })
}

test "a rule below a bad heading is still checked for the erase key" with scenarios {
  with_tool(() => {
    write_file("a.rules", "erase <\nmode \"kana\"\nka -> か\n<< -> 《\n")
    expect run_command("compile a.rules") == CommandResult {
      exit_code: 1,
      stderr: "keytable: a.rules:2: a mode's name can't be quoted, or be ->\n"
        + "keytable: a.rules:4: < is the erase key (a.rules:1), so no rule can match or keep it\n",
    }
  })
}

test "a loop through two layers is rejected, and the old table is left alone" with scenarios {
  with_tool(() => {
    write_file("mine", "t -> \"\" keep tt\n")
    write_file("table", "old")
    expect run_command("compile office mine -o table") == CommandResult {
      exit_code: 1,
      stderr: "keytable: typing t would feed keys back forever, through these rules:\n"
        + "keytable: mine:1: t -> \"\" keep tt\n"
        + "keytable: office:4: tt -> っ keep t\n",
    }

    expect read_file("table") == "old"
  })
}

test "a loop through two modes is rejected, with the mode to type its keys in" with scenarios {
  with_tool(() => {
    write_file(
      "loop.rules",
      "mode one\na -> x keep b switch two\nmode two\nb -> y keep a switch one\n",
    )
    expect run_command("compile loop.rules") == CommandResult {
      exit_code: 1,
      stderr: "keytable: typing a in mode one would feed keys back forever, through these rules:\n"
        + "keytable: loop.rules:2: a -> x keep b switch two\n"
        + "keytable: loop.rules:4: b -> y keep a switch one\n",
    }
  })
}

test "a rule that a loop uses in two modes is listed once" with scenarios {
  with_tool(() => {
    write_file("loop", "a -> x keep b\nmode one\nb -> y keep a switch two\n")
    write_file("more", "mode two\nb -> z keep a switch one\n")
    expect run_command("compile loop more").stderr.lines()[1..] == [
      "keytable: loop:1: a -> x keep b",
      "keytable: loop:3: b -> y keep a switch two",
      "keytable: more:2: b -> z keep a switch one",
    ]
  })
}

test "the rules in a loop are listed with quotes on keys that aren't composed" with scenarios {
  rule = "\"e\u{302}\" -> x keep \"e\u{302}\""
  with_tool(() => {
    write_file("a.rules", "{rule}\n")
    expect run_command("compile a.rules") == CommandResult {
      exit_code: 1,
      stderr: "keytable: typing e\u{302} would feed keys back forever, through these rules:\n"
        + "keytable: a.rules:1: {rule}\n",
    }
  })
}
