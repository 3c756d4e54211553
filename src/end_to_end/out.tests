// Which files `--out` replaces, and which it leaves alone.
import file_details
import server/scenarios { CommandResult, check_all_or_nothing, read_file, run_command, write_file }
import ../main { office_rules, with_tool }

fn refusal(name: Str) -> CommandResult {
  CommandResult {
    exit_code: 2,
    stderr: "keytable: {name} isn't a table; remove it if it should be replaced\n",
  }
}

test "forgetting the table's name doesn't destroy the first rule file" with scenarios {
  with_tool(() => {
    write_file("european.rules", "'e -> é\n")
    write_file("kana.rules", "ka -> か\n")
    result = run_command("compile -o european.rules kana.rules")
    expect read_file("european.rules") == "'e -> é\n"
    expect result == refusal("european.rules")
    expect run_command("compile european.rules").stdout
      == `{"states":[{"pending":"","fallback":"","moves":{"'":{"text":"","next":1}}},`
        + `{"pending":"'","fallback":"'","moves":{"e":{"text":"é","next":0}}}]}`
        + "\n"
  })
}

const edited_table =
  `{ "states": [{"pending":"","fallback":"","moves":{"x":{"text":"y","next":0}}}] }`

// What's already in the file that --out names.
type Contents =
  | empty
  | any_bytes(List<u8>)
  | table_between(before: Text, after: Text)
  | table_cut(at: u8)
  | table_with_byte(at: u8, byte: u8)
  | table_with_next(next: u8)

fn Contents.bytes(self) -> List<u8> {
  whole = edited_table.bytes
  match self {
    :empty => []
    :any_bytes(bytes) => bytes
    :table_between(before, after) => concat([before, whole, after])
    :table_cut(at) => copy whole.first_items(at)
    :table_with_byte(at, byte) => {
      var changed: List<u8> = copy whole
      changed[at % whole.size] = byte
      changed
    }
    :table_with_next(next) => copy edited_table.replace("0", "{next}").bytes
  }
}

fn all_files() -> Map<Text, List<u8>> { scenarios.main_host().edit_disk(disk => disk.files) }

test "--out replaces a file if it's empty or `show` accepts it, and else nothing changes" (
  contents: Contents,
  out_is_link: Bool,
) with scenarios {
  out = if out_is_link { "link" } else { "old" }
  with_tool(() => {
    write_file("old", contents.bytes())
    file_details.make_symlink("old", "link")
    var expected = all_files()
    if contents.bytes().is_empty() or run_command("show old").exit_code == 0 {
      expected["old"] = copy run_command("compile office").stdout.bytes
      expect run_command("compile office -o {out}") == CommandResult {}
    } else {
      expect run_command("compile office -o {out}") == refusal(out)
    }

    expect all_files() == expected
  })
}

test "a table is replaced, even if it was written by hand" with scenarios {
  with_tool(() => {
    write_file("kana.rules", "ka -> か\n")
    write_file("t.json", edited_table)
    expect run_command("compile kana.rules -o t.json") == CommandResult {}
    expect run_command("replay t.json --final kax") == CommandResult { stdout: "かx\n" }
  })
}

test "a link that leads nowhere yet gets a new file" with scenarios {
  with_tool(() => {
    file_details.make_symlink("new", "link")
    expect run_command("compile office -o link") == CommandResult {}
    expect read_file("new") == run_command("compile office").stdout
  })
}

test "a file that can be written but not read is left alone" with scenarios {
  contents = each("", edited_table, office_rules)
  with_tool(() => {
    write_file("old", contents)
    file_details.chmod("old", 0o200)
    expect run_command("compile office -o old")
      == CommandResult { exit_code: 3, stderr: "keytable: \"old\": access is denied\n" }
    expect read_file("old") == contents
  })
}

test "a mistake in the rules is reported before a file that isn't a table" with scenarios {
  with_tool(() => {
    write_file("bad", "b 2\n")
    expect run_command("compile bad -o mine") == CommandResult {
      exit_code: 1,
      stderr: "keytable: bad:1: expected `KEYS -> TEXT`, or `KEYS -> TEXT keep KEYS`\n",
    }

    expect read_file("mine") == "na -> ナ\n"
  })
}

test "--out can't name even an empty rule file, and that's reported before a loop" with scenarios {
  with_tool(() => {
    write_file("loop.rules", "a -> x keep a\n")
    write_file("empty.rules", "")
    expect run_command("compile loop.rules empty.rules -o empty.rules") == CommandResult {
      exit_code: 2,
      stderr: "keytable: --out would overwrite the rules in empty.rules\n",
    }

    expect read_file("empty.rules") == ""
  })
}

test "two compiles at once don't refuse each other's table" with scenarios {
  with_tool(() => {
    if each(false, true) { write_file("table", edited_table) }
    scenarios.check_concurrent("compile office -o table", "compile office mine -o table")
  })
}

test "whatever fails, the saved table is the old one or the new one" with scenarios {
  with_tool(() => {
    expect run_command("compile office -o table") == CommandResult {}
    check_all_or_nothing("compile office mine -o table")
  })
}
