// These tests run the real main on a simulated machine. So do those in end_to_end/, which has a
// file for each subject, and shares the setups below.
import server/scenarios { CommandResult, read_file, run_command, write_file }

pub const office_rules = "n -> ん\nna -> な\nta -> た\ntt -> っ keep t\n"

pub fn with_tool(scene: fn()) {
  scenarios.run(
    main,
    autostart: false,
    files: [("office", office_rules), ("mine", "na -> ナ\n")],
    scene,
  )
}

pub fn with_table(scene: fn()) {
  with_tool(() => {
    expect run_command("compile office mine -o table") == CommandResult {}
    scene()
  })
}

pub const languages = "kana.rules vi.rules plain.rules"

// Adds the files in `languages`, their table t.json, and backspace.rules, which isn't in it.
pub fn with_languages(scene: fn()) {
  kana = """
    ;k -> "" switch kana
    mode kana
    a -> あ
    ka -> か
    kya -> きゃ
    ta -> た
    n -> ん
    na -> な
    nya -> にゃ
    tt -> っ keep t
    , -> 、
    E -> "" keep E switch plain

    """
  with_tool(() => {
    write_file("kana.rules", kana)
    write_file("vi.rules", ";v -> \"\" switch vi\nmode vi\nee -> \"\" keep ê\nêj -> ệ\n")
    write_file("plain.rules", "; -> \"\" switch plain\nmode plain\n")
    write_file("backspace.rules", "erase \"\\b\"\n")
    expect run_command("compile {languages} -o t.json") == CommandResult {}
    scene()
  })
}

test "compile prints the table, or saves it" with scenarios {
  with_tool(() => {
    printed = run_command("compile office")
    expect printed.exit_code == 0 and printed.stdout.contains(`"pending":"n","fallback":"ん"`)
    expect run_command("compile office -o table") == CommandResult {}
    expect read_file("table") == printed.stdout
  })
}

test "files that can't be used" with scenarios {
  with_tool(() => {
    expect run_command("compile").exit_code == 2
    expect run_command("compile office lost")
      == CommandResult { exit_code: 2, stderr: "keytable: \"lost\": no such file or folder\n" }
    expect run_command("compile office -o lost/table").exit_code == 3
    expect run_command("compile office mine -o ./mine") == CommandResult {
      exit_code: 2,
      stderr: "keytable: --out would overwrite the rules in mine\n",
    }

    expect read_file("mine") == "na -> ナ\n"
  })
}

test "a file that isn't a table is refused" with scenarios {
  command = each("replay office na", "show office")
  with_tool(() => {
    result = run_command(command)
    expect result.exit_code == 2 and result.stdout == ""
    expect result.stderr.starts_with("keytable: office isn't a compiled table: ")
  })
}

test "a table with a move that leads nowhere is refused" with scenarios {
  damaged = `{"states":[{"pending":"","fallback":"","moves":{"n":{"text":"","next":1}}}]}`
  with_tool(() => {
    write_file("t.json", damaged)
    expect run_command("replay t.json a") == CommandResult {
      exit_code: 2,
      stderr: "keytable: t.json isn't a compiled table:"
        + " it lacks an empty start state, or a state that a move leads to\n",
    }
  })
}
