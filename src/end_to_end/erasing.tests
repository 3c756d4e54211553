// Typing with an erase key.
import server/scenarios { CommandResult, run_command, write_file }
import ../main { languages, with_languages, with_tool }

test "Backspace erases a mistyped key, or is left to my editor" with scenarios {
  bs = "\u{8}"
  samples = "ky{bs}a\nky{bs}{bs}a\nny{bs}\nka{bs}\nk{bs}{bs}a\n;{bs}ka\n;vVee{bs}j\nky<a\n"
  with_languages(() => {
    expect run_command("compile backspace.rules {languages} -o t.json") == CommandResult {}
    expect run_command("replay t.json --final", input: samples)
      == CommandResult { stdout: "か\nあ\nん\nか{bs}\n{bs}あ\nか\nVj\nky<あ\n" }
  })
}

test "my erase key replaces the shared one in every mode, and gets a row" with scenarios {
  expected = """
    key    mode  committed  pending  pending keys
    k      kana             k        k
    y      kana             ky       ky
    <      kana             k        k
    a      kana  か
    <      kana  か<
    (end)  kana  か<

    """
  with_languages(() => {
    write_file("mine.rules", "mode vi\nerase <\n[ -> <\n")
    expect run_command("compile backspace.rules {languages} mine.rules -o t.json")
      == CommandResult {}
    expect run_command("replay t.json --final", input: "ky<a\nky\u{8}a\n;v;<e[;kny<a\nttan\n")
      == CommandResult { stdout: "か\nky\u{8}あ\ne<な\nったん\n" }
    expect run_command("replay t.json 'ky<a<'") == CommandResult { stdout: expected }
  })
}

test "the erase key is saved as an ordinary move, so other programs need no change" with scenarios {
  with_tool(() => {
    write_file("mine", "n -> ん\nna -> な\nerase \"\\b\"\n")
    expect run_command("compile mine").stdout
      == `{"states":[{"pending":"","fallback":"","moves":{"n":{"text":"","next":1}}},`
        + `{"pending":"n","fallback":"ん","moves":{"a":{"text":"な","next":0},`
        + `"\b":{"text":"","next":0}}}]}`
        + "\n"
  })
}
