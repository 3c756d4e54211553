// Which file's rule wins.
import server/scenarios { CommandResult, run_command, write_file }
import ../main { with_tool }

test "the last file's rule wins" with scenarios {
  with_tool(() => {
    office_table = run_command("compile office").stdout
    expect run_command("compile office mine").stdout == office_table.replace("な", "ナ")
    expect run_command("compile mine office").stdout == office_table
  })
}

test "among three files in any order, each rule comes from the last that has one" with scenarios {
  (order, expected) = each(
    ("one two three", "3 2 3 3 1 2 3"),
    ("one three two", "2 2 3 2 1 2 3"),
    ("two one three", "3 1 3 3 1 2 3"),
    ("two three one", "1 1 1 3 1 2 3"),
    ("three one two", "2 2 1 2 1 2 3"),
    ("three two one", "1 1 1 2 1 2 3"),
    ("one two three one", "1 1 1 3 1 2 3"),
  )
  with_tool(() => {
    write_file("one", "a -> 1\nb -> 1\nc -> 1\ne -> 1\n")
    write_file("two", "a -> 2\nb -> 2\nd -> 2\nf -> 2\n")
    write_file("three", "a -> 3\nc -> 3\nd -> 3\ng -> 3\n")
    expect run_command("compile {order} -o table") == CommandResult {}
    expect run_command("replay table --final", input: "a b c d e f g").stdout == "{expected}\n"
  })
}

test "a personal file whose lines end in CR still replaces the shared rules" with scenarios {
  with_tool(() => {
    write_file("mine", "# My rules.\rna -> ナ\rta -> タ\r")
    expect run_command("compile office mine -o table") == CommandResult {}
    expect run_command("replay table --final nata").stdout == "ナタ\n"
  })
}

test "joined files that each have a byte order mark keep all their rules" with scenarios {
  with_tool(() => {
    write_file("mine", "\u{feff}na -> ナ\r\n" + "\u{feff}ta -> タ\r\n")
    expect run_command("compile office mine -o table") == CommandResult {}
    expect run_command("replay table --final nata").stdout == "ナタ\n"
  })
}
