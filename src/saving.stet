// Saves a table, and guards the file that --out names.
import cli
import io
import ./failure { Failure }
import ./states { Table }
import ./table_file

// A rule file may be empty, so `may_overwrite` alone wouldn't protect it.
pub fn refuse_if_rule_file(out: Path, rule_files: [cli.File]) {
  for file in rule_files {
    is_out = io.is_same_file(file.path(), out) catch error { fail Failure.write_failed("{error}") }
    if is_out {
      fail Failure.bad_input("--out would overwrite the rules in {file.text()}")
    }
  }
}

// Prints the table if there's no `out`.
pub fn save_table(take state_table: Table, out: Path?) {
  // No file is saved over unless it has just been read, and found to be empty or a table.
  claim before io.save_or_print(target, _) {
    if target is some(path) {
      is_standard_stream(path) or is_no_file(path) or holds_at_most_a_table(path)
    }
  }

  claim never uses files except [files.read, io.save_or_print]

  encoded = table_file.encode(state_table)
  drop(state_table)  // This makes room to load the old one.
  if out is some(path) {
    is_allowed = may_overwrite(path) catch error { fail Failure.write_failed("{error}") }
    if not is_allowed {
      fail Failure.bad_input("{path} isn't a table; remove it if it should be replaced")
    }
  }

  io.save_or_print(out, add => add(encoded)) catch error { fail Failure.write_failed("{error}") }
}

// Devices and pipes hold nothing that could be lost, and reading one might never end.
fn may_overwrite(path: Path) -> Bool {
  if is_standard_stream(path) or io.stat(path)?.kind is not some(:file | :unknown) { return true }
  held = io.read(path)
  held.is_empty() or is_table(held)
}

// These are only ever added to, even if the shell has sent them to a file.
fn is_standard_stream(path: Path) -> Bool {
  path.display() is "/dev/stdout" | "/dev/stderr" | "/dev/fd/1" | "/dev/fd/2"
}

fn is_table(source: [u8]) -> Bool {
  _ = table_file.decode(source) catch _ { return false }
  true
}

spec fn is_no_file(path: Path) -> Bool {
  last io.stat(path) returned found and found?.kind is not some(:file | :unknown)
}

spec fn holds_at_most_a_table(path: Path) -> Bool {
  last io.read(path) returned held and (held.is_empty() or last table_file.decode(held) returned _)
}
