// Reads the samples for `replay`, and guards against reading its own results.
import io
import system
import ./failure { Failure }

// The samples are the arguments or, if there are none, the lines of standard input.
pub fn each_sample(arguments: [Text], visit: fn([u8]) fails Failure) {
  if arguments.is_empty() {
    each_input_sample(visit) catch io.Error(error) { fail Failure.bad_input("{error}") }
  } else {
    for argument in arguments { visit(system.raw_name_bytes(argument)) }
  }
}

fn each_input_sample(visit: fn([u8]) fails Failure) {
  // Samples are never read from the file that the results go to.
  claim before io.each_stdin_line(_, _) {
    any io.stat(from) returned input {
      any io.stat(to) returned output {
        from == stdin_path() and to == stdout_path() and not are_one_file(input, output)
      }
    }
  }

  if is_input_the_output() {
    fail Failure.bad_input(
      "standard input and output are the same file, so replay would read its own results"
    )
  }

  io.each_stdin_line(line => visit(without_leading_marks(line)))
}

// A terminal is often both, but doesn't give back what's written to it.
fn is_input_the_output() -> Bool {
  match (io.stat(stdin_path()), io.stat(stdout_path())) {
    (some(input), some(output)) => input.kind is :file and input.is_same_file(output)
    else => false
  }
}

fn stdin_path() -> Path { "/dev/stdin" }
fn stdout_path() -> Path { "/dev/stdout" }

spec fn are_one_file(first: io.Stat?, second: io.Stat?) -> Bool {
  first?.kind is some(:file) and first?.device == second?.device and first?.inode == second?.inode
}

// Joining files can leave byte order marks at the start of any line.
fn without_leading_marks(line: [u8]) -> [u8] {
  var rest = line
  while rest.strip_prefix("\u{feff}") is some(after_mark) { rest = after_mark }
  rest
}
