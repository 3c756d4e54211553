// The command line: its options, its three commands and its exit codes.
import cli
import io
import system
import ./compiler
import ./failure { Failure }
import ./listing
import ./matcher
import ./mistakes
import ./modes { Modes }
import ./replay
import ./rules { Layer }
import ./samples
import ./saving { save_table }
import ./states { Table, unnamed }
import ./table_file
import ./words

// Compiles layered typing rules into a state table, and replays typing on it.
data Options { command: Command }

type Command =
  // build a table; a later file's rule replaces an earlier one for the same keys
  | compile(rules: RuleFiles, CompileOptions)
  // list a table's states, with their pending keys, moves and fallbacks
  | show(table: cli.File)
  // type each sample, or else each line of standard input, and show the text after every key
  | replay(table: cli.File, samples: List<Text>, ReplayOptions)

type RuleFiles = List<cli.File> where it.size > 0

data CompileOptions {
  out: cli.File?,  // save the table here, in place of printing it
}

data ReplayOptions {
  final: Bool,  // print only each sample's final text
}

Options is cli.Cli { command as "COMMAND" }
CompileOptions is cli.Cli { out as "-o --out TABLE" }

// Nothing gets around the guard in saving.stet.
claim never uses files except [files.read, save_table]

// Nor around the one in samples.stet.
claim never uses io.each_stdin_line except [samples.each_input_sample]
claim never uses Stdin except [io.each_stdin_line, read_bytes]

fn read_bytes(file: cli.File) -> List<u8> {
  io.reader(file.path()).read_all() catch error { fail Failure.bad_input("{error}") }
}

fn read_layer(file: cli.File) -> Layer { rules.parse(file.text(), read_bytes(file)) }

fn read_layers(files: [cli.File]) -> Modes {
  // Every file is read once, and they're layered in the order that they were named.
  claim before read_layer(file) { files.get(read_layer.calls.size) == file }
  claim before modes.combine(layers) {
    reads = read_layer.calls
    layers.size == files.size and every at, layer in layers { reads.get(at)?.result == layer }
  }

  // They're only layered if they have no mistakes.
  claim before modes.combine(layers) {
    last mistakes.find(checked) returned found and identical(checked, layers) and found.is_empty()
  }

  claim if succeeds { last modes.combine returned layered and result == layered }

  layers = files.map(file => read_layer(file))
  found = mistakes.find(layers)
  if not found.is_empty() {
    fail Failure.rejected(found.map(mistake => "{mistake.place}: {mistake.message}"))
  }

  modes.combine(layers)
}

fn describe_loop(endless: matcher.Endless, mode: Str) -> List<Text> {
  var typing = words.spell(endless.typed)
  if mode != unnamed { typing.add(" in mode {mode}") }
  heading = "typing {typing} would feed keys back forever, through these rules:"

  // A rule that's for every mode may be in the loop several times.
  lines = endless.cycle.map(((keys, rule)) => "{rule.place}: {rules.spell(keys, rule)}")
  [heading] + Set.of(lines).keys()
}

fn run_compile(files: [cli.File], out: Path?) {
  // The only table that's saved is the one that these files compiled to.
  claim before read_layers(named) { named == files }
  claim before compiler.compile(given) { last read_layers returned layered and given == layered }
  claim before save_table(saved, _) {
    last compiler.compile returned compiled and identical(saved, compiled)
  }

  layered = read_layers(files)
  if out is some(path) { saving.refuse_if_rule_file(path, files) }
  state_table = compiler.compile(layered) catch endless {
    fail Failure.rejected(describe_loop(endless, layered.names[endless.mode]))
  }

  save_table(state_table, out)
}

fn read_table(file: cli.File) -> Table {
  table_file.decode(read_bytes(file)) catch table_file.NotATable(error) {
    fail Failure.bad_input("{file.text()} isn't a compiled table: {error.reason}")
  }
}

fn run_replay(state_table: Table, arguments: [Text], options: ReplayOptions) {
  var number = 0
  samples.each_sample(arguments, sample => {
    number += 1
    text = sample.utf8() else fail Failure.bad_input("sample {number} isn't UTF-8")
    keys = text.char_list()
    if options.final {
      Console.print(Text.from_chars(state_table.final_text(keys)))
    } else {
      if number > 1 { Console.print("") }
      replay.write(state_table, keys, line => Console.print(line))
    }
  })
}

fn run(command: Command) {
  match command {
    :compile(files, options) => run_compile(files, options.out?.path())
    :show(file) => Console.print(listing.text(read_table(file)).trim_end())
    :replay(file, arguments, options) => run_replay(read_table(file), arguments, options)
  }
}

fn report(exit_code: u8, lines: [Text]) -> u8 {
  for line in lines { Log.line("keytable: {system.unquoted_line(line)}") }
  exit_code
}

fn main() -> u8 {
  options = cli.read<Options>("keytable") catch error { return cli.report(error) }
  run(options.command) catch error {
    return match error {
      :rejected(lines) => report(1, lines)
      :bad_input(message) => report(2, [message])
      :write_failed(message) => report(3, [message])
    }
  }

  0
}
