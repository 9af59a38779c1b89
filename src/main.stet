// keeper FOLDER COMMAND
//
// Reads the command line, and reports each command's failure.
import cli
import error
import io
import json
import system
import ./config { Config }
import ./report

// Sends a correspondent's work over patchy and costly links, within a budget.
data Options {
  folder: cli.File,  // the folder that has keeper.json
  command: Command,
}

type Command =
  | links  // list the links and their prices

Options is cli.Cli { folder as "FOLDER", command as "COMMAND" }

fn load_config(folder: Path) -> Config {
  config.parse(io.read("{folder}/keeper.json")) catch json.Error(e) {
    fail error.other("keeper.json: {e}")
  }
}

fn run(folder: Path, command: Command) {
  match command {
    :links => io.write_stdout(report.links(load_config(folder).links))
  }
}

fn main() -> u8 {
  options = cli.read<Options>("keeper") catch e { return cli.report(e) }
  run(options.folder.path(), options.command) catch e { return io.report(1, "keeper: {e}") }
  0
}
