// keeper FOLDER COMMAND
//
// Reads the command line, and reports each command's failure.
import cli
import io
import ./commands
import ./desk
import ./keeper

// Sends a correspondent's work over patchy and costly links, within a budget.
data Options {
  folder: cli.File,  // the folder that has keeper.json, or where the desk saves items
  command: Command,
}

type Command =
  | run(Run)                       // watch the outbox and the links, until Ctrl-C
  | draft(files: Files, Due)       // queue drafts
  | photo(files: Files, Due)       // queue photographs
  | check_in(message: Text, Due)   // queue a check-in
  | cancel(name: Text)             // take an item out of the outbox
  | outbox                         // list what's waiting
  | inbox                          // list the replies that the keeper has heard of
  | links                          // list the links and their prices
  | ledger                         // list the costs and the confirmed deliveries
  | desk                           // at the newsroom, answer one call on standard input
  | reply(files: Files, Priority)  // at the newsroom, queue replies
  | replies                        // at the newsroom, list the replies

data Run {
  dialer: cli.Setting,  // the program that probes and dials a link
}

data Priority {
  urgent: Bool,  // they're worth an expensive call
}

type Files = List<cli.File> where it.size > 0
type Wait = Duration where 0s <= it <= 24h * 3650, "has to be from 0s to ten years"

data Due {
  within: Wait?,  // it's due this long from now, as in 45m
  by: Moment?,    // it's due at this time, as in 2027-06-04T18:00:00+02:00
} where within is none or by is none, "give only one of --within and --by"

Options is cli.Cli { folder as "FOLDER", command as "COMMAND" }
Run is cli.Cli { dialer as "--dialer PROGRAM" }
Due is cli.Cli { within as "--within DURATION", by as "--by TIME" }

fn Due.deadline(self) -> Moment? { @within.map(wait => Clock.now() + wait) else @by }

fn run(folder: Path, command: Command) {
  match command {
    :run(options) => keeper.run(folder, commands.load_config(folder), options.dialer)
    :draft(files, due) => commands.queue_files(folder, files, :draft, due.deadline())
    :photo(files, due) => commands.queue_files(folder, files, :photo, due.deadline())
    :check_in(message, due) => commands.queue_check_in(folder, message, due.deadline())
    :cancel(name) => commands.cancel(folder, name)
    :outbox => commands.show_outbox(folder)
    :inbox => commands.show_inbox(folder)
    :links => commands.show_links(folder)
    :ledger => commands.show_ledger(folder)
    :desk => desk.serve(folder)
    :reply(files, priority) => commands.queue_replies(folder, files, priority.urgent)
    :replies => commands.show_replies(folder)
  }
}

fn main() -> u8 {
  options = cli.read<Options>("keeper") catch e { return cli.report(e) }
  run(options.folder.path(), options.command) catch e { return io.report(1, "keeper: {e}") }
  0
}
