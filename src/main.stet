// The command line, and the exit codes.
import cli
import io
import ./ingest
import ./store

// Turns registry snapshots that came by email into a base copy and journals.
type Command =
  | ingest(store: cli.File, mailbox: cli.File)  // store the new snapshots in an mbox file

Command is cli.Cli

const exit_refused: u8 = 1
const exit_failed: u8 = 2
const exit_damaged: u8 = 3

fn run(command: Command) -> u8 {
  match command {
    :ingest(folder, mailbox) => {
      totals = ingest.run(folder.path(), mailbox.path())
      Console.line(
        "{totals.stored} stored, {totals.duplicates} duplicate, {totals.refused} refused"
      )
      if totals.refused > 0 { exit_refused } else { 0 }
    }
  }
}

fn main() -> u8 {
  command = cli.read<Command>("journaler") catch e { return cli.report(e) }
  run(command) catch e {
    io.report(if e is store.Damage(_) { exit_damaged } else { exit_failed }, "journaler: {e}")
  }
}
