// The command line, and the exit codes.
import cli
import io
import ./ingest
import ./inspect
import ./preview
import ./serials { Serial }
import ./store

// A base copy or a journal is only ever created. Nothing can replace, rename or remove one.
claim never uses files except [
  files.read,
  io.make_folders,
  io.Folder.open_to_edit,
  io.Folder.lock,
  io.Folder.sync,
  io.Folder.save_new,
  io.Folder.save,
]

// Only the lists of refused mail, held mail and known trouble are ever replaced, and they have no
// snapshot's name.
claim before io.Folder.save(_, name, _, _, _) {
  (name == "refused" or name == "held" or name == "known")
    and every number: Int { name != store.file_name(number) }
}

claim never uses io.Folder.save_new except [store.Writer.append]

// Turns registry snapshots that came by email into a base copy and journals.
type Command =
  | ingest(store: cli.File, mailbox: cli.File, Options)  // store the new snapshots in an mbox file
  | preview(store: cli.File, mailbox: cli.File, hex: Text)  // print a held snapshot's journal
  | rebuild(store: cli.File, Choice)  // print a stored snapshot, by default the latest
  | verify(store: cli.File)  // check that every snapshot rebuilds to match its original

data Options {
  accept: Text?,      // waive the policy for the held snapshot that has this SHA-256
  is_new_only: Bool,  // leave out the refusals and holds that an earlier --new-only run reported
}

data Choice {
  serial: Serial?,  // the most recent snapshot that has this serial
  journal: u32?,    // the snapshot that this journal leads to, or 0 for the base copy
} where serial is none or journal is none, "--serial and --journal can't be used together"

Command is cli.Cli
Options is cli.Cli { accept as "--accept HEX", is_new_only as "--new-only" }
Choice is cli.Cli { serial as "--serial N", journal as "--journal N" }

const exit_refused: u8 = 1
const exit_failed: u8 = 2
const exit_damaged: u8 = 3
const exit_held: u8 = 4

fn Choice.target(self) -> inspect.Target {
  if @serial is some(serial) { return :serial(serial) }
  if @journal is some(number) { :journal(number) } else { :latest }
}

fn run(command: Command) -> u8 {
  claim if succeeds and result == 0 {
    every ingest.run(_, _, _, _) returned totals { totals.refused <= 0 and totals.held <= 0 }
  }

  match command {
    :ingest(folder, mailbox, options) => {
      totals = ingest.run(folder.path(), mailbox.path(), options.accept, options.is_new_only)
      if totals.held > 0 { exit_held } else if totals.refused > 0 { exit_refused } else { 0 }
    }
    :preview(folder, mailbox, digest) => {
      preview.run(folder.path(), mailbox.path(), digest)
      0
    }
    :rebuild(folder, choice) => {
      inspect.rebuild(io.Folder.open_to_read(folder.path()), choice.target())
      0
    }
    :verify(folder) => {
      inspect.verify(io.Folder.open_to_read(folder.path()))
      0
    }
  }
}

fn main() -> u8 {
  command = cli.read<Command>("journaler") catch e { return cli.report(e) }
  run(command) catch e {
    io.report(if e is store.Damage(_) { exit_damaged } else { exit_failed }, "journaler: {e}")
  }
}
