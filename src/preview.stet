// The `preview` command, which shows what accepting a held snapshot would store.
import io
import ./arrivals { SecondReading, survey_mailbox }
import ./earlier_runs { NotHeld, Past }
import ./mailboxes { Mailbox, MailboxChanged }
import ./serials { Serial }
import ./store
import ./store_files

pub data NotNewer { serial: Serial, latest: Serial }

pub NotNewer is Shown {
  fn text(self) -> LogLine {
    "serial {@serial} isn't newer than {@latest}, which is already applied"
  }
}

pub fn run(folder: Path, mailbox_path: Path, digest: Str) {
  claim never uses files except [
    files.read,
    io.make_folders,
    io.Folder.open_to_edit,
    io.Folder.lock,
    io.Folder.sync,
  ]

  // The store is unlocked before this is printed, so that a pager can't hold up `ingest`.
  text = body_to_store(folder, mailbox_path, digest)
  io.with_stdout(add => add(text))
}

fn body_to_store(folder: Path, mailbox_path: Path, digest: Str) -> Text {
  mailbox = Mailbox.open(mailbox_path)
  if not store.exists(folder) { fail NotHeld {} }

  // This adds nothing, but has to see the journals and the holds as one run left them.
  writer = store.Writer.open(folder)
  past = Past.load(writer.folder, writer.history)
  arrivals = survey_mailbox(mailbox).arrivals
  arrival = arrivals[past.find_held(arrivals, digest)]

  // If a stored digest is damaged, an accepted snapshot looks as if it's still held.
  writer.check_history(Set.of([arrival.id.serial]))

  var second_reading = SecondReading.new([arrival])
  snapshot = second_reading.read(mailbox, arrival) else fail MailboxChanged {}
  if writer.latest is some(latest)
      and serials.compare(snapshot.serial, latest.serial) is not :newer {
    fail NotNewer { serial: snapshot.serial, latest: latest.serial }
  }

  store_files.body_text(writer.latest, snapshot)
}
