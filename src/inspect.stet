// The `rebuild` and `verify` commands, which only read the store. They need no lock, since a file
// never changes once it's there.
import io
import ./serials { Serial }
import ./snapshots { Snapshot }
import ./store
import ./text_lines { joined }

pub type Target = latest | serial(Serial) | journal(u32)

pub type NotFound = any_snapshot | serial(Serial) | journal(u32)

pub NotFound is Shown {
  fn text(self) -> LogLine {
    match self {
      :any_snapshot => "the store has no snapshots"
      :serial(serial) => "the store has no snapshot with serial {serial}"
      :journal(number) => "the store has no journal {number}"
    }
  }
}

fn find(folder: io.Folder, target: Target) -> Int {
  last = store.last_number(folder) else fail NotFound.any_snapshot
  match target {
    :latest => last
    :journal(number) => if number <= last { Int(number) } else { fail NotFound.journal(number) }
    :serial(serial) => {
      for number in reverse 0..last + 1 {
        if store.original_id(folder, number).serial == serial { return number }
      }

      // It may only be missing because of damage, which this would report.
      _ = store.rebuild(folder, last)
      fail NotFound.serial(serial)
    }
  }
}

pub fn rebuild(folder: io.Folder, target: Target) {
  // It prints nothing but the snapshot that was found, and only once that has matched its original.
  claim before io.with_stdout(_) { store.rebuild returned _ }
  claim if succeeds {
    any find(_, _) returned number {
      any store.rebuild(_, _, _) returned snapshot {
        store.matches_original(folder, number, snapshot)
          and io.printed() == joined(snapshot.lines())
      }
    }
  }

  text = store.rebuild(folder, find(folder, target)).render()
  io.with_stdout(add => add(text))
}

pub fn verify(folder: io.Folder) {
  claim before report_match(number, snapshot) { store.matches_original(folder, number, snapshot) }

  store.verify(folder, find(folder, :latest), (number, snapshot) => report_match(number, snapshot))
}

fn report_match(number: Int, snapshot: Snapshot) {
  name = store.file_name(number)
  records = snapshot.records.size.with_noun("record", "records")
  Console.print("{name}: serial {snapshot.serial}, {records}, matches the original")
}
