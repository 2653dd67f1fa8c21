// Reads and alters the store that the tests keep in the folder db.
import io
import server/scenarios { read_file, run_command }
import ../snapshots { Snapshot }
import ../store
import ./sample_mail { snapshot }

pub fn parsed_snapshot(serial: Int, records: Str) -> Snapshot {
  snapshots.parse(snapshot(serial, records))
}

// Replaces some text in one of the store's files, and fails the test if it isn't there.
pub fn tamper(name: Str, from: Str, to: Str) {
  text = io.read_text("db/{name}")
  expect text.contains(from)
  io.save("db/{name}", text.replace(from, to))
}

pub fn stored_files() -> List<Text?> {
  List.filled_by(9, number => read_file("db/{store.file_name(number)}"))
}

pub fn all_files() -> List<Text?> {
  stored_files() + [read_file("db/refused"), read_file("db/held")]
}

// Prints each stored snapshot, oldest first.
pub fn stored_snapshots() -> List<Text> {
  var found = List<Text>()
  loop {
    result = run_command("rebuild db --journal {found.size}")
    if result.exit_code != 0 {
      expect result.exit_code == 2
      return found
    }

    found.push(result.stdout)
  }
}
