import system { FakeDisk }
import ./helpers/stores { parsed_snapshot, tamper }

with Fs, Disk, FileInfo, FileControl = FakeDisk.new()

fn originals() -> List<Snapshot> {
  [
    parsed_snapshot(4_294_967_295, "a 1;b 2"),
    parsed_snapshot(0, "a 1;b 3;c 4"),
    parsed_snapshot(7, "c 4"),
  ]
}

fn db() -> io.Folder { io.Folder.open_to_read("db") }

fn fill_store() {
  for original in originals() {
    var writer = Writer.open("db")
    _ = writer.append(original, original.id())
  }
}

test "every snapshot can be rebuilt" {
  fill_store()
  expect io.list_names("db") == ["base", "journal-000001", "journal-000002"]
  for number, original in originals() { expect rebuild(db(), number) == original }

  writer = Writer.open("db")
  expect writer.history == originals().map(original => original.id())
  expect writer.latest == originals()[2]
}

test "other files in the folder are ignored" {
  fill_store()
  for name in ["notes", "journal-9", "journal-000009.bak"] { io.save("db/{name}", "") }
  expect last_number(db()) == 2
}

test "a changed record is noticed, and earlier snapshots can still be rebuilt" {
  fill_store()
  tamper("journal-000001", "add c 4", "add c 5")
  expect rebuild(db(), 0) == originals()[0]
  expect rebuild(db(), 1) fails Damage { number: 1, flaw: :mismatched }
  expect Writer.open("db") fails Damage { number: 2, flaw: :mismatched }
}

test "each earlier snapshot that's in doubt is checked, and no other" {
  fill_store()
  damaged = each(0, 1)
  tamper(file_name(damaged), "sha256 ", "sha256 0")
  writer = Writer.open("db")
  writer.check_history(Set.of([originals()[1 - damaged].serial]))
  expect writer.check_history(Set.of(originals().map(original => original.serial))) fails Damage {
    number,
    flaw: :mismatched,
  } and number == damaged
}

test "a file that can't be read isn't called missing" {
  fill_store()
  Fs.denied = ["db/journal-000001"]
  expect rebuild(db(), 2) fails io.Error { reason: :denied, .. }
}

test "a missing file is noticed" {
  fill_store()
  lost = each(0, 1)
  io.remove("db/{file_name(lost)}")
  expect Writer.open("db") fails Damage { number, flaw: :missing } and number == lost
}

test "a journal from another history is noticed" {
  fill_store()
  tamper("journal-000002", "journal 0 to", "journal 1 to")
  expect rebuild(db(), 2) fails Damage { number: 2, flaw: :misplaced }
}

test "damage anywhere fails a rebuild or leaves it right" (file: u8, position: u8, new_byte: u8?) {
  fill_store()
  path: Path = "db/{file_name(file % 3)}"
  var content = io.read(path)
  index = Int(position) % content.size
  if new_byte is some(byte) { content[index] = byte } else { content.truncate(index) }
  io.save(path, content)

  for number, original in originals() {
    rebuilt = rebuild(db(), number) catch Damage(_) { continue }
    expect rebuilt == original
  }
}

test "a stored file may be a link to one below the folder, but can't lead out of it" {
  fill_store()
  io.make_folders("db/archive")
  io.rename("db/base", "db/archive/base")
  file_details.make_symlink("archive/base", "db/base")
  expect Writer.open("db").latest == originals()[2]

  io.rename("db/archive/base", "outside")
  io.remove("db/base")
  file_details.make_symlink("../outside", "db/base")
  expect rebuild(db(), 0) fails io.Error { .. }
}
