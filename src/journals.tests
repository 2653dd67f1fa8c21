import ./helpers/stores { parsed_snapshot }

fn sample() -> Journal {
  before = parsed_snapshot(4_294_967_295, "kept 1;gone 2;changed 3")
  between(before, parsed_snapshot(3, "new 4;changed\t5;kept 1")) else panic("3 is newer")
}

test "a journal holds only what was added, changed or deleted" {
  expect sample().edits == Map<Text, Edit>.of_pairs([
    ("new", :add(" 4")),
    ("changed", :change("\t5")),
    ("gone", :delete),
  ])
}

test "there's no journal to a serial that isn't newer" {
  expect between(parsed_snapshot(10, "a 1"), parsed_snapshot(each(9, 10, 2_147_483_658), "a 2"))
    is none
}

test "a journal has a line for each edit, in order of key" {
  expect sample().render()
    == "journal 4294967295 to 3\nchange changed\t5\ndelete gone\nadd new 4\nend of journal\n"
}

test "a journal that's cut short anywhere isn't read" {
  text = sample().render()
  expect parse(text[..each(0..text.size - 1)]) is none
}

test "a malformed journal isn't read" {
  expect parse("journal 1 to 2\nend of journal\n") is not none
  expect parse("journal {each("2 to 1", "1 to 1", "1 to", "1 to x")}\nend of journal\n") is none
  for edits in ["add", "move a 1", "delete a 1", "add a 1\ndelete a", "add end of snapshot"] {
    expect parse("journal 1 to 2\n{edits}\nend of journal\n") is none
  }
}

// Few keys, so that both snapshots often have the same one. Each resembles a line of the format.
type Key = end | add | delete | journal

// Unlike `parsed_snapshot`, this allows any record that a store may have, even with a semicolon.
fn generated(serial: Serial, records: [(Key, Text)]) -> Snapshot {
  lines = Map.of(records, ((key, rest)) => (key, "{key.name}{rest}"))
  snapshots.parse("serial {serial}\n{lines.values().join("\n")}\nend of snapshot\n", :store)
}

test "a journal's text reproduces the next snapshot" (
  old_records: List<(Key, Text)>,
  new_records: List<(Key, Text)>,
) {
  before = generated(1, old_records) catch snapshots.FormatError(_) { return }
  after = generated(2, new_records) catch snapshots.FormatError(_) { return }
  written = between(before, after) else panic("2 is newer")
  read_back = parse(written.render()) else panic("the journal can't be read")
  expect read_back.apply(before) == after
}

test "a record that looks like the journal's last line is still a record" {
  before = parsed_snapshot(1, "")
  after = parsed_snapshot(2, "end of journal")
  written = between(before, after) else panic("2 is newer")
  expect parse(written.render()) == written
}

test "a key that looks blank can be deleted, but can't be a whole record" {
  written = between(parsed_snapshot(1, "\u{a0} 1"), parsed_snapshot(2, "")) else panic("2 is newer")
  expect written.edits.size == 1 and parse(written.render()) == written
  expect parse("journal 1 to 2\n{each("add", "change")} \u{a0}\nend of journal\n") is none
}
