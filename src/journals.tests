fn snapshot(serial: Serial, lines: Str) -> Snapshot {
  snapshots.parse("serial {serial}\n{lines}\nend of snapshot\n")
}

fn sample() -> Journal {
  before = snapshot(4_294_967_295, "kept 1\ngone 2\nchanged 3")
  between(before, snapshot(3, "new 4\nchanged\t5\nkept 1")) else panic("3 is newer")
}

test "a journal holds only what was added, changed or deleted" {
  expect sample().edits == Map<Text, Edit>.of_pairs([
    ("new", :add(" 4")),
    ("changed", :change("\t5")),
    ("gone", :delete),
  ])
}

test "there's no journal to a serial that isn't newer" {
  expect between(snapshot(10, "a 1"), snapshot(each(9, 10, 2_147_483_658), "a 2")) is none
}
