import ./helpers/stores { parsed_snapshot }

// The claims on what's saved are only as good as `stores`.
test "a file with anything wrong doesn't count as storing a snapshot" {
  latest: Snapshot? = each(none, some(parsed_snapshot(1, "x 1")))
  next = parsed_snapshot(2, "x 2")
  text = file_text(latest, next, next.id())
  expect stores(text, latest, next)

  for (from, to) in [("original 2", "original 3"), ("sha256 ", "sha256 0"), ("x 2", "x 3")] {
    expect not stores(text.replace(from, to), latest, next)
  }

  expect not stores(text, parsed_snapshot(0, "x 1"), next)
  expect not stores(text, parsed_snapshot(1, ""), next)
}
