const sample = "serial 7\nb.example\tns2  ns3 \n\nendpoint\na.example ns1\nend of snapshot\n"

test "each record is kept exactly, and they're written in order of key" {
  expect parse(sample).render()
    == "serial 7\na.example ns1\nb.example\tns2  ns3 \nendpoint\nend of snapshot\n"
}

test "a registry may be empty" {
  expect parse("serial 0\nend of snapshot") == Snapshot { serial: 0, records: Map() }
}

test "order, line endings and a byte order mark don't make a snapshot different" {
  id = parse("serial 7\na 1\nb 2\nend of snapshot\n").id()
  expect parse("\u{feff}serial 007\r\nb 2\r\na 1\r\nend of snapshot\r\n\r\n").id() == id
  expect parse("serial 7\na 1\nb 3\nend of snapshot\n").id() != id
  expect parse("serial 8\na 1\nb 2\nend of snapshot\n").id() != id
}

test "there may be blanks around the serial" {
  expect parse("serial  7\t\nend of snapshot\n").serial == 7
}

test "a malformed snapshot is refused" {
  expect parse(concat(["serial 1\na ", [u8(0xff)], "\nend of snapshot\n"])) fails :not_utf8
  expect parse(each("", "a 1\n", "serial \n", "serial 4294967296\n")) fails :bad_serial
  expect parse("serial 1\n a 1\nend of snapshot\n") fails :bad_record(2)
  expect parse("serial 1\na 1\r\r\nend of snapshot\n") fails :bad_record(2)
  expect parse("serial 1\na 1\na 1\nend of snapshot\n") fails :repeated_key(3)
  expect parse("serial 1\nend of snapshot\nserial 2\n") fails :text_after_end(3)
}

test "a snapshot that's cut short anywhere is refused" {
  expect parse(sample[..each(0..sample.size - 1)]) fails _
}

test "whatever is accepted reads back the same" (serial: Serial, lines: List<Text>) {
  snapshot = parse("serial {serial}\n{lines.join("\n")}\nend of snapshot\n") catch _ { return }
  expect parse(snapshot.render()) == snapshot
}
