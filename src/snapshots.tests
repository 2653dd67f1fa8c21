const sample = "serial 7\nb.example\tns2  ns3 \n\nendpoint\na.example ns1\nend of snapshot\n"

test "each record is kept exactly, and they're written in order of key" {
  expect parse(sample).render()
    == "serial 7\na.example ns1\nb.example\tns2  ns3 \nendpoint\nend of snapshot\n"
}

test "a registry may be empty" {
  expect parse("serial 0\nend of snapshot") == Snapshot { serial: 0, records: Map() }
}

test "order, line endings and a byte order mark don't make a snapshot different" {
  id = parse("serial 7\na 1\nb 2\nend of snapshot\n").id()
  expect parse("\u{feff}serial 007\r\nb 2\r\na 1\r\nend of snapshot\r\n\r\n").id() == id
  expect parse("serial 7\na 1\nb 3\nend of snapshot\n").id() != id
  expect parse("serial 8\na 1\nb 2\nend of snapshot\n").id() != id
}

test "there may be blanks around the serial" {
  expect parse("serial  7\t\nend of snapshot\n").serial == 7
}

test "a malformed snapshot is refused" {
  expect parse(concat(["serial 1\na ", [u8(0xff)], "\nend of snapshot\n"])) fails :not_utf8
  expect parse(each("", "a 1\n", "serial \n", "serial 4294967296\n")) fails :bad_serial
  expect parse("serial 1\n a 1\nend of snapshot\n") fails :bad_record(2)
  expect parse("serial 1\na 1\r\r\nend of snapshot\n") fails :bad_record(2)
  expect parse("serial 1\na 1\na 1\nend of snapshot\n") fails :repeated_key(3)
  expect parse("serial 1\nend of snapshot\nserial 2\n") fails :text_after_end(3)
}

test "a snapshot that's cut short anywhere is refused" {
  expect parse(sample[..each(0..sample.size - 1)]) fails _
}

// Lines that resemble a snapshot's first or last one, and whether the mail may have them as
// records.
table Lookalike | line: Str                  | is_allowed: Bool {
  first         | "serial 3"                 | false
  padded        | "serial  0004294967295\t"  | false
  marked        | "\u{feff}serial 0"         | false
  marked_twice  | "\u{feff}\u{feff}serial 0" | true
  tabbed        | "serial\t3"                | true
  too_large     | "serial 4294967296"        | true
  word          | "serial none"              | true
  two_words     | "serial 12 x"              | true
  longer_last   | "end of snapshots"         | false
  spaced_last   | "end of snapshot "         | false
  shorter_last  | "end of snapsho"           | true
  inner_last    | "a end of snapshot"        | true
}

test "only a record that could pass for a first or last line is refused" {
  record = each(Lookalike.all)
  text = "serial 1\nz 1\n\n{record.line}\nend of snapshot\n"
  if record.is_allowed {
    expect parse(text).records.size == 2
  } else {
    expect (parse(text).render() catch e { "{e}" })
      == "line 4 looks like the start or the end of a snapshot"
  }
}

data Export { has_mark: Bool, serial: Serial, records: FewRecords, has_cr: Bool }
type FewRecords = List<Lookalike> where it.size <= 3

fn Export.text(self) -> Text {
  lines = ["serial {@serial}"] + @records.map(record => "{record.line}") + ["end of snapshot\n"]
  text = if @has_mark { "\u{feff}{lines.join("\n")}" } else { lines.join("\n") }
  if @has_cr { text.replace("\n", "\r\n") } else { text }
}

test "no cut is accepted, nor one after a line with a snapshot appended" (
  cut: Export,
  next: Export,
) {
  text = cut.text()
  _ = parse(text) catch _ { return }
  for size in 0..text.trim_end().size {
    kept = text.bytes[..size]
    expect parse(kept) fails _
    if kept.ends_with("\n") { expect parse(concat([kept, next.text()])) fails _ }
  }
}

test "whatever is accepted reads back the same" (serial: Serial, lines: List<Text>) {
  source = each(Source.all)
  text = "serial {serial}\n{lines.join("\n")}\nend of snapshot\n"
  snapshot = parse(text, source) catch _ { return }
  expect parse(snapshot.render(), source) == snapshot
}
