// A snapshot of the registry, and the text that it's sent and stored as.
import codec
import sha256
import ./serials { Serial }

// Each record's key, with the rest of its line. The rest includes the space or tab after the key,
// so that the two together are the line exactly as it was sent.
pub type Records = Map<Text, Text>

pub type Snapshot { pub serial: Serial, pub readonly records: Records }
  claim every key, rest in @records { is_record(key, rest) }

pub spec fn is_key(key: [u8]) -> Bool {
  key.size > 0 and every c in key { c != ' ' and c != '\t' and c != '\r' and c != '\n' }
}

// Whether these can be written as one line, and told apart again.
pub spec fn is_record(key: [u8], rest: [u8]) -> Bool {
  is_key(key)
    and (rest.size == 0 or rest[0] == ' ' or rest[0] == '\t')
    and every c in rest { c != '\r' and c != '\n' }
}

pub fn Snapshot.put(edit self, key: Str, rest: Str) {
  proved require is_record(key, rest)

  @records[key] = rest
}

pub fn Snapshot.remove(edit self, key: Str) { @records.swap_remove(key) }

// A serial alone doesn't identify a snapshot, since it comes around again.
pub data Id { serial: Serial, digest: Text }

pub type FormatError =
  | not_utf8
  | bad_serial
  | bad_record(line_number: Int)
  | repeated_key(line_number: Int)
  | text_after_end(line_number: Int)
  | cut_short

pub FormatError is Shown {
  fn text(self) -> LogLine {
    match self {
      :not_utf8 => "it isn't UTF-8"
      :bad_serial => "line 1 isn't \"serial\" and a number from 0 to 4294967295"
      :bad_record(number) => "line {number} begins with a blank or has a carriage return in it"
      :repeated_key(number) => "line {number} repeats an earlier record's key"
      :text_after_end(number) => "line {number} comes after \"end of snapshot\""
      :cut_short => "it stops before \"end of snapshot\""
    }
  }
}

const opening = "serial "

// Without this line, a snapshot that was cut short would look like a mass deletion.
const closing = "end of snapshot"

const blanks = ascii_set(" \t")

// Whether `content` is meant as a snapshot, even if it's a malformed one.
pub fn is_snapshot(content: [u8]) -> Bool {
  (content.strip_prefix("\u{feff}") else content).starts_with(opening)
}

// Splits a record's line into its key and the rest.
pub fn parse_record(line: Str) -> (Str, Str)? {
  proved require not line.has('\n')
  claim if result is some((key, rest)) { is_record(key, rest) and line == key + rest }

  key_size = line.bytes.find_in(blanks) else line.size
  if key_size == 0 or line.has('\r') { return none }
  (line[..key_size], line[key_size..])
}

// Reads the serial from a snapshot's first line.
pub fn parse_opening(line: Str) -> Serial? {
  serials.parse((try line.strip_prefix(opening)).trim())
}

pub fn parse(content: [u8]) -> Snapshot {
  text = content.utf8() else fail FormatError.not_utf8
  lines = text.lines()
  first = lines.first() else fail FormatError.bad_serial
  serial = parse_opening(first) else fail FormatError.bad_serial

  var records = Records(), is_closed = false
  for index, line in lines {
    if index == 0 or line.is_blank() { continue }
    line_number = index + 1
    if is_closed { fail FormatError.text_after_end(line_number) }

    if line == closing {
      is_closed = true
    } else {
      (key, rest) = parse_record(line) else fail FormatError.bad_record(line_number)
      if records.put(key, rest) is not none { fail FormatError.repeated_key(line_number) }
    }
  }

  if not is_closed { fail FormatError.cut_short }
  Snapshot { serial, records }
}

// Records are sorted by key, so snapshots with the same serial and records have the same text.
pub fn Snapshot.render(self) -> Text {
  var text = "{opening}{@serial}\n"
  for key in @records.keys().sorted() { text.add("{key}{@records[key]}\n") }
  text.add("{closing}\n")
  text
}

pub fn Snapshot.id(self) -> Id {
  claim result.serial == @serial

  Id { serial: @serial, digest: codec.hex(sha256.sha256(@render())) }
}
