// A snapshot of the registry, and the text that it's sent and stored as.
import codec
import sha256
import ./serials { Serial }
import ./text_lines { is_word, joined }

// Each record's key, with the rest of its line. The rest includes the space or tab after the key,
// so that the two together are the line exactly as it was sent.
pub type Records = Map<Text, Text>

pub type Snapshot { pub serial: Serial, pub readonly records: Records }
  claim every key, rest in @records { is_record(key, rest) }

// Whether these can be written as one line, and told apart again.
pub spec fn is_split_line(key: [u8], rest: [u8]) -> Bool {
  is_word(key)
    and (rest.size == 0 or rest[0] == ' ' or rest[0] == '\t')
    and every c in rest { c != '\r' and c != '\n' }
}

// A line that's blank, or that closes a snapshot, wouldn't be read as a record.
pub spec fn is_record_text(line: [u8]) -> Bool {
  line != closing and not every n in utf8_chars(line) { is_blank_char(n) }
}

pub spec fn is_record(key: [u8], rest: [u8]) -> Bool {
  is_split_line(key, rest) and is_record_text(key + rest)
}

pub fn Snapshot.put(edit self, key: Str, rest: Str) {
  proved require is_record(key, rest)

  @records[key] = rest
}

pub fn Snapshot.remove(edit self, key: Str) { @records.swap_remove(key) }

// A serial alone doesn't identify a snapshot, since it comes around again.
pub data Id { serial: Serial, digest: Text }

// Where a text comes from. The store may hold records that would be refused in the mail.
pub type Source = mail | store

pub type FormatError =
  | not_utf8
  | bad_serial
  | bad_record(line_number: Int)
  | start_or_end(line_number: Int)
  | repeated_key(line_number: Int)
  | text_after_end(line_number: Int)
  | cut_short

pub FormatError is Shown {
  fn text(self) -> LogLine {
    match self {
      :not_utf8 => "it isn't UTF-8"
      :bad_serial => "line 1 isn't \"serial\" and a number from 0 to 4294967295"
      :bad_record(number) => "line {number} begins with a blank or has a carriage return in it"
      :start_or_end(number) => "line {number} looks like the start or the end of a snapshot"
      :repeated_key(number) => "line {number} repeats an earlier record's key"
      :text_after_end(number) => "line {number} comes after \"end of snapshot\""
      :cut_short => "it stops before \"end of snapshot\""
    }
  }
}

const opening = "serial "

// Without this line, a snapshot that was cut short would look like a mass deletion.
const closing = "end of snapshot"

const blanks = ascii_set(" \t")

// Whether `content` is meant as a snapshot, even if it's a malformed one.
pub fn is_snapshot(content: [u8]) -> Bool {
  (content.strip_prefix("\u{feff}") else content).starts_with(opening)
}

pub fn can_be_record(line: Str) -> Bool {
  claim result == is_record_text(line)

  line != closing and not line.is_blank()
}

// Splits a record's line into its key and the rest.
pub fn parse_record(line: Str) -> (Str, Str)? {
  proved require not line.has('\n')
  claim if result is some((key, rest)) { is_split_line(key, rest) and line == key + rest }
  claim every key: Text {
    every rest: Text {
      if is_split_line(key, rest) and line == key + rest {
        result is some((found_key, found_rest)) and found_key == key and found_rest == rest
      }
    }
  }

  key_size = line.bytes.find_in(blanks) else line.size
  if key_size == 0 or line.has('\r') { return none }
  (line[..key_size], line[key_size..])
}

// Reads the serial from a snapshot's first line.
pub fn parse_opening(line: Str) -> Serial? {
  claim every serial: Serial {
    if line == opening_line(serial) { result == serial }
  }

  serials.parse((try line.strip_prefix(opening)).trim())
}

// Whether this would be accepted as a text's first line, where a byte order mark is dropped.
fn can_be_first(line: Str) -> Bool { parse_opening(line.trim_prefix("\u{feff}")) is not none }

// A record like this could hide a cut. It may be where another snapshot was appended, or the text
// could be cut in the middle of it and look closed.
fn looks_like_start_or_end(line: Str) -> Bool { can_be_first(line) or line.starts_with(closing) }

// Whether there's a record for each of these lines that can be one, and there are no others.
spec fn has_just(records: Records, lines: [Str]) -> Bool {
  (every key, rest in records {
    any line in lines { line == key + rest }
  })
    and every line in lines {
      if is_record_text(line) {
        any key, rest in records { line == key + rest }
      }
    }
}

// Whether only blank lines follow a closing line.
spec fn ends_once_closed(lines: [Str]) -> Bool {
  every at in 1..lines.size {
    if lines[..at].has(closing) { lines[at].is_blank() }
  }
}

pub fn parse(content: [u8], source: Source = :mail) -> Snapshot {
  // It's only accepted with its closing line, and then no record is lost, altered or made up.
  claim if succeeds {
    content.utf8() is some(text)
      and text.lines().has(closing)
      and has_just(result.records, text.lines()[1..])
  }

  text = content.utf8() else fail FormatError.not_utf8
  parse_lines(text.lines(), source)
}

fn parse_lines(lines: [Str], source: Source) -> Snapshot {
  proved require every line in lines { not line.has('\n') }
  claim if succeeds { lines.has(closing) and has_just(result.records, lines[1..]) }
  claim if succeeds {
    parse_opening(lines[0]) == result.serial and ends_once_closed(lines)
  }

  claim if succeeds and source is :mail {
    every line in lines[1..] { not can_be_first(line) }
  }

  claim every snapshot: Snapshot {
    if lines == snapshot.lines() {
      if source is :store
          or not lines[1..lines.size - 1].any(line => looks_like_start_or_end(line)) {
        succeeds and result == snapshot
      }
    }
  }

  first = lines.first() else fail FormatError.bad_serial
  serial = parse_opening(first) else fail FormatError.bad_serial

  var records = Records(), is_closed = false
  for index, line in lines {
    invariant every key, rest in records { is_record(key, rest) }
    invariant has_just(records, lines[1..max(index, 1)])
    invariant is_closed == lines[..index].has(closing)
    invariant ends_once_closed(lines[..index])
    invariant if source is :mail {
      every at in 1..index { not can_be_first(lines[at]) }
    }

    invariant every snapshot: Snapshot {
      if lines == snapshot.lines() {
        is_closed == (index == lines.size) and every key: Text {
          records.get(key)
            == if snapshot.sorted_keys()[..(index - 1).clamp(0, lines.size - 2)].has(key) {
              snapshot.records.get(key)
            } else {
              none
            }
        }
      }
    }

    if index == 0 or line.is_blank() { continue }
    line_number = index + 1
    if is_closed { fail FormatError.text_after_end(line_number) }

    if line == closing {
      is_closed = true
    } else {
      (key, rest) = parse_record(line) else fail FormatError.bad_record(line_number)
      if source is :mail and looks_like_start_or_end(line) {
        fail FormatError.start_or_end(line_number)
      }

      if records.put(key, rest) is not none { fail FormatError.repeated_key(line_number) }
    }
  }

  if not is_closed { fail FormatError.cut_short }
  Snapshot { serial, records }
}

spec fn opening_line(serial: Serial) -> List<u8> { "serial {serial}".bytes }

spec fn record_line(key: [u8], rest: Text?) -> List<u8> { key + (rest else "") }

spec fn Snapshot.sorted_keys(self) -> [Text] {
  @records.entry_list().map(entry => entry.key).sorted()
}

// The lines of a snapshot's text.
pub spec fn Snapshot.lines(self) -> [List<u8>] {
  [opening_line(@serial)]
    + @sorted_keys().map(key => record_line(key, @records.get(key)))
    + [closing.bytes]
}

// Records are sorted by key, so snapshots with the same serial and records have the same text.
pub fn Snapshot.render(self) -> Text {
  claim result == joined(@lines())

  var text = "{opening}{@serial}\n"
  keys = @records.keys().sorted()
  prove keys == @sorted_keys()
  for index, key in keys {
    invariant text == joined(@lines()[..index + 1])

    text.add("{key}{@records[key]}\n")
  }

  text.add("{closing}\n")
  text
}

// Whether this has the snapshot's serial, and the SHA-256 of its text. The digest has to be one
// word, so that it reads back from the first line of a stored file.
pub spec fn Id.identifies(self, snapshot: Snapshot) -> Bool {
  @serial == snapshot.serial
    and is_word(@digest)
    and @digest == codec.hex_of(sha256.sha256_of(joined(snapshot.lines())))
}

pub fn Snapshot.id(self) -> Id {
  claim result.identifies(self)

  Id { serial: @serial, digest: codec.hex(sha256.sha256(@render())) }
}

// A snapshot's text always reads back as the same snapshot.
pub proof fn reads_back(snapshot: Snapshot) {
  claim parse(snapshot.render(), :store) == snapshot

  text_lines.splits_back(snapshot.lines())
}

// A snapshot that's cut after any line before its closing one is refused.
pub proof fn a_cut_is_refused(whole: Str, kept: Str, lost: Str) {
  require whole == kept + lost and kept.ends_with("\n") and lost.bytes.line_list().has(closing)
  claim if parse(whole) succeeds { parse(kept) fails }

  text_lines.splits_after_line(whole, kept, lost)
  spec lines = whole.lines()
  spec count = kept.lines().size
  prove lines[..count] == kept.lines()
  prove lines[count..].has(closing)
  spec at = count + (lost.bytes.line_list().find(closing) else 0)
  prove at < lines.size and lines[at] == closing
  prove not lines[at].is_blank()
  prove if ends_once_closed(lines) { not lines[..at].has(closing) }
  prove if ends_once_closed(lines) { not kept.lines().has(closing) }
  prove whole.bytes.utf8() == whole and kept.bytes.utf8() == kept
}

// So are any lines at all that have a whole snapshot appended to them.
pub proof fn appending_is_refused(sent: Str, start: Str, whole: Str) {
  require sent == start + whole and start.ends_with("\n")
  claim if parse(whole) succeeds { parse(sent) fails }

  text_lines.splits_after_line(sent, start, whole)
  spec lines = sent.lines()
  spec at = start.lines().size
  prove whole.bytes.utf8() == whole and sent.bytes.utf8() == sent
  if whole.lines().size > 0 {
    prove 1 <= at < lines.size and lines[at] == whole.bytes.line_list()[0]
    prove lines[at].trim_prefix("\u{feff}") == whole.lines()[0]
    prove if parse_opening(whole.lines()[0]) is not none { can_be_first(lines[at]) }
  }
}

// The order in which the records came makes no difference to the text, and so none to the digest.
pub proof fn order_is_ignored(a: Snapshot, b: Snapshot) {
  require a == b
  claim a.lines() == b.lines()
  claim a.id() == b.id()

  same_members_sorted(a.sorted_keys(), b.sorted_keys(), (x, y) => x < y)
}
