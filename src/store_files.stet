// What's in each of the store's files: a header line, and then a snapshot or a journal.
import ./journals
import ./serials { Serial, is_newer }
import ./snapshots { Id, Snapshot }
import ./text_lines { is_word }

// Every file begins with a line that identifies the snapshot as it was in the mail.
fn header(original: Id) -> Text { "original {original.serial} sha256 {original.digest}" }

pub fn parse_header(line: [u8]) -> Id? {
  ["original", digits, "sha256", digest] = (try line.utf8()).split(' ').list() else return none
  Id { serial: try serials.parse(digits), digest }
}

proof fn header_reads_back(original: Id) {
  require is_word(original.digest)
  claim parse_header(header(original)) == original and not header(original).has('\n')
}

// The serial that a file's second line says it holds or leads to.
pub fn body_serial(number: Int, line: [u8]) -> Serial? {
  text = try line.utf8()
  if number == 0 { snapshots.parse_opening(text) } else { journals.parse_opening(text)?.1 }
}

// The whole of the file that stores `snapshot`: a base copy, or else the journal from `latest`.
pub fn file_text(latest: Snapshot?, snapshot: Snapshot, id: Id) -> Text {
  proved require if latest is some(before) { is_newer(snapshot.serial, before.serial) }
  proved require id.identifies(snapshot)
  claim stores(result, latest, snapshot)

  body = body_text(latest, snapshot)
  proof header_reads_back(id)
  proof snapshots.reads_back(snapshot)
  text = "{header(id)}\n{body}"
  prove text.bytes.cut('\n') is (first_line, some(rest))
    and first_line == header(id)
    and rest == body
  text
}

// All of that file but its header.
pub fn body_text(latest: Snapshot?, snapshot: Snapshot) -> Text {
  proved require if latest is some(before) { is_newer(snapshot.serial, before.serial) }
  claim if latest is some(before) {
    leads_to(result, before, snapshot)
  } else {
    result == snapshot.render()
  }

  match latest {
    none => snapshot.render()
    some(before) => journal_text(before, snapshot)
  }
}

fn journal_text(before: Snapshot, after: Snapshot) -> Text {
  proved require is_newer(after.serial, before.serial)
  claim leads_to(result, before, after)

  journal = journals.between(before, after) else panic("it has to be newer")
  proof journals.text_reproduces_the_next_snapshot(before, after, journal)
  journal.render()
}

fn leads_to(body: [u8], before: Snapshot, after: Snapshot) -> Bool {
  journal = journals.parse(body) else return false
  journal.from == before.serial and journal.fits(before) and journal.apply(before) == after
}

// Whether reading a file with this content, after `latest`, gives `snapshot` and its id. It's for
// claims, and the program never has to run it.
pub fn stores(content: [u8], latest: Snapshot?, snapshot: Snapshot) -> Bool {
  (first_line, some(body)) = content.cut('\n') else return false
  if parse_header(first_line) != snapshot.id() { return false }

  match latest {
    none => (snapshots.parse(body, :store) catch _ { return false }) == snapshot
    some(before) => leads_to(body, before, snapshot)
  }
}
