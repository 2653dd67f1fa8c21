// The difference between one snapshot and the next.
import ./serials { Serial, is_newer }
import ./snapshots { Snapshot, is_record }
import ./text_lines { is_word, joined }

// An addition or a change holds the new record's line after its key.
pub type Edit = add(Text) | change(Text) | delete

pub type Journal {
  pub readonly from: Serial,
  pub readonly to: Serial,
  pub readonly edits: Map<Text, Edit>,
}
  // No journal goes backwards, stands still or is ambiguous.
  claim is_newer(@to, @from)
  claim every key, entry in @edits { is_writable(key, entry) }

spec fn is_writable(key: [u8], entry: Edit) -> Bool {
  match entry {
    :add(rest) | :change(rest) => is_record(key, rest)
    :delete => is_word(key)
  }
}

// What a journal should say about a record that goes from `was` to `now`.
spec fn describes(entry: Edit?, was: Text?, now: Text?) -> Bool {
  match entry {
    none => was == now
    some(:add(rest)) => was is none and now == rest
    some(:change(rest)) => was is not none and was != now and now == rest
    some(:delete) => was is not none and now is none
  }
}

// Returns none unless `after` is newer than `before`.
pub fn between(before: Snapshot, after: Snapshot) -> Journal? {
  claim (result is not none) == is_newer(after.serial, before.serial)
  claim if result is some(journal) { journal.from == before.serial and journal.to == after.serial }
  claim if result is some(journal) {
    every key: Text {
      describes(journal.edits.get(key), before.records.get(key), after.records.get(key))
    }
  }

  if serials.compare(after.serial, before.serial) is not :newer { return none }

  var edits = Map<Text, Edit>()
  for key, rest in after.records {
    invariant every other: Text {
      if after.records.has(other) and not _rest.has(other) {
        describes(edits.get(other), before.records.get(other), after.records.get(other))
      } else {
        not edits.has(other)
      }
    }

    match before.records.get(key) {
      none => edits[key] = :add(rest)
      some(previous) => if previous != rest { edits[key] = :change(rest) }
    }
  }

  for key, _ in before.records {
    invariant every other: Text {
      if after.records.has(other) or not _rest.has(other) {
        describes(edits.get(other), before.records.get(other), after.records.get(other))
      } else {
        not edits.has(other)
      }
    }

    if not after.records.has(key) { edits[key] = :delete }
  }

  Journal { from: before.serial, to: after.serial, edits }
}

// Whether every edit is true of `before`: what's added isn't there, what's deleted is, and what's
// changed is there and different. `apply` doesn't mind if one isn't.
pub fn Journal.fits(self, before: Snapshot) -> Bool {
  @edits.all((key, entry) => match entry {
    :add(_) => not before.records.has(key)
    :change(rest) => before.records.get(key) is some(previous) and previous != rest
    :delete => before.records.has(key)
  })
}

pub fn Journal.apply(self, take before: Snapshot) -> Snapshot {
  require before.serial == @from
  claim result.serial == @to
  claim every key: Text {
    match @edits.get(key) {
      none => result.records.get(key) == (old before).records.get(key)
      some(:add(rest) | :change(rest)) => result.records.get(key) == rest
      some(:delete) => not result.records.has(key)
    }
  }

  for key, entry in @edits {
    match entry {
      :add(rest) | :change(rest) => before.put(key, rest)
      :delete => before.remove(key)
    }
  }

  before.serial = @to
  before
}

// Applying a journal to the snapshot before it reproduces the next one, record for record.
pub proof fn reproduces_the_next_snapshot(before: Snapshot, after: Snapshot) {
  claim if between(before, after) is some(journal) { journal.apply(before) == after }
}

// A journal fits a snapshot just when it lists exactly the differences that applying it makes.
pub proof fn fits_only_if_exact(journal: Journal, before: Snapshot) {
  require before.serial == journal.from
  claim if journal.apply(before) returns after {
    journal.fits(before) == every key: Text {
      describes(journal.edits.get(key), before.records.get(key), after.records.get(key))
    }
  }
}

// So no journal that this program makes is taken for a damaged one.
pub proof fn a_new_journal_fits(before: Snapshot, after: Snapshot) {
  claim if between(before, after) is some(journal) { journal.fits(before) }
}

const closing = "end of journal"

spec fn opening_line(from: Serial, to: Serial) -> List<u8> { "journal {from} to {to}".bytes }

spec fn edit_line(key: [u8], entry: Edit?) -> List<u8> {
  match entry {
    some(:add(rest)) => "add " + key + rest
    some(:change(rest)) => "change " + key + rest
    else => "delete " + key
  }
}

spec fn Journal.sorted_keys(self) -> [Text] { @edits.entry_list().map(entry => entry.key).sorted() }

// The lines of a journal's text.
pub spec fn Journal.lines(self) -> [List<u8>] {
  [opening_line(@from, @to)]
    + @sorted_keys().map(key => edit_line(key, @edits.get(key)))
    + [closing.bytes]
}

pub fn Journal.render(self) -> Text {
  claim result == joined(@lines())

  var text = "journal {@from} to {@to}\n"
  keys = @edits.keys().sorted()
  prove keys == @sorted_keys()
  for index, key in keys {
    invariant text == joined(@lines()[..index + 1])

    text.add(match @edits[key] {
      :add(rest) => "add {key}{rest}\n"
      :change(rest) => "change {key}{rest}\n"
      :delete => "delete {key}\n"
    })
  }

  text.add("{closing}\n")
  text
}

// Reads the serials that a journal goes from and to, from its first line.
pub fn parse_opening(line: Str) -> (Serial, Serial)? {
  claim every from: Serial {
    every to: Serial {
      if line == opening_line(from, to) { result == (from, to) }
    }
  }

  ["journal", from_digits, "to", to_digits] = line.split(' ').list() else return none
  (try serials.parse(from_digits), try serials.parse(to_digits))
}

// Returns none if `content` isn't a whole journal.
pub fn parse(content: [u8]) -> Journal? { parse_lines((try content.utf8()).lines()) }

fn parse_lines(lines: [Str]) -> Journal? {
  proved require every line in lines { not line.has('\n') }
  claim every journal: Journal {
    if lines == journal.lines() { result == journal }
  }

  if lines.size < 2 or lines[lines.size - 1] != closing { return none }

  (from, to) = try parse_opening(lines[0])
  if serials.compare(to, from) is not :newer { return none }

  var edits = Map<Text, Edit>()
  for index, line in lines[1..lines.size - 1] {
    invariant every journal: Journal {
      if lines == journal.lines() {
        every key: Text {
          edits.get(key)
            == if journal.sorted_keys()[..index].has(key) { journal.edits.get(key) } else { none }
        }
      }
    }

    (key, entry) = try parse_edit(line)
    if edits.put(key, entry) is not none { return none }
  }

  Journal { from, to, edits }
}

fn parse_edit(line: Str) -> (Str, Edit)? {
  proved require not line.has('\n')
  claim if result is some((key, entry)) { is_writable(key, entry) }
  claim every key: Text {
    every entry: Edit {
      if is_writable(key, entry) and line == edit_line(key, entry) {
        result is some((found_key, found)) and found_key == key and found == entry
      }
    }
  }

  (verb, some(record)) = line.cut(' ') else return none
  (key, rest) = try snapshots.parse_record(record)
  match verb {
    "add" if snapshots.can_be_record(record) => (key, :add(rest))
    "change" if snapshots.can_be_record(record) => (key, :change(rest))
    "delete" if rest.is_empty() => (key, :delete)
    else => none
  }
}

// A journal's text always reads back as the same journal.
pub proof fn reads_back(journal: Journal) {
  claim parse(journal.render()) == journal

  text_lines.splits_back(journal.lines())
}

// What's read back from a journal's text fits the snapshot before it, and reproduces the next one.
pub proof fn text_reproduces_the_next_snapshot(
  before: Snapshot,
  after: Snapshot,
  written: Journal,
) {
  require between(before, after) == written
  claim parse(written.render()) is some(journal)
    and journal.from == before.serial
    and journal.fits(before)
    and journal.apply(before) == after

  reads_back(written)
  if parse(written.render()) is some(journal) {
    prove every key: Text { journal.edits.get(key) == written.edits.get(key) }
    exact_journal_reproduces(journal, before, after)
  }
}

proof fn exact_journal_reproduces(journal: Journal, before: Snapshot, after: Snapshot) {
  require journal.from == before.serial and journal.to == after.serial
  require every key: Text {
    describes(journal.edits.get(key), before.records.get(key), after.records.get(key))
  }

  claim journal.fits(before) and journal.apply(before) == after
}
