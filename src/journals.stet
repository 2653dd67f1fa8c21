// The difference between one snapshot and the next.
import ./serials { Serial, is_newer }
import ./snapshots { Records, Snapshot }

// An addition or a change holds the new record's line after its key.
pub type Edit = add(Text) | change(Text) | delete

pub type Journal {
  pub readonly from: Serial,
  pub readonly to: Serial,
  pub readonly edits: Map<Text, Edit>,
}
  // No journal goes backwards, stands still or is ambiguous.
  claim is_newer(@to, @from)

// What a journal should say about a record that goes from `was` to `now`.
spec fn describes(entry: Edit?, was: Text?, now: Text?) -> Bool {
  match entry {
    none => was == now
    some(:add(rest)) => was is none and now == rest
    some(:change(rest)) => was is not none and was != now and now == rest
    some(:delete) => was is not none and now is none
  }
}

// Returns none unless `after` is newer than `before`.
pub fn between(before: Snapshot, after: Snapshot) -> Journal? {
  claim (result is not none) == is_newer(after.serial, before.serial)
  claim if result is some(journal) { journal.from == before.serial and journal.to == after.serial }
  claim if result is some(journal) {
    every key: Text {
      describes(journal.edits.get(key), before.records.get(key), after.records.get(key))
    }
  }

  if serials.compare(after.serial, before.serial) is not :newer { return none }

  var edits = Map<Text, Edit>()
  for key, rest in after.records {
    invariant every other: Text {
      if after.records.has(other) and not _rest.has(other) {
        describes(edits.get(other), before.records.get(other), after.records.get(other))
      } else {
        not edits.has(other)
      }
    }

    match before.records.get(key) {
      none => edits[key] = :add(rest)
      some(previous) => if previous != rest { edits[key] = :change(rest) }
    }
  }

  for key, _ in before.records {
    invariant every other: Text {
      if after.records.has(other) or not _rest.has(other) {
        describes(edits.get(other), before.records.get(other), after.records.get(other))
      } else {
        not edits.has(other)
      }
    }

    if not after.records.has(key) { edits[key] = :delete }
  }

  Journal { from: before.serial, to: after.serial, edits }
}

// Whether every edit is true of `before`: what's added isn't there, what's deleted is, and what's
// changed is there and different. `apply` doesn't mind if one isn't.
pub fn Journal.fits(self, before: Snapshot) -> Bool {
  @edits.all((key, entry) => match entry {
    :add(_) => not before.records.has(key)
    :change(rest) => before.records.get(key) is some(previous) and previous != rest
    :delete => before.records.has(key)
  })
}

pub fn Journal.apply(self, take before: Snapshot) -> Snapshot {
  require before.serial == @from
  claim result.serial == @to
  claim every key: Text {
    match @edits.get(key) {
      none => result.records.get(key) == (old before).records.get(key)
      some(:add(rest) | :change(rest)) => result.records.get(key) == rest
      some(:delete) => not result.records.has(key)
    }
  }

  var records = take before.records
  for key, entry in @edits {
    match entry {
      :add(rest) | :change(rest) => records[key] = rest
      :delete => records.swap_remove(key)
    }
  }

  Snapshot { serial: @to, records }
}

// Applying a journal to the snapshot before it reproduces the next one, record for record.
pub proof fn reproduces_the_next_snapshot(before: Snapshot, after: Snapshot) {
  claim if between(before, after) is some(journal) { journal.apply(before) == after }
}

// A journal fits a snapshot just when it lists exactly the differences that applying it makes.
pub proof fn fits_only_if_exact(journal: Journal, before: Snapshot) {
  require before.serial == journal.from
  claim if journal.apply(before) returns after {
    journal.fits(before) == every key: Text {
      describes(journal.edits.get(key), before.records.get(key), after.records.get(key))
    }
  }
}

// So no journal that this program makes is taken for a damaged one.
pub proof fn a_new_journal_fits(before: Snapshot, after: Snapshot) {
  claim if between(before, after) is some(journal) { journal.fits(before) }
}

const closing = "end of journal"

pub fn Journal.render(self) -> Text {
  var text = "journal {@from} to {@to}\n"
  for key in @edits.keys().sorted() {
    text.add(match @edits[key] {
      :add(rest) => "add {key}{rest}\n"
      :change(rest) => "change {key}{rest}\n"
      :delete => "delete {key}\n"
    })
  }

  text.add("{closing}\n")
  text
}

// Reads the serials that a journal goes from and to, from its first line.
pub fn parse_opening(line: Str) -> (Serial, Serial)? {
  ["journal", from_digits, "to", to_digits] = line.split(' ').list() else return none
  (try serials.parse(from_digits), try serials.parse(to_digits))
}

// Returns none if `content` isn't a whole journal.
pub fn parse(content: [u8]) -> Journal? {
  lines = (try content.utf8()).lines()
  if lines.size < 2 or lines[lines.size - 1] != closing { return none }

  (from, to) = try parse_opening(lines[0])
  if serials.compare(to, from) is not :newer { return none }

  var edits = Map<Text, Edit>()
  for line in lines[1..lines.size - 1] {
    (key, entry) = try parse_edit(line)
    if edits.put(key, entry) is not none { return none }
  }

  Journal { from, to, edits }
}

fn parse_edit(line: Str) -> (Str, Edit)? {
  (verb, record) = line.cut(' ')
  (key, rest) = try snapshots.parse_record(try record)
  match verb {
    "add" => (key, :add(rest))
    "change" => (key, :change(rest))
    "delete" if rest.is_empty() => (key, :delete)
    else => none
  }
}
