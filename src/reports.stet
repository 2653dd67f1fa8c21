// Tells the administrator of refused and held mail, and keeps a run's totals. With `--new-only`, it
// leaves out the trouble that's known, which is what an earlier such run has reported.
import codec
import io
import sha256
import system { Stdout }
import unix { Stderr }
import ./ledgers
import ./origins { Origin }

pub data Totals {
  stored: Int = 0,
  duplicates: Int = 0,
  refused: Int = 0,
  held: Int = 0,
  known: Int = 0,
}

pub Totals is Shown {
  fn text(self) -> LogLine {
    var line: LogLine = "{@stored} stored, {@duplicates} duplicate, {@refused} refused"
    if @held > 0 { line = "{line}, {@held} held" }
    if @known > 0 { line = "{line}, {@known} known" }
    line
  }
}

pub type Kind = refused | held

// A refusal or a hold. A hold's reason includes its snapshot's digest.
pub data Trouble {
  kind: Kind,
  origin: Origin,
  reason: LogLine,
  is_as_before: Bool = false,
  can_be_known: Bool = true,
}

pub Trouble is Shown {
  fn text(self) -> LogLine {
    reason: LogLine = if @is_as_before { "as before, {@reason}" } else { @reason }
    match @kind {
      :refused => "refused {@origin}: {reason}"
      :held => "held {@origin}: {reason}"
    }
  }
}

// Later runs recognize it by this, unless it can't be known or its mail has nothing to be
// recognized by. A header may decode to any text, so each comes after its size.
fn Trouble.key(self) -> Text? {
  if not @can_be_known { return none }

  id = @origin.message_id else ""
  date = @origin.date else ""
  if id.is_blank() and date.is_blank() { return none }
  codec.hex(sha256.sha256("{id.size} {id} {date.size} {date} {@kind.name} {@reason}"))
}

// Returns false if the line was lost. A hold's is only buffered, so `Stdout.flush` has the last
// word.
fn Trouble.print(self) -> Bool {
  claim if result {
    match @kind {
      :refused => any Stderr.write(bytes) returned :done { bytes == "{self}\n" }
      :held => any Console.line(line) returned _ { line == @text() }
    }
  }

  match @kind {
    :refused => Stderr.write("{self}\n") is :done
    :held => {
      Console.line("{self}")
      true
    }
  }
}

// Whether trouble that has this key has been printed.
pub spec fn was_printed(key: Text) -> Bool {
  any Trouble.print(trouble) returned true { trouble.key() == key }
}

// The line that reported each refusal or hold, by `Trouble.key`.
pub type ReportLines = ledgers.Lines

// `known` is none if this run is to leave nothing out, and make nothing known. `printed` is what
// this run has printed.
pub type Report {
  pub totals: Totals = Totals {},
  pub readonly known: ReportLines?,
  pub readonly printed: ReportLines = ReportLines(),
}

// Whether it has the same list as `earlier`, and has only noted what has really been printed since.
pub spec fn Report.follows_from(self, earlier: Report) -> Bool {
  identical(@known, earlier.known)
    and every key, _ in @printed { earlier.printed.has(key) or was_printed(key) }
}

// The caller has to hold the store's lock until `finish`. A list that can't be read is only warned
// of, since it mustn't stop snapshots from being stored.
pub fn Report.new(folder: io.Folder, is_new_only: Bool) -> Report {
  claim result.totals == Totals {}

  if not is_new_only { return Report { known: none } }

  known = ledgers.load(folder, :known) catch e {
    Log.line("journaler: all trouble is reported as new, since the known list can't be read: {e}")
    return Report { known: none }
  }

  Report { known }
}

pub fn Report.add(edit self, trouble: Trouble) {
  // Trouble is left out just if it's on the list, and is otherwise printed and counted.
  claim if @known is some(known) and trouble.key() is some(key) and known.has(key) {
    Trouble.print never called and @totals == Totals { ..old @totals, known: old @totals.known + 1 }
  } else {
    Trouble.print(trouble) called
      and @totals == match trouble.kind {
        :refused => Totals { ..old @totals, refused: old @totals.refused + 1 }
        :held => Totals { ..old @totals, held: old @totals.held + 1 }
      }
  }

  claim @follows_from(old self)

  key = if @known is none { none } else { trouble.key() }
  if @known is some(known) and key is some(found) and known.has(found) {
    @totals.known += 1
    return
  }

  match trouble.kind {
    :refused => @totals.refused += 1
    :held => @totals.held += 1
  }

  if trouble.print() and key is some(found) { @printed[found] = "{trouble}" }
}

// Prints the totals, and then makes the new trouble known. This has to be the last thing that a run
// does, and it can't fail, since a save that fails may still have replaced the list.
pub fn Report.finish(self, folder: io.Folder) {
  Console.line("{@totals}")

  var known = copy (@known else return)
  if @printed.is_empty() or Stdout.flush() is not :done { return }

  for key, line in @printed {
    invariant every listed, _ in known {
      (@known is some(before) and before.has(listed)) or @printed.has(listed)
    }

    known[key] = line
  }

  ledgers.save(folder, :known, known) catch e {
    Log.line("journaler: this trouble may be reported again, since it can't be made known: {e}")
  }
}
