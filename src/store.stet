// The folder that holds the base copy and the journals. Each of its snapshots has a number: 0 for
// the base copy, and N for the one that journal N leads to.
//
// Each file is written once, whole, and after the one before it. So a run that stops anywhere
// leaves a shorter history, and never a broken one.
//
// Files are reached through the open folder, since its path may come to lead to another store.
import file_details
import io
import ./journals { Journal }
import ./serials { Serial, is_newer }
import ./snapshots { Id, Snapshot }
import ./store_files { body_serial, file_text, parse_header, stores }

pub table Flaw | message: LogLine {
  missing      | "is missing"
  malformed    | "is malformed"
  misplaced    | "doesn't follow the snapshot before it"
  misstated    | "has an edit that doesn't fit the snapshot before it"
  mismatched   | "doesn't rebuild to match the original"
}

pub data Damage { number: Int, flaw: Flaw }

pub Damage is Shown {
  fn text(self) -> LogLine { "the store is damaged: {file_name(@number)} {@flaw.message}" }
}

pub fn file_name(number: Int) -> Text {
  if number == 0 { "base" } else { "journal-{number.zero_pad(6)}" }
}

fn number_of(name: Str) -> u32? {
  if name == "base" { return 0 }
  number = try u32.of(try (try name.strip_prefix("journal-")).parse_digits(10))
  if name == file_name(number) { number } else { none }
}

// No two snapshots share a file, and each file is found again by its name.
pub proof fn names_read_back(number: u32) { claim number_of(file_name(number)) == number }

// Goes by the highest number, so that a file that's missing below it is noticed and not replaced.
pub fn last_number(folder: io.Folder) -> Int? {
  Int(try folder.list_names().filter_map(name => number_of(name)).max())
}

// A Folder follows no link by itself, but a stored file may be a link to one below the folder.
fn open_in(folder: io.Folder, name: Str) -> io.File {
  folder.open(name) catch io.Error { reason: :link, .. } {
    folder.open(file_details.link_target_in(folder, name).utf8_lossy().trim_prefix("./"))
  }
}

// Returns a file's header, and a reader for the rest of it.
fn open_file(folder: io.Folder, number: Int) -> (Id, io.Reader) {
  claim before open_in(from, name) { identical(from, folder) and name == file_name(number) }
  claim io.Reader.read_line.calls.size <= 1
  claim if succeeds {
    any io.Reader.read_line(_, _) returned some(line) { parse_header(line) == result.0 }
  }

  file = open_in(folder, file_name(number)) catch io.Error { reason: :missing, .. } {
    fail Damage { number, flaw: :missing }
  }

  var reader = file.into_reader()
  line = reader.read_line() else fail Damage { number, flaw: :malformed }
  original = parse_header(line) else fail Damage { number, flaw: :malformed }
  (original, reader)
}

// Reads a file's header. Snapshots are looked up by that without being rebuilt, so this fails if
// the next line has a different serial.
pub fn original_id(folder: io.Folder, number: Int) -> Id {
  claim if succeeds {
    any open_file(from, asked) returned opened {
      identical(from, folder) and asked == number and opened.0 == result
    }
  }

  var (original, reader) = open_file(folder, number)
  line = reader.read_line() else fail Damage { number, flaw: :malformed }
  serial = body_serial(number, line) else fail Damage { number, flaw: :malformed }
  if serial != original.serial { fail Damage { number, flaw: :mismatched } }
  original
}

fn read_body(folder: io.Folder, number: Int) -> List<u8> {
  (_, reader) = open_file(folder, number)
  reader.read_all()
}

fn read_base(folder: io.Folder) -> Snapshot {
  body = read_body(folder, 0)
  snapshots.parse(body, :store) catch _ { fail Damage { number: 0, flaw: :malformed } }
}

fn read_journal(folder: io.Folder, number: Int, before: Snapshot) -> Journal {
  journal = journals.parse(read_body(folder, number)) else fail Damage { number, flaw: :malformed }
  if journal.from != before.serial { fail Damage { number, flaw: :misplaced } }
  journal
}

// Whether this snapshot has the serial and the SHA-256 that were read from this file's header.
pub spec fn matches_original(folder: io.Folder, number: Int, rebuilt: Snapshot) -> Bool {
  any original_id(from, asked) returned original {
    identical(from, folder) and asked == number and original.identifies(rebuilt)
  }
}

fn check(folder: io.Folder, number: Int, rebuilt: Snapshot) {
  claim if succeeds { matches_original(folder, number, rebuilt) }

  if rebuilt.id() != original_id(folder, number) { fail Damage { number, flaw: :mismatched } }
}

// Fails unless the result matches the original, and so do the earlier snapshots whose numbers are
// in `also`. Other damage on the way is passed over, so that as much as possible can be recovered.
pub fn rebuild(folder: io.Folder, last: Int, also: Set<Int> = Set()) -> Snapshot {
  claim if succeeds { matches_original(folder, last, result) }

  var snapshot = read_base(folder)
  for previous in 0..last {
    if also.has(previous) { check(folder, previous, snapshot) }
    snapshot = read_journal(folder, previous + 1, snapshot).apply(snapshot)
  }

  check(folder, last, snapshot)
  snapshot
}

// Rebuilds every snapshot up to number `last`, and fails at the first that doesn't match its
// original, or whose journal doesn't fit. `on_match` hears of the ones before that.
pub fn verify(folder: io.Folder, last: Int, on_match: fn(Int, Snapshot)) {
  var snapshot = read_base(folder)
  for number in 0..=last {
    if number > 0 {
      journal = read_journal(folder, number, snapshot)
      if not journal.fits(snapshot) { fail Damage { number, flaw: :misstated } }
      snapshot = journal.apply(snapshot)
    }

    check(folder, number, snapshot)
    on_match(number, snapshot)
  }
}

// A store that's open for adding to. It keeps other runs out until it's dropped.
pub type Writer {
  pub readonly folder: io.Folder,
  lock: io.Lock,
  pub readonly history: List<Id>,
  pub readonly latest: Snapshot?,
}
  // So the first file is a base copy, and every other is a journal.
  claim (@latest is none) == @history.is_empty()

// For a command that mustn't create the store, as `Writer.open` would.
pub fn exists(path: Path) -> Bool { io.exists(path) }

// Creates the folder if it's missing.
pub fn Writer.open(path: Path) -> Writer {
  claim before io.Folder.open_to_edit(opened) { opened == path }

  // The next journal starts from the last stored snapshot, which has matched its original.
  claim if succeeds {
    any last_number(from) returned last {
      identical(from, result.folder) and result.history.size == (last else -1) + 1
    }
  }

  claim if succeeds and result.latest is some(latest) {
    matches_original(result.folder, result.history.size - 1, latest)
  }

  io.make_folders(path)
  folder = io.Folder.open_to_edit(path)
  lock = folder.lock()

  // A run that was killed may have left a file that isn't durable yet, and this one relies on it.
  folder.sync()

  last = last_number(folder) else return Writer { folder, lock, history: [], latest: none }
  latest = rebuild(folder, last)
  var history = List<Id>()
  for number in 0..=last { history.push(original_id(folder, number)) }
  Writer { folder, lock, history, latest }
}

// `open` only checks the latest snapshot against its original, since checking them all is slow.
// This checks the earlier ones that have these serials.
pub fn Writer.check_history(self, doubted: Set<Serial>) {
  var numbers = Set<Int>()
  for number in 0..@history.size - 1 {
    if doubted.has(@history[number].serial) { numbers.add(number) }
  }

  if numbers.keys().max() is some(last) { _ = rebuild(@folder, last, also: numbers) }
}

// Saves the base copy or the next journal, and returns its number.
pub fn Writer.append(edit self, take snapshot: Snapshot, take id: Id) -> Int {
  proved require if @latest is some(latest) { is_newer(snapshot.serial, latest.serial) }
  proved require id.identifies(snapshot)
  claim if succeeds {
    identical(@latest, some(old snapshot))
      and @history == old @history + [old id]
      and result == old @history.size
  }

  // It saves one file, under the next name, and that file reads back as this snapshot.
  claim before io.Folder.save_new(folder, name, content, _, _) {
    identical(folder, old @folder)
      and name == file_name(old @history.size)
      and stores(content, old @latest, old snapshot)
  }

  claim if succeeds { io.Folder.save_new returned _ }
  claim io.Folder.save_new.calls.size <= 1

  number = @history.size
  @folder.save_new(file_name(number), file_text(@latest, snapshot, id))
  @history.push(id)
  @latest = snapshot
  number
}
