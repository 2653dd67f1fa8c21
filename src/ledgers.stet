// Remembers which mail was refused for its serial, which is held, and which trouble is known.
//
// Refused and held mail stays in the mailbox, and as the registry's serial moves on, an ambiguous
// or older one comes to look newer, and a distant one comes within the limits. A later run would
// then apply it, and refuse all the real snapshots.
import codec
import io
import sha256
import system
import ./origins { Origin }
import ./snapshots { Id }

// Each is kept in the store's file of the same name.
pub type Ledger = refused | held | known

// Each line of a ledger is a key, and then a text that only that ledger's users make sense of.
pub type Lines = Map<Text, Text>

// The reason for each hold, by `key`.
pub type Holds = Lines

// This leaves out the mail's position and its other headers, which mail programs change. A snapshot
// that's sent again in a new mail gets a new key, so it's judged afresh.
pub fn key(origin: Origin, id: Id) -> Text {
  codec.hex(sha256.sha256("{id.digest}\n{origin.message_id else ""}\n{origin.date else ""}"))
}

// Whether it's written as a SHA-256 is. Each line's key is one, and so is a snapshot's digest.
pub fn is_sha256(text: Str) -> Bool {
  text.size == 64 and text.bytes.all(c => c is '0'..='9' | 'a'..='f')
}

pub data BadLine { ledger: Ledger, number: Int }

pub BadLine is Shown {
  fn text(self) -> LogLine {
    name = system.unquoted_line("\"{@ledger.name}\"")
    "line {@number} of the store's file {name} isn't a key and a reason"
  }
}

// A line that can't be read may have been a refusal or a hold, or the file may be someone else's,
// which `save` would overwrite. So this fails for one, and for a link.
pub fn load(folder: io.Folder, ledger: Ledger) -> Lines {
  text = folder.read_text(ledger.name) catch io.Error { reason: :missing, .. } { "" }
  var lines = Lines()
  for index, line in text.lines() {
    if line.is_blank() { continue }
    (line_key, rest) = parse_line(line) else fail BadLine { ledger, number: index + 1 }
    lines[line_key] = rest
  }

  lines
}

fn parse_line(line: Str) -> (Str, Str)? {
  (line_key, some(rest)) = line.cut(' ') else return none
  if is_sha256(line_key) { (line_key, rest) } else { none }
}

// The caller has to hold the store's lock from `load` until now.
pub fn save(folder: io.Folder, ledger: Ledger, lines: Lines) {
  var text = ""
  for line_key, rest in lines { text.add("{line_key} {rest}\n") }

  // A Folder follows no link, so one that leads to the base copy or a journal can't harm it.
  folder.save(ledger.name, text)
}
