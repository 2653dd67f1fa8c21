// Remembers which mail was refused for its serial, which is held, and which trouble is known.
//
// Refused and held mail stays in the mailbox, and as the registry's serial moves on, an ambiguous
// or older one comes to look newer, and a distant one comes within the limits. A later run would
// then apply it, and refuse all the real snapshots.
import codec
import io
import sha256
import system
import ./mail { Origin }
import ./serials
import ./snapshots { Id }

// Each is kept in the store's file of the same name.
pub type Ledger = refused | held | known

// The reason for each refusal or hold, by `key`. For known trouble, it's the line that reported it,
// by the key that src/reports.stet gives it.
pub type Reasons = Map<Text, Text>

// This leaves out the mail's position and its other headers, which mail programs change. A snapshot
// that's sent again in a new mail gets a new key, so it's judged afresh.
pub fn key(origin: Origin, id: Id) -> Text {
  codec.hex(sha256.sha256("{id.digest}\n{origin.message_id else ""}\n{origin.date else ""}"))
}

const rival_label = "; rests on serial "

// A refusal is saved before the run's snapshots are, and the run may never store them. So if one of
// those is in the way, the refusal names it as its rival.
pub fn with_rival(reason: Str, rival: Id) -> Text {
  "{reason}{rival_label}{rival.serial} sha256 {rival.digest}"
}

// The reason to report, and any rival. If that's garbled, there's none, so the refusal stands.
pub fn split_refusal(text: Str) -> (Str, Id?) {
  (reason, some(rest)) = text.cut_text(rival_label) else return (text, none)
  (digits, some(digest)) = rest.cut_text(" sha256 ") else return (text, none)
  serial = serials.parse(digits) else return (text, none)
  if is_key(digest) { (reason, Id { serial, digest }) } else { (text, none) }
}

fn is_key(text: Str) -> Bool {
  text.size == 64 and text.bytes.all(c => c is '0'..='9' | 'a'..='f')
}

pub data BadLine { ledger: Ledger, number: Int }

pub BadLine is Shown {
  fn text(self) -> LogLine {
    name = system.unquoted_line("\"{@ledger.name}\"")
    "line {@number} of the store's file {name} isn't a key and a reason"
  }
}

// A line that can't be read may have been a refusal or a hold, or the file may be someone else's,
// which `save` would overwrite. So this fails for one, and for a link.
pub fn load(folder: io.Folder, ledger: Ledger) -> Reasons {
  text = folder.read_text(ledger.name) catch io.Error { reason: :missing, .. } { "" }
  var reasons = Reasons()
  for index, line in text.lines() {
    if line.is_blank() { continue }
    (mail_key, reason) = parse_line(line) else fail BadLine { ledger, number: index + 1 }
    reasons[mail_key] = reason
  }

  reasons
}

fn parse_line(line: Str) -> (Str, Str)? {
  (mail_key, some(reason)) = line.cut(' ') else return none
  if is_key(mail_key) { (mail_key, reason) } else { none }
}

// The caller has to hold the store's lock from `load` until now.
pub fn save(folder: io.Folder, ledger: Ledger, reasons: Reasons) {
  text = reasons.map((mail_key, reason) => "{mail_key} {reason}\n").join("")

  // A Folder follows no link, so one that leads to the base copy or a journal can't harm it.
  folder.save(ledger.name, text)
}
