// Remembers which mail was refused for its serial.
//
// Refused mail stays in the mailbox, and as the registry's serial moves on, an ambiguous or older
// one comes to look newer. A later run would then apply it, and refuse all the real snapshots.
import codec
import io
import sha256
import ./mail { Origin }
import ./snapshots { Id }

// The reason for each refusal, by `key`.
pub type Refusals = Map<Text, Text>

// This leaves out the mail's position and its other headers, which mail programs change. A snapshot
// that's sent again in a new mail gets a new key, so it's judged afresh.
pub fn key(origin: Origin, id: Id) -> Text {
  codec.hex(sha256.sha256("{id.digest}\n{origin.message_id else ""}\n{origin.date else ""}"))
}

pub const file_name = "refused"

pub fn load(folder: Path) -> Refusals {
  text = io.read_text("{folder}/{file_name}") catch io.Error { reason: :missing, .. } { "" }
  var refusals = Refusals()
  for line in text.lines() {
    if line.cut(' ') is (mail_key, some(reason)) { refusals[mail_key] = reason }
  }

  refusals
}

// The caller has to hold the store's lock from `load` until now.
pub fn save(folder: Path, refusals: Refusals) {
  text = refusals.map((mail_key, reason) => "{mail_key} {reason}\n").join("")

  // A Folder follows no link, so one that leads to the base copy or a journal can't harm it.
  io.Folder.open_to_edit(folder).save(file_name, text)
}
