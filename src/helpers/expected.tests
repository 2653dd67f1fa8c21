// Spells out what the tests expect the program to print.
import server/scenarios { CommandResult }
import ./sample_mail { digest, snapshot }

// How a report names the mail that `entry` made with this name.
pub fn named(number: Int, name: Str) -> Text { "mail {number} id \"<{name}@registry.example>\"" }

// How a report names the mail that `entry_from` made.
pub fn named_from(number: Int, from: Str, name: Str) -> Text {
  "mail {number} from \"{from}\" id \"<{name}@registry.example>\""
}

pub fn stored(serial: Int, number: Int, mail: Str) -> Text {
  file = if number == 0 { "base" } else { "journal-{number.zero_pad(6)}" }
  "stored serial {serial} as {file}: {mail}\n"
}

pub fn refused(mail: Str, reason: Str) -> Text { "refused {mail}: {reason}\n" }

pub fn held(mail: Str, serial: Int, records: Str, reason: Str) -> Text {
  "held {mail}: serial {serial} {reason}, sha256 {digest(serial, records)}\n"
}

pub fn ignored(mail: Str) -> Text { "ignored {mail}: no snapshot is attached\n" }

// The reasons for refusing or holding a mail that several tests expect.
pub const cut_short = "its snapshot is malformed: it stops before \"end of snapshot\""
pub const no_snapshot = "none of its attachments is a snapshot"

pub const bad_encoding =
  "it's damaged: \"a part's Base64, quoted-printable or uuencode is damaged\""

pub const contains_another = "it's damaged: it seems to contain another mail"
pub const reused = "serial 10 has already been used for different records"
pub const unlisted = "has an unlisted sender"

pub fn start_or_end(line_number: Int) -> Text {
  "its snapshot is malformed: line {line_number} looks like the start or the end of a snapshot"
}

pub fn printed(serial: Int, records: Str) -> CommandResult {
  CommandResult { stdout: snapshot(serial, records) }
}

pub fn failed(exit_code: u8, reason: Str) -> CommandResult {
  CommandResult { exit_code, stderr: "journaler: {reason}\n" }
}

pub fn damaged(reason: Str) -> CommandResult { failed(3, "the store is damaged: {reason}") }

pub fn not_held() -> CommandResult {
  failed(2, "that snapshot isn't held, or isn't in this mailbox")
}
