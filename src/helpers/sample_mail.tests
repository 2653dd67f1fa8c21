// Builds the mail that the tests read.
import codec
import sha256

// `records` has a semicolon between one record and the next.
pub fn snapshot(serial: Int, records: Str) -> Text {
  lines = if records.is_empty() { "" } else { "{records.replace(";", "\n")}\n" }
  "serial {serial}\n{lines}end of snapshot\n"
}

pub fn attachment(encoding: Str, body: Str) -> Text {
  "Content-Disposition: attachment; filename=registry.txt\n"
    + "Content-Transfer-Encoding: {encoding}\n\n{body}"
}

pub fn typed_attachment(content_type: Str, file: [u8]) -> Text {
  "Content-Type: {content_type}\n{attachment("base64", codec.base64(file))}"
}

// A message with a covering note, and then these parts.
pub fn multipart(name: Str, parts: [Text]) -> Text {
  var text = "Message-ID: <{name}@registry.example>\n"
  text.add("Content-Type: multipart/mixed; boundary=cut\n\n--cut\n\nserial numbers wrap\n")
  for part in parts { text.add("--cut\n{part}\n") }
  text + "--cut--\n"
}

pub fn message(name: Str, file: Str) -> Text {
  multipart(name, [attachment("base64", codec.base64(file))])
}

// An mbox file's entry for a mail with one snapshot. Join these to make a mailbox.
pub fn entry(name: Str, serial: Int, records: Str) -> Text {
  in_mailbox(message(name, snapshot(serial, records)))
}

pub fn entry_from(from: Str, name: Str, serial: Int, records: Str) -> Text {
  in_mailbox("From: {from}\n{message(name, snapshot(serial, records))}")
}

// The records have to be sorted.
pub fn digest(serial: Int, records: Str) -> Text {
  codec.hex(sha256.sha256(snapshot(serial, records)))
}

pub fn in_mailbox(text: Str) -> Text {
  "From ops@registry.example Thu Jan  7 06:00:00 2027\n{text}\n"
}

// Its snapshot lacks the closing line.
pub fn cut_entry(name: Str) -> Text { in_mailbox(message(name, "serial 12\na 2\n")) }

// With a limit of 33%, the second and the last two of these are held.
pub fn deleting_mail() -> List<Text> {
  [
    entry("a", 10, "a 1;b 1;c 1;d 1"),
    entry("b", 11, ""),
    entry("c", 11, "a 2;b 2;c 2"),
    entry("d", 12, "a 2;b 3;e 1"),
    entry("e", 13, "a 2;b 3;e 2"),
  ]
}

// Under `troubled_policy`, two of these are stored, one is held and two are refused.
pub fn troubled_mail() -> List<Text> {
  [
    entry("a", 10, "x 1"),
    entry("far", 5000, "x 2"),
    entry("rival", 10, "x 3"),
    cut_entry("cut"),
    entry("b", 11, "x 4"),
  ]
}

pub const troubled_policy = "max-jump 1000\n"

// This is `snapshot(2, "")`.
pub const uuencoded_snapshot = "begin 644 x\n9<V5R:6%L(#(*96YD(&]F('-N87!S:&]T\"@``\n`\nend\nt\n"
