// Decides whether a mail can be read, and finds its snapshots.
import extra/mime
import ./mailboxes { Entry, Mailbox, MailboxChanged }
import ./separators { has_start_of_mail }
import ./snapshots

// Why a mail can't be read. Any of these may be hiding a snapshot, so the mail can't be ignored.
pub type Unreadable =
  | contains_another
  | bad_structure(mime.RecoverableError)
  | bad_encoding(mime.DecodeError)
  | too_many_files
  | only_other_files  // One of them may be a snapshot in a form that isn't read, such as gzip.

pub Unreadable is Shown {
  fn text(self) -> LogLine {
    damage: LogLine = match self {
      :only_other_files => return "none of its attachments is a snapshot"
      :contains_another => "it seems to contain another mail"
      :bad_structure(problem) => "{problem}"
      :bad_encoding(problem) => "{problem}"
      :too_many_files => "it has too many files for the size of its header"
    }

    "it's damaged: {damage}"
  }
}

// Returns the decoded attachments that are meant as snapshots, or fails with `Unreadable`. So the
// list is only empty for a mail that's safe to ignore.
pub fn read(mailbox: Mailbox, entry: Entry) -> List<List<u8>> {
  if seems_to_contain_another(mailbox, entry) { fail Unreadable.contains_another }
  snapshot_files(entry.message)
}

// The part of `read` that needs just the message. The first check that fails gives the reason.
pub fn snapshot_files(message: [u8]) -> List<List<u8>> {
  root = parse_structure(message)

  // This has to come before the attachments are listed, since that's what takes the memory.
  check_repeated_bytes(bytes_repeated_for_uuencode(root))

  files = root.attachments().filter_map(attachment => snapshot_in(attachment))
  check_text_hides_no_part(root)
  if files.is_empty() { check_attachments_are_harmless(root) }
  check_repeated_bytes(bytes_repeated_for_snapshots(root.headers, files.size))
  files
}

// Returns none for an attachment that's plainly something else.
fn snapshot_in(attachment: mime.Part) -> List<u8>? {
  content = attachment.decoded_body_strict() catch e { fail Unreadable.bad_encoding(e) }
  if snapshots.is_snapshot(content) { return content }
  if is_header_broken_off(attachment) { fail Unreadable.bad_structure(:stray_line) }
  none
}

fn check_attachments_are_harmless(root: mime.Part) {
  if not root.attachments().all(part => is_picture_or_signature(part)) {
    fail Unreadable.only_other_files
  }
}

fn is_picture_or_signature(part: mime.Part) -> Bool {
  match part.headers.content_type() {
    "application/pgp-signature" => true
    "application/pkcs7-signature" | "application/x-pkcs7-signature" => true
    other => other.starts_with("image/")
  }
}

// ## Damage

// Whether a mail seems to begin below this one's header, as when a delivery was cut in mid-line and
// the next was appended.
fn seems_to_contain_another(mailbox: Mailbox, entry: Entry) -> Bool {
  if not has_start_of_mail(entry.message) { return false }

  // A line that begins with `>` in the file doesn't count, but `entry.message` may have lost that.
  quoted = mailbox.message_as_quoted(entry)

  // The quoted header can't be parsed to find its end, since one that begins `>From ` would seem to
  // be empty. Quoting moves the bytes but not the lines, so skip as many as the unquoted one has.
  header_lines = mime.Headers.parse(entry.message).raw.count(c => c == '\n')
  var body = quoted[..]
  for _ in 0..header_lines { body = body.cut('\n').1 else fail MailboxChanged {} }
  has_start_of_mail(body)
}

// A badly wrapped header is common, so a stray line is only damage where it may hide a snapshot.
// `snapshot_in` and `check_text_hides_no_part` look for that.
fn parse_structure(message: [u8]) -> mime.Part {
  (root, problems) = mime.parse(message, mime.Limits {})
  if problems.first_where(problem => problem is not :stray_line) is some(problem) {
    fail Unreadable.bad_structure(problem)
  }

  root
}

// If a header broke off before it said what its part is, that part passes for the mail's text.
fn check_text_hides_no_part(root: mime.Part) {
  for part in root.body_parts("text/plain") {
    if is_header_broken_off(part) and part.body.split('\n').any(line => is_content_field(line)) {
      fail Unreadable.bad_structure(:stray_line)
    }
  }
}

// Whether the header stopped short of a blank line, so that the body may begin with the rest of it.
fn is_header_broken_off(part: mime.Part) -> Bool {
  header = part.headers.raw
  is_ended =
    header == "\n" or header == "\r\n" or header.ends_with("\n\n") or header.ends_with("\n\r\n")
  not is_ended and not part.body.is_empty()
}

fn is_content_field(line: [u8]) -> Bool { line.lower_ascii().starts_with("content-") }

// ## Limits on size

// Some of a header is copied or hashed again for each file, so a small mail could take gigabytes.
const max_repeated_bytes = 20_000_000

// A uuencoded file takes some memory even under an empty header.
const min_bytes_per_file = 200

fn check_repeated_bytes(size: i128) {
  if size > max_repeated_bytes { fail Unreadable.too_many_files }
}

// The MIME library splits plain text at each uuencoded file, and copies its header for each piece.
fn bytes_repeated_for_uuencode(part: mime.Part) -> i128 {
  if part.is_multipart {
    return part.parts.sum(inner => bytes_repeated_for_uuencode(inner))
  }

  if not part.body.contains("begin ") or part.headers.content_type() != "text/plain" { return 0 }

  var files = 0
  for line in part.body.split('\n') {
    if line.starts_with("begin ") { files += 1 }
  }

  i128(files) * max(part.headers.raw.size, min_bytes_per_file)
}

// The headers in an Origin go into the key and the report of each of the mail's snapshots.
fn bytes_repeated_for_snapshots(headers: mime.Headers, count: Size) -> i128 {
  names = ["from", "subject", "date", "message-id"]
  i128(count) * names.sum(name => headers.get(name)?.size else 0)
}
