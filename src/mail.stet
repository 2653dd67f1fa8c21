// Finds the snapshots in one email.
import extra/mime
import ./snapshots

pub data UnreadableAttachments {}

pub data TooManyFiles {}

pub TooManyFiles is Shown {
  fn text(self) -> LogLine { "it has too many files for the size of its header" }
}

// Some of a header is copied or hashed again for each file, so a small mail could take gigabytes.
const max_repeated_bytes = 20_000_000

// A uuencoded file takes some memory even under an empty header.
const min_bytes_per_file = 200

// The MIME library splits plain text at each uuencoded file, and copies its header for each piece.
fn bytes_repeated_for_uuencode(part: mime.Part) -> i128 {
  if part.is_multipart {
    return part.parts.sum(inner => bytes_repeated_for_uuencode(inner))
  }

  if not part.body.contains("begin ") or part.headers.content_type() != "text/plain" { return 0 }

  var files = 0
  for line in part.body.split('\n') {
    if line.starts_with("begin ") { files += 1 }
  }

  i128(files) * max(part.headers.raw.size, min_bytes_per_file)
}

// The headers in an Origin go into the key and the report of each of the mail's snapshots.
fn bytes_repeated_for_snapshots(headers: mime.Headers, count: Size) -> i128 {
  names = ["from", "subject", "date", "message-id"]
  i128(count) * names.sum(name => headers.get(name)?.size else 0)
}

// Returns the decoded attachments that are meant as snapshots. It's only empty for a mail that's
// safe to ignore. So it fails for a damaged mail, since the damage may be hiding a snapshot, and
// for one that has no snapshot but another file, which may be one in a form that can't be read.
pub fn snapshot_files(message: [u8]) -> List<List<u8>> {
  (root, problems) = mime.parse(message, mime.Limits {})

  // A badly wrapped header is common, so a stray line is only damage where it may hide a snapshot.
  if problems.first_where(problem => problem is not :stray_line) is some(problem) { fail problem }
  if bytes_repeated_for_uuencode(root) > max_repeated_bytes { fail TooManyFiles {} }

  var files = List<List<u8>>()
  for attachment in root.attachments() {
    content = attachment.decoded_body_strict()
    if snapshots.is_snapshot(content) {
      files.push(content)
    } else if is_header_broken_off(attachment) {
      fail mime.RecoverableError.stray_line
    }
  }

  // If a header broke off before it said what its part is, that part passes for the mail's text.
  for part in root.body_parts("text/plain") {
    if is_header_broken_off(part) and part.body.split('\n').any(line => is_content_field(line)) {
      fail mime.RecoverableError.stray_line
    }
  }

  if files.is_empty() and not root.attachments().all(part => is_picture_or_signature(part)) {
    fail UnreadableAttachments {}
  }

  if bytes_repeated_for_snapshots(root.headers, files.size) > max_repeated_bytes {
    fail TooManyFiles {}
  }

  files
}

fn is_picture_or_signature(part: mime.Part) -> Bool {
  match part.headers.content_type() {
    "application/pgp-signature" => true
    "application/pkcs7-signature" | "application/x-pkcs7-signature" => true
    other => other.starts_with("image/")
  }
}

// Whether the header stopped short of a blank line, so that the body may begin with the rest of it.
fn is_header_broken_off(part: mime.Part) -> Bool {
  header = part.headers.raw
  is_ended =
    header == "\n" or header == "\r\n" or header.ends_with("\n\n") or header.ends_with("\n\r\n")
  not is_ended and not part.body.is_empty()
}

fn is_content_field(line: [u8]) -> Bool { line.lower_ascii().starts_with("content-") }
