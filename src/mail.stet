// Finds the snapshots in one email, and names the email in reports.
import extra/mime
import ./snapshots

// What an administrator needs to find a mail. `number` counts from 1 in the mailbox.
pub data Origin { number: Int, from: Text?, subject: Text?, date: Text?, message_id: Text? }

pub Origin is Shown {
  fn text(self) -> LogLine {
    var line: LogLine = "mail {@number}"
    if @from is some(from) { line = "{line} from {from}" }
    if @subject is some(subject) { line = "{line} subject {subject}" }
    if @date is some(date) { line = "{line} date {date}" }
    if @message_id is some(id) { line = "{line} id {id}" }
    line
  }
}

pub fn origin(number: Int, message: [u8]) -> Origin {
  headers = mime.Headers.parse(message)
  Origin {
    number,
    from: headers.get_text("from"),
    subject: headers.get_text("subject"),
    date: headers.get_text("date"),
    message_id: headers.get_text("message-id"),
  }
}

// Returns the decoded attachments that are meant as snapshots. It fails for a damaged mail, since
// the damage may be hiding one.
pub fn snapshot_files(message: [u8]) -> List<List<u8>> {
  (root, problems) = mime.parse(message, mime.Limits {})

  // A badly wrapped header is common, and a snapshot has its own first and last lines.
  if problems.first_where(problem => problem is not :stray_line) is some(problem) { fail problem }

  var files = List<List<u8>>()
  for attachment in root.attachments() {
    content = attachment.decoded_body_strict()
    if snapshots.is_snapshot(content) { files.push(content) }
  }

  files
}
