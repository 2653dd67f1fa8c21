// Names a mail in reports.
import extra/mime

// What an administrator needs to find a mail. `number` counts from 1 in the mailbox.
pub data Origin { number: Int, from: Text?, subject: Text?, date: Text?, message_id: Text? }

pub Origin is Shown {
  fn text(self) -> LogLine {
    var line: LogLine = "mail {@number}"
    if @from is some(from) { line = "{line} from {from}" }
    if @subject is some(subject) { line = "{line} subject {subject}" }
    if @date is some(date) { line = "{line} date {date}" }
    if @message_id is some(id) { line = "{line} id {id}" }
    line
  }
}

pub fn origin(number: Int, message: [u8]) -> Origin {
  headers = mime.Headers.parse(message)
  Origin {
    number,
    from: headers.get_text("from"),
    subject: headers.get_text("subject"),
    date: headers.get_text("date"),
    message_id: headers.get_text("message-id"),
  }
}
