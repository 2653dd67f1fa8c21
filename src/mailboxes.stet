// Reads the messages of an mbox file.
import io
import system
import extra/mbox

pub type Mailbox { file: io.File }

// A message is read twice, so that only one is in memory at a time. A pipe can't do that.
pub fn Mailbox.open(path: Path) -> Mailbox {
  file = io.open(path)
  kind = file.stat().kind
  if kind is :folder { fail file.error(:is_folder) }
  if kind is not :file { fail file.error(:not_file) }
  Mailbox { file }
}

fn new_reader() -> mbox.Reader {
  var reader = mbox.Reader.new()
  reader.max_message_bytes = system.no_limit
  reader
}

// Passes each message to `visit` in order, with its offset in the file.
pub fn Mailbox.each_message<E>(self, visit: fn([u8], Size) fails E) {
  var input = @file.reader(), reader = new_reader()
  loop {
    offset = reader.offset()
    message = reader.next(() => input.next()) else return
    if not message.is_folder_data() { visit(message.bytes, offset) }
  }
}

// Returns none if no message begins there any more.
pub fn Mailbox.message_at(self, offset: Size) -> List<u8>? {
  var input = @file.reader(at: offset), reader = new_reader()
  message = reader.next(() => input.next()) catch mbox.FormatError(_) { return none }
  (try message).bytes
}
