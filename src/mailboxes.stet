// Reads the messages of an mbox file.
import crc
import io
import system
import extra/mbox

pub type Mailbox { file: io.File }

pub data MailboxChanged {}

pub MailboxChanged is Shown {
  fn text(self) -> LogLine {
    "the mailbox was rewritten while it was being read, so run this again"
  }
}

// A message is read twice, so that the whole mailbox needn't be in memory. A pipe can't do that.
pub fn Mailbox.open(path: Path) -> Mailbox {
  file = io.open(path)
  kind = file.stat().kind
  if kind is :folder { fail file.error(:is_folder) }
  if kind is not :file { fail file.error(:not_file) }
  Mailbox { file }
}

fn new_reader() -> mbox.Reader {
  var reader = mbox.Reader.new()
  reader.max_message_bytes = system.no_limit
  reader
}

// `message` is what the reader made of the file's bytes from `offset` to `end`. A mail program may
// keep its own data in the first message, but any sender can write the header that marks it.
pub data Entry { message: [u8], offset: Size, end: Size, is_marked_as_folder_data: Bool }

// Passes each message to `visit` in order. It fails at the end if the file was rewritten meanwhile,
// since a message may then have been garbled or missed. New mail may be added at any time.
pub fn Mailbox.each_message<E>(self, visit: fn(Entry) fails E) {
  var input = @file.reader(), reader = new_reader(), checksum: u64 = 0
  loop {
    offset = reader.offset()
    message = reader.next(() => {
      chunk = try input.next()
      checksum = crc.crc64(checksum, chunk)
      chunk
    }) else break

    is_marked_as_folder_data = offset == 0 and message.is_folder_data()
    visit(Entry { message: message.bytes, offset, end: reader.offset(), is_marked_as_folder_data })
  }

  if @checksum_up_to(input.position()) != checksum { fail MailboxChanged {} }
}

// Reads a message again, without taking the `>` off its `>From ` lines.
pub fn Mailbox.message_as_quoted(self, entry: Entry) -> List<u8> {
  var input = @file.reader(at: entry.offset, max_bytes: entry.end - entry.offset)
  var reader = new_reader()
  reader.keeps_quoting = true
  again = reader.next(() => input.next()) catch mbox.FormatError(_) { none }
  (take again else fail MailboxChanged {}).bytes
}

fn Mailbox.checksum_up_to(self, end: Size) -> u64 {
  var checksum: u64 = 0
  @file.read_with(max_bytes: end, chunk => { checksum = crc.crc64(checksum, chunk) })
  checksum
}

// Returns none if no message begins there any more.
pub fn Mailbox.message_at(self, offset: Size) -> List<u8>? {
  var input = @file.reader(at: offset), reader = new_reader()
  message = reader.next(() => input.next()) catch mbox.FormatError(_) { return none }
  (try message).bytes
}
