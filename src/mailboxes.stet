// Reads the messages of an mbox file.
import crc
import io
import system
import extra/mbox
import extra/mime
import ./mail
import ./separators { has_start_of_mail }

pub type Mailbox { file: io.File }

pub data MailboxChanged {}

pub MailboxChanged is Shown {
  fn text(self) -> LogLine {
    "the mailbox was rewritten while it was being read, so run this again"
  }
}

// A message is read twice, so that the whole mailbox needn't be in memory. A pipe can't do that.
pub fn Mailbox.open(path: Path) -> Mailbox {
  file = io.open(path)
  kind = file.stat().kind
  if kind is :folder { fail file.error(:is_folder) }
  if kind is not :file { fail file.error(:not_file) }
  Mailbox { file }
}

fn new_reader() -> mbox.Reader {
  var reader = mbox.Reader.new()
  reader.max_message_bytes = system.no_limit
  reader
}

// A mail program may keep its own data in the first message. Any sender can write the header that
// marks it, so one that may have a snapshot is still mail.
fn is_folder_data(message: mbox.Message, offset: Size) -> Bool {
  offset == 0
    and message.is_folder_data()
    and (mail.snapshot_files(message.bytes) catch _ { return false }).is_empty()
}

// A message, and its offset in the file.
pub data Entry { message: [u8], offset: Size, seems_to_contain_another: Bool }

// Passes each message to `visit` in order. It fails at the end if the file was rewritten meanwhile,
// since a message may then have been garbled or missed. New mail may be added at any time.
pub fn Mailbox.each_message<E>(self, visit: fn(Entry) fails E) {
  var input = @file.reader(), reader = new_reader(), checksum: u64 = 0
  loop {
    offset = reader.offset()
    message = reader.next(() => {
      chunk = try input.next()
      checksum = crc.crc64(checksum, chunk)
      chunk
    }) else break

    seems_to_contain_another = @seems_to_contain_another(message.bytes, offset, reader.offset())
    if seems_to_contain_another or not is_folder_data(message, offset) {
      visit(Entry { message: message.bytes, offset, seems_to_contain_another })
    }
  }

  if @checksum_up_to(input.position()) != checksum { fail MailboxChanged {} }
}

// `message` is what the reader made of the file's bytes from `start` to `end`.
fn Mailbox.seems_to_contain_another(self, message: [u8], start: Size, end: Size) -> Bool {
  if not has_start_of_mail(message) { return false }

  // A line that's quoted in the file doesn't count, but the reader may have removed its `>`.
  var input = @file.reader(at: start, max_bytes: end - start), reader = new_reader()
  reader.keeps_quoting = true
  again = reader.next(() => input.next()) catch mbox.FormatError(_) { none }
  quoted = again else fail MailboxChanged {}

  header_lines = mime.Headers.parse(message).raw.count(c => c == '\n')
  var body = quoted.bytes[..]
  for _ in 0..header_lines { body = body.cut('\n').1 else fail MailboxChanged {} }
  has_start_of_mail(body)
}

fn Mailbox.checksum_up_to(self, end: Size) -> u64 {
  var checksum: u64 = 0
  @file.read_with(max_bytes: end, chunk => { checksum = crc.crc64(checksum, chunk) })
  checksum
}

// Returns none if no message begins there any more.
pub fn Mailbox.message_at(self, offset: Size) -> List<u8>? {
  var input = @file.reader(at: offset), reader = new_reader()
  message = reader.next(() => input.next()) catch mbox.FormatError(_) { return none }
  (try message).bytes
}
