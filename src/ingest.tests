import io
import system { FakeDisk }
import ./helpers/sample_mail { attachment, in_mailbox, multipart, snapshot }

with Fs, Disk, FileInfo, FileControl = FakeDisk.new()

// For each serial from 0 up, the mail that has its snapshot.
type Layout = List<MailNumber> where it.size <= 30
type MailNumber = Int where 0 <= it < 3

test "the mailbox is read no more often for having more snapshots in a mail" (layout: Layout) {
  var parts = List.filled(3, List<Text>())
  for serial, number in layout {
    parts[number].push(attachment("7bit", snapshot(serial, "x {serial}")))
  }

  io.save("mail", parts.map(files => in_mailbox(multipart("m", files))).join(""))
  expect run("db", "mail") == Totals { stored: layout.size }

  // A mailbox this small takes two reads to go through, to check, or to find a mail again.
  reads = Disk.read_at.calls.size + Disk.read_at_yielding.calls.size
  expect 0 < reads <= 2 * (2 + parts.size)
  for serial in 0..layout.size {
    expect store.rebuild(io.Folder.open_to_read("db"), serial).render()
      == snapshot(serial, "x {serial}")
  }
}
