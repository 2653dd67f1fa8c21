import io
import system { FakeDisk }
import ./arrivals { Arrival }
import ./helpers/sample_mail { attachment, entry, in_mailbox, multipart, snapshot }
import ./snapshots { Snapshot }

with Fs, Disk, FileInfo, FileControl = FakeDisk.new()

fn read_again(mailbox: Mailbox, arrival: Arrival) -> Snapshot? {
  var second_reading = SecondReading.new([arrival])
  second_reading.read(mailbox, arrival)
}

test "a mailbox that's rewritten between the two readings is noticed" {
  first = entry("a", 1, "x 1")
  second = entry("b", 2, "x 2")
  io.save("mail", first + second)
  mailbox = Mailbox.open("mail")
  arrival = survey_mailbox(mailbox).arrivals[1]
  expect read_again(mailbox, arrival) == snapshots.parse(snapshot(2, "x 2"))

  file = io.open_to_write("mail")
  file.resize(0)
  file.add(
    each(
      first,
      second + first,
      first + entry("b", 2, "x 9"),
      "\n\n\n" + second + first,
      first + second[..second.size - 20],
      first + entry("b", 2, "x 1;x 2"),
    )
  )
  expect read_again(mailbox, arrival) is none
}

test "a mailbox that's rewritten during the first reading is noticed" {
  // These are too long to be read all at once.
  entries = [1, 2, 3].map(serial => entry("m{serial}", serial, "x {"y".repeat(200_000)}"))
  io.save("mail", entries.join(""))
  mailbox = Mailbox.open("mail")
  expect mailbox.each_message(found => {
    if found.offset == 0 {
      io.open_to_write("mail").write_at(0, entries.join("").replace("<m1@", "<m1.marked@"))
    }
  }) fails MailboxChanged {}
}

// For each serial from 0 up, the mail that has its snapshot.
type Layout = List<MailNumber> where it.size <= 30
type MailNumber = Int where 0 <= it < 3

test "the mailbox is read no more often for having more snapshots in a mail" (layout: Layout) {
  var parts = List.filled(3, List<Text>())
  for serial, number in layout {
    parts[number].push(attachment("7bit", snapshot(serial, "x {serial}")))
  }

  io.save("mail", parts.map(files => in_mailbox(multipart("m", files))).join(""))
  expect run("db", "mail") == Totals { stored: layout.size }

  // A mailbox this small takes two reads to go through, to check, or to find a mail again.
  reads = Disk.read_at.calls.size + Disk.read_at_yielding.calls.size
  expect 0 < reads <= 2 * (2 + parts.size)
  for serial in 0..layout.size {
    expect store.rebuild(io.Folder.open_to_read("db"), serial).render()
      == snapshot(serial, "x {serial}")
  }
}
