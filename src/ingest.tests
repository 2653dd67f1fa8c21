import io
import system { FakeDisk }
import ./sample_mail { entry, snapshot }

with Fs, Disk, FileInfo, FileControl = FakeDisk.new()

test "a mailbox that's rewritten between the two readings is noticed" {
  first = entry("a", 1, "x 1")
  second = entry("b", 2, "x 2")
  io.save("mail", first + second)
  mailbox = Mailbox.open("mail")
  arrival = survey_mailbox(mailbox, store.Writer.open("db"), Refusals()).accepted[1]
  expect read_again(mailbox, arrival) == snapshots.parse(snapshot(2, "x 2"))

  file = io.open_to_write("mail")
  file.resize(0)
  file.add(
    each(
      first,
      second + first,
      first + entry("b", 2, "x 9"),
      "\n\n\n" + second + first,
      first + second[..second.size - 20],
      first + entry("b", 2, "x 1;x 2"),
    )
  )
  expect read_again(mailbox, arrival) is none
}

test "a mailbox that's rewritten during the first reading is noticed" {
  // These are too long to be read all at once.
  entries = [1, 2, 3].map(serial => entry("m{serial}", serial, "x {"y".repeat(200_000)}"))
  io.save("mail", entries.join(""))
  mailbox = Mailbox.open("mail")
  expect mailbox.each_message((_, offset) => {
    if offset == 0 {
      io.open_to_write("mail").write_at(0, entries.join("").replace("<m1@", "<m1.marked@"))
    }
  }) fails MailboxChanged {}
}
