import io
import system { FakeDisk }
import tasks
import ./helpers/sample_mail { attachment, entry, in_mailbox, multipart, uuencoded_snapshot }
import ./helpers/stores { parsed_snapshot }

with Fs, Disk, FileInfo, FileControl = FakeDisk.new()

// Surveys a good mail and then these, and fails the test if that takes too much memory. Returns
// how many snapshots those have, and what's said of each mail that can't be read.
fn survey_in_limited_memory(mails: [Text], megabytes: Size = 200) -> (Int, List<Text>) {
  Fs.write_file("mail", entry("good", 1, "a 1") + mails.map(text => in_mailbox(text)).join(""))
  tasks.isolated(limits: tasks.Limits { memory: megabytes * 1_000_000 }, () => {
    survey = survey_mailbox(Mailbox.open("mail"))
    expect survey.findings[0] is :snapshot(0)
    reports = survey.findings.filter_map(finding => {
      :unreadable(origin, reason) = finding else return none
      "{origin.value}: {reason}"
    })

    (survey.arrivals.size - 1, reports)
  })
}

const junk_file = "begin 644 x\n#86)C\n`\nend\nt\n"

fn padding(line_count: Size) -> Text { "X-Pad: {"0".repeat(92)}\n".repeat(line_count) }

const too_much = "it's damaged: it has too many files for the size of its header"

test "a mail with a long header and many uuencoded files is refused, in little memory" {
  junk = "Message-ID: junk\n{padding(900)}\n{junk_file.repeat(each(20_000, 200_000))}"
  expect survey_in_limited_memory([junk]) == (0, ["mail 2 id junk: {too_much}"])
}

// What may make a header long.
type Bulk = padding | tiny_fields | parameter | from | subject | date | message_id

fn long_header(bulk: Bulk, size: Size) -> Text {
  long = "x".repeat(size)
  match bulk {
    :padding => padding(size / 100)
    :tiny_fields => "a:\n".repeat(size / 3)
    :parameter => "Content-Disposition: inline; x={long}\n"
    :from => "From: {long}@r\n"
    :subject => "Subject: {long}\n"
    :date => "Date: {long}\n"
    :message_id => "Message-ID: {long}\n"
  }
}

// What a mail may have thousands of.
type Item = junk | unclosed_junk | junk_in_part | uuencoded_snapshot | snapshot | malformed | note

fn mail_of_many(header: Str, item: Item, count: Size) -> Text {
  parts = List.filled(count, match item {
    :junk => return "{header}\n{junk_file.repeat(count)}"
    :unclosed_junk => return "{header}\n{"begin 644 x\n#86)C\nt\n".repeat(count)}"
    :junk_in_part => return multipart("m", ["{header}\n{junk_file.repeat(count)}"])
    :uuencoded_snapshot => return "{header}\n{uuencoded_snapshot.repeat(count)}"
    :snapshot => attachment("7bit", "serial 2\nend of snapshot\n")
    :malformed => attachment("7bit", "serial 2\n")
    :note => "\nhello"
  })

  header + multipart("m", parts)
}

test "no mail takes memory for its header over and over, whatever it has many of" {
  set_time_limit(120s)
  bulk = each(Bulk.all)
  item = each(Item.all)

  // The second is for mails that each stay within any limit on one.
  (mail_count, header_size, item_count) = each((1, 200_000, 3_000), (20, 30_000, 100))
  text = mail_of_many(long_header(bulk, header_size), item, item_count)
  (snapshots, _) = survey_in_limited_memory(List.filled(mail_count, text), megabytes: 50)
  if mail_count > 1 and item is :snapshot | :uuencoded_snapshot {
    expect snapshots == mail_count * item_count
  }
}

test "a mail may reach the limit on uuencoded files, but not pass it" {
  (header, most) = each(("{padding(999)}X: {"x".repeat(95)}\n\n", 200), ("\n", 100_000))
  files = junk_file.repeat(most - 1) + uuencoded_snapshot
  expect survey_in_limited_memory([header + files]) == (1, [])
  expect survey_in_limited_memory([header + junk_file + files]) == (0, ["mail 2: {too_much}"])
}

test "a mail may reach the limit on snapshots, but not pass it" {
  header = "{each("From", "Subject", "Date", "Message-ID")}: {"x".repeat(100_000)}\n"
  file = attachment("7bit", "serial 2\nend of snapshot\n")
  mails =
    [200, 201].map(count => multipart("m", List.filled(count, file)).replace("Message-", "Old-"))
  (snapshots, reports) = survey_in_limited_memory(mails.map(text => header + text))
  expect snapshots == 200 and reports.size == 1 and reports[0].ends_with(too_much)
}

fn read_again(mailbox: Mailbox, arrival: Arrival) -> Snapshot? {
  var second_reading = SecondReading.new([arrival])
  second_reading.read(mailbox, arrival)
}

test "a mailbox that's rewritten between the two readings is noticed" {
  first = entry("a", 1, "x 1")
  second = entry("b", 2, "x 2")
  io.save("mail", first + second)
  mailbox = Mailbox.open("mail")
  arrival = survey_mailbox(mailbox).arrivals[1]
  expect read_again(mailbox, arrival) == parsed_snapshot(2, "x 2")

  file = io.open_to_write("mail")
  file.resize(0)
  file.add(
    each(
      first,
      second + first,
      first + entry("b", 2, "x 9"),
      "\n\n\n" + second + first,
      first + second[..second.size - 20],
      first + entry("b", 2, "x 1;x 2"),
    )
  )
  expect read_again(mailbox, arrival) is none
}
