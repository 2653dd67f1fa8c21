import system { FakeDisk }
import tasks
import ./sample_mail { entry, in_mailbox }

with Fs, Disk, FileInfo, FileControl = FakeDisk.new()

// Surveys a good mail and then these, and fails the test if that takes over 200 MB. Returns how
// many snapshots those have, and what's said of each mail that can't be read.
fn survey_in_limited_memory(mails: [Text]) -> (Int, List<Text>) {
  Fs.write_file("mail", entry("good", 1, "a 1") + mails.map(text => in_mailbox(text)).join(""))
  tasks.isolated(limits: tasks.Limits { memory: 200_000_000 }, () => {
    survey = survey_mailbox(Mailbox.open("mail"))
    expect survey.findings[0] is :snapshot(0)
    reports = survey.findings.filter_map(finding => {
      :unreadable(origin, reason) = finding else return none
      "{origin}: {reason}"
    })

    (survey.arrivals.size - 1, reports)
  })
}

const junk_file = "begin 644 x\n#86)C\n`\nend\nt\n"

fn padding(line_count: Size) -> Text { "X-Pad: {"0".repeat(92)}\n".repeat(line_count) }

const too_much = "it's damaged: it has too many files for the size of its header"

test "a mail with a long header and many uuencoded files is refused, in little memory" {
  junk = "Message-ID: junk\n{padding(900)}\n{junk_file.repeat(each(20_000, 200_000))}"
  expect survey_in_limited_memory([junk]) == (0, ["mail 2 id junk: {too_much}"])
}
