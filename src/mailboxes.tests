import system { FakeDisk }
import ./arrivals { Finding, survey_mailbox }
import ./helpers/sample_mail { attachment, entry, in_mailbox, message, multipart, snapshot }

with Fs, Disk, FileInfo, FileControl = FakeDisk.new()

fn findings_in(content: Str) -> List<Finding> {
  Fs.files["mail"] = copy content.bytes
  survey_mailbox(Mailbox.open("mail")).findings
}

fn is_refused_for_another(findings: [Finding]) -> Bool {
  [:unreadable(_, reason)] = findings else return false
  "{reason}" == "it's damaged: it seems to contain another mail"
}

test "wherever a mail is cut below its header, the next is read or reported" {
  file = snapshot(1, "a 1")
  first = each(
    "Subject: hello\n\nNo files\ntoday.\n",
    "X-IMAP: 1 2\n\nThe folder's own data.\n",
    attachment("7bit", file),
    message("a", file),
  )
  separator = each(
    "From ops@r Thu Jan  7 00:00:00 2027",
    "From MAILER-DAEMON Thu Jan  7 00:00:00 +0000 2027",
    "From - Thu Jan 07 00:00:00 2027",
    "From ops@r Thu Jan 7 00:00 PST 2027",
    "From ops@r Thu, 7 Jan 2027 00:00:00 +0100",
  )
  ending = each("\n", "\r\n")
  whole = in_mailbox(first).replace("\n", ending)
  next = "{separator}\n{message("b", snapshot(2, "a 2"))}\n".replace("\n", ending)

  body = whole.cut_text(ending + ending).1 else panic("it has a header")
  for size in whole.size - body.size..=whole.size {
    findings = findings_in(whole[..size] + next)
    if whole[..size].ends_with("\n") {
      expect findings.last() is some(:snapshot(_))
    } else {
      expect is_refused_for_another(findings)
    }
  }
}

// Lines as they are in the mailbox, and whether each may be a mail's first or its second.
table Line    | content: Str                               | is_first: Bool | is_second: Bool {
  undated     | "From MAILER-DAEMON"                       | true           | false
  prose       | "From here: on"                            | true           | false
  appended    | "Hi From meFrom a@r Thu Jan  7 00:00:00 2027" | true        | false
  indented    | " From a@r Thu Jan  7 00:00:00 2027"       | true           | false
  in_field    | "Note: From a@r Thu Jan  7 00:00:00 2027"  | true           | true
  quoted      | ">From a@r Thu Jan  7 00:00:00 2027"       | false          | false
  twice       | ">>From MAILER-DAEMON"                     | false          | false
  replied     | "> sent From a@r Thu Jan  7 00:00:00 2027" | false          | false
  in_middle   | "sent From a@r Thu Jan  7 00:00:00 2027 by Eve" | false     | false
  in_sentence | "sent From a@r Thu Jan  7 00:00:00 2027."  | false          | false
  no_date     | "sent From a@r"                            | false          | false
  no_time     | "sent From - The Registry"                 | false          | false
  no_year     | "sent From a@r Thu Jan  7 00:00:00"        | false          | false
  lower_case  | "from a@r Thu Jan  7 00:00:00 2027"        | false          | false
  from_field  | "From: a@r"                                | false          | true
  bare_field  | "x_1.y:"                                   | false          | true
  no_name     | ": x"                                      | false          | false
  blank       | ""                                         | false          | false
}

// What else there is to know of the mail that has those lines.
type Setting = plain | measured | quoted_in_header | with_snapshot | damaged

fn mail_around(lines: [Line], setting: Setting, ending: Str) -> Text {
  body = lines.map(line => "{line.content}\n").join("")
  envelope = "From a@r Thu Jan  7 00:00:00 2027"
  text = match setting {
    :plain => "Subject: hello\n\n{body}"
    :measured => "Content-Length: {body.replace("\n", ending).size}\n\n{body}"
    :quoted_in_header => ">{envelope}\nX-Mailbox-Line: {envelope}\nSubject: hello\n\n{body}"
    :with_snapshot => message("m", snapshot(1, "")) + body
    :damaged => multipart("m", [attachment("base64", "c2Vy!aWFs")]) + body
  }

  in_mailbox(text).replace("\n", ending)
}

test "a mail seems to contain another just if two of its lines could begin one" (
  lines: List<Line>,
  setting: Setting,
  has_crlf: Bool,
) {
  findings = findings_in(mail_around(lines, setting, if has_crlf { "\r\n" } else { "\n" }))
  var has_pair = false
  for at in 1..lines.size {
    if lines[at - 1].is_first and lines[at].is_second { has_pair = true }
  }

  expect is_refused_for_another(findings) == has_pair
}

test "each line counts as it should, before and after each other" {
  first = each(Line.all)
  for second in Line.all {
    findings = findings_in(mail_around([first, second], :plain, "\n"))
    expect is_refused_for_another(findings) == (first.is_first and second.is_second)
  }
}

test "a mail that a Content-Length hides is reported" {
  body = "hello\n\n{entry("b", 2, "a 2").trim_suffix("\n")}"
  expect is_refused_for_another(findings_in(in_mailbox("Content-Length: {body.size}\n\n{body}")))
}

test "a mailbox that's rewritten during the first reading is noticed" {
  // These are too long to be read all at once.
  entries = [1, 2, 3].map(serial => entry("m{serial}", serial, "x {"y".repeat(200_000)}"))
  io.save("mail", entries.join(""))
  mailbox = Mailbox.open("mail")
  expect mailbox.each_message(found => {
    if found.offset == 0 {
      io.open_to_write("mail").write_at(0, entries.join("").replace("<m1@", "<m1.marked@"))
    }
  }) fails MailboxChanged {}
}
