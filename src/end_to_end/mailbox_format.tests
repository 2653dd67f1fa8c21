// How the mailbox is split into mails, none of which may vanish.
import server/scenarios { CommandResult, run_command }
import ../helpers/commands { ingest_mail, ingest_new, reports_on, with_tool }
import ../helpers/expected { contains_another, failed, named, printed, refused, stored }
import ../helpers/sample_mail { attachment, entry, in_mailbox, message, multipart, snapshot }
import ../helpers/stores { stored_snapshots }

test "a mailbox may be empty, but has to be an mbox file" with scenarios {
  with_tool(() => {
    expect ingest_mail([]) == CommandResult { stdout: "0 stored, 0 duplicate, 0 refused\n" }
    expect ingest_mail(["serial 1\n"]).exit_code == 2
    expect run_command("ingest db nowhere") == failed(2, "\"nowhere\": no such file or folder")
  })
}

// In these two, the second mail has the snapshot in Base64, which the mailbox can't affect.
test "a body whose Content-Length ends at a separator is read as it's stored" with scenarios {
  with_tool(() => {
    records = ">From a;From ops@r Thu Jan  7 00:00:00 2027"
    file = snapshot(1, records)
    measured = in_mailbox("Content-Length: {file.size}\n{attachment("7bit", file)}")
    expect ingest_mail([measured, entry("b", 1, records)])
      == CommandResult { stdout: stored(1, 0, "mail 1") + "1 stored, 1 duplicate, 0 refused\n" }

    expect run_command("rebuild db") == printed(1, records)
  })
}

test "without a Content-Length, a quoted From line loses one >" with scenarios {
  with_tool(() => {
    quoted = in_mailbox(attachment("7bit", snapshot(1, ">From a;>>From b")))
    expect ingest_mail([quoted, entry("b", 1, "From a;>From b")])
      == CommandResult { stdout: stored(1, 0, "mail 1") + "1 stored, 1 duplicate, 0 refused\n" }

    expect run_command("rebuild db") == printed(1, ">From b;From a")
  })
}

test "the message in which a mail program keeps its own data isn't counted" with scenarios {
  with_tool(() => {
    own_data = "Subject: DON'T DELETE THIS MESSAGE -- FOLDER INTERNAL DATA\nX-IMAP: 1 2\n\n"
    expect ingest_mail([in_mailbox(own_data), entry("a", 1, "x 1")]).stdout
      == stored(1, 0, named(1, "a")) + "1 stored, 0 duplicate, 0 refused\n"
  })
}

test "a snapshot is stored even if its mail has the header of a folder's own data" with scenarios {
  with_tool(() => {
    marked = in_mailbox("X-IMAP: 1 2\n{message("b", snapshot(2, "x 2"))}")
    expect ingest_mail([entry("a", 1, "x 1"), marked, entry("c", 3, "x 3")]).stdout
      .ends_with("{named(3, "c")}\n3 stored, 0 duplicate, 0 refused\n")
  })
}

// Headers that mean something to mail programs, but that any sender can write.
table Marker     | header: Str {
  folder_data    | "X-IMAP: 1 2"
  folder_base    | "X-IMAPbase: 1 2"
  folder_subject | "Subject: DON'T DELETE THIS MESSAGE -- FOLDER INTERNAL DATA"
  deleted        | "X-Status: D"
  expunged       | "X-Mozilla-Status: 0009"
}

type Payload = good | malformed | damaged | nothing

test "every mail is accounted for, whatever its headers" (mails: List<(List<Marker>, Payload)>)
    with scenarios {
  with_tool(() => {
    var entries = List<Text>()
    for index, (markers, payload) in mails {
      headers = markers.map(marker => "{marker.header}\n").join("")
      entries.push(
        in_mailbox(
          headers + match payload {
            :good => message("m{index}", snapshot(index, ""))
            :malformed => message("m{index}", "serial {index}\n")
            :damaged => multipart("m{index}", [attachment("base64", "c2Vy!aWFs")])
            :nothing => multipart("m{index}", [])
          }
        )
      )
    }

    result = ingest_mail(entries)
    for index, (markers, payload) in mails {
      // Only this can be the folder's own data.
      if index == 0 and payload is :nothing and markers.has(:folder_data) { continue }

      (report, verdict) = match payload {
        :good => (result.stdout, "stored ")
        :malformed | :damaged => (result.stderr, "refused ")
        :nothing => (result.stdout, "ignored ")
      }

      expect report.lines().any(line => line.starts_with(verdict) and line.contains("<m{index}@"))
    }
  })
}

const separator = "From ops@r Thu Jan  7 00:00:00 2027"

// A mail with its own boundary, whose snapshot isn't encoded.
fn plain_mail(name: Str, serial: Int) -> Text {
  multipart(name, [attachment("7bit", snapshot(serial, "a 1"))]).replace("cut", "B{name}")
}

fn refused_for_another(name: Str) -> CommandResult {
  CommandResult {
    exit_code: 1,
    stdout: "0 stored, 0 duplicate, 1 refused\n",
    stderr: refused(named(1, name), contains_another),
  }
}

test "a mail that's appended to one cut in mid-line is reported" with scenarios {
  with_tool(() => {
    cut = "{separator}\n{plain_mail("1", 1).cut_text("of snapshot").0}"
    first = ingest_new([cut])
    expect first.exit_code == 1 and reports_on(first, "1")
    expect ingest_new([cut, in_mailbox(plain_mail("2", 2))]) == refused_for_another("1")
  })
}

test "a mail whose separator has no date is reported, and neither mail is stored" with scenarios {
  with_tool(() => {
    entries = [in_mailbox(plain_mail("1", 1)), "From MAILER-DAEMON\n{plain_mail("2", 2)}\n"]
    expect ingest_mail(entries) == refused_for_another("1")
    expect stored_snapshots().is_empty()
  })
}

test "a cut text that contains another mail is refused, and holds up nothing" with scenarios {
  with_tool(() => {
    cut = "{separator}\nMessage-ID: <t@registry.example>\n\nHello the"
    expect ingest_mail([cut, in_mailbox(plain_mail("2", 2)), in_mailbox(plain_mail("3", 3))])
      == CommandResult {
        ..refused_for_another("t"),
        stdout: "{stored(3, 0, named(2, "3"))}1 stored, 0 duplicate, 1 refused\n",
      }
  })
}

test "a mail may mention a separator in its header and its text" with scenarios {
  with_tool(() => {
    note = "\nFrom the registry, with thanks\nfor your patience: here it is.\n\n"
      + ">{separator}\nSubject: an earlier notice\n\nIt was sent {separator}\n"
    text = multipart("1", [note, attachment("7bit", snapshot(1, "a 1"))])
    expect ingest_mail([in_mailbox("X-Mailbox-Line: {separator}\n{text}")])
      == CommandResult { stdout: "{stored(1, 0, named(1, "1"))}1 stored, 0 duplicate, 0 refused\n" }
  })
}
