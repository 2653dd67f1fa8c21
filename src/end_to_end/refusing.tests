// Mail that's refused for its serial, and how STORE/refused keeps it refused.
import server/scenarios { CommandResult, check_concurrent, read_file, run_command, write_file }
import ../helpers/commands { ingest_mail, last_line, with_tool }
import ../helpers/expected { failed, named, printed, refused, reused }
import ../helpers/sample_mail { attachment, entry, in_mailbox, multipart, snapshot }
import ../helpers/stores { stored_files, tamper }

table Bad     | serial: Int   | reason: Str {
  backwards   | 7             | "is older than 10, which is already applied"
  before_wrap | 4_294_967_290 | "is older than 10, which is already applied"
  rewritten   | 5             | "is older than 10, which is already applied"
  reused      | 10            | "has already been used for different records"
  opposite    | 2_147_483_658 | "is ambiguous, being exactly 2^31 from 10"
}

test "a refused snapshot names its mail, and changes no stored snapshot" (bad: Bad) with scenarios {
  with_tool(() => {
    _ = ingest_mail([entry("a", 5, "x 1"), entry("b", 10, "x 2")])
    before = stored_files()
    expect ingest_mail([entry("bad", bad.serial, "x 3")]) == CommandResult {
      exit_code: 1,
      stdout: "0 stored, 0 duplicate, 1 refused\n",
      stderr: refused(named(1, "bad"), "serial {bad.serial} {bad.reason}"),
    }

    expect stored_files() == before
  })
}

test "refused mail stays refused when its serial comes to look newer" with scenarios {
  with_tool(() => {
    entries = [entry("a", 10, "x 1"), entry("bad", 2_147_483_658, "x 2"), entry("c", 11, "x 3")]
    expect ingest_mail(entries).stdout.ends_with("2 stored, 0 duplicate, 1 refused\n")

    // A mail program has removed the first mail, and marked the second as read.
    expect ingest_mail([entries[1].replace("Message-ID", "Status: RO\nMessage-ID"), entries[2]])
      == CommandResult {
        exit_code: 1,
        stdout: "0 stored, 1 duplicate, 1 refused\n",
        stderr: refused(
          named(1, "bad"),
          "as before, serial 2147483658 is ambiguous, being exactly 2^31 from 10",
        ),
      }

    expect run_command("rebuild db") == printed(11, "x 3")

    _ = ingest_mail([entry("sent-again", 2_147_483_658, "x 2")])
    expect run_command("rebuild db") == printed(2_147_483_658, "x 2")
  })
}

// What may set a later mail apart from a refused one, and whether that makes it a new mail.
table Difference | from: Str  | to: Str           | is_new: Bool {
  sender         | "From: a"  | "From: b"         | false
  subject        | "dump"     | "[registry] dump" | false
  message_id     | "<bad@"    | "<again@"         | true
  date           | "06:00:01" | "12:00:01"        | true
  records        | "x 2"      | "x 9"             | true
  serial         | "658\n"    | "657\n"           | true
}

test "a refused mail is recognized by its Message-ID, its Date and its snapshot" with scenarios {
  difference = each(Difference.all)
  with_tool(() => {
    bad = in_mailbox(
      "From: a@registry.example\nSubject: dump\nDate: Thu, 7 Jan 2027 06:00:01 +0000\n"
        + multipart("bad", [attachment("7bit", snapshot(2_147_483_658, "x 2"))])
    )
    expect ingest_mail([entry("a", 10, "x 1"), bad, entry("c", 11, "x 3")]).exit_code == 1

    later = bad.replace(difference.from, difference.to)
    expect later != bad
    expect last_line(ingest_mail([later]))
      == if difference.is_new {
        "1 stored, 0 duplicate, 0 refused"
      } else {
        "0 stored, 0 duplicate, 1 refused"
      }
  })
}

test "a refused mail is judged afresh once its line is deleted" with scenarios {
  with_tool(() => {
    bad = entry("bad", 2_147_483_658, "x 2")
    _ = ingest_mail([entry("a", 10, "x 1"), bad, entry("c", 11, "x 3")])
    write_file("db/refused", each("", "\n", " \r\n"))
    expect ingest_mail([bad]).exit_code == 0
    expect run_command("rebuild db") == printed(2_147_483_658, "x 2")
  })
}

test "a new refusal doesn't make the store forget an earlier one" with scenarios {
  with_tool(() => {
    first = entry("first", 2_147_483_658, "x 2")
    second = entry("second", 2_147_483_659, "x 4")
    _ = ingest_mail([entry("a", 10, "x 1"), first, entry("b", 11, "x 3")])
    _ = ingest_mail([second, entry("c", 12, "x 5")])
    expect ingest_mail([first, second]).stdout == "0 stored, 0 duplicate, 2 refused\n"
  })
}

test "nothing is stored while the list of refused mail can't be read" with scenarios {
  with_tool(() => {
    bad = entry("bad", 2_147_483_658, "x 2")
    _ = ingest_mail([entry("a", 10, "x 1"), bad, entry("c", 11, "x 3")])
    write_file("db/refused", concat([read_file("db/refused") else "", [u8(0xff)]]))
    expect ingest_mail([bad]).exit_code == 2
    expect run_command("rebuild db") == printed(11, "x 3")
  })
}

test "whatever text is in the list of refused mail, a run loses none of it" (lines: List<Text>)
    with scenarios {
  with_tool(() => {
    _ = ingest_mail([entry("a", 10, "x 1"), entry("first", 10, "x 2")])
    text = "{read_file("db/refused") else panic("one was refused")}{lines.join("\n")}"
    write_file("db/refused", text)
    _ = ingest_mail([entry("second", 5, "x 3")])

    kept = (read_file("db/refused") else "").lines()
    for line in text.lines() { expect line.is_blank() or kept.has(line) }
  })
}

test "a refusal's line is saved again just as it was, however its rival is spelled" with scenarios {
  rival = each("10", "0010", "+10", "10 ")
  with_tool(() => {
    _ = ingest_mail([entry("a", 10, "x 1"), entry("first", 10, "x 2")])
    tamper("refused", "rests on serial 10", "rests on serial {rival}")
    line = read_file("db/refused") else panic("one was refused")
    _ = ingest_mail([entry("second", 5, "x 3")])
    expect read_file("db/refused") is some(saved) and saved != line and saved.starts_with(line)
  })
}

test "a refused mail isn't applied, wherever its line has lost a part" with scenarios {
  set_time_limit(120s)
  with_tool(() => {
    bad = entry("bad", 2_147_483_658, "x 2")
    _ = ingest_mail([entry("a", 10, "x 1"), bad, entry("c", 11, "x 3")])
    line = read_file("db/refused") else panic("one was refused")
    at = each(1..line.size - 1)
    write_file("db/refused", each(line[..at], line[at..], line[..at - 1] + line[at..]))

    expect ingest_mail([bad]).exit_code != 0
    expect run_command("rebuild db") == printed(11, "x 3")
  })
}

test "a mailbox that has the name of the list of refused mail isn't overwritten" with scenarios {
  with_tool(() => {
    _ = ingest_mail([entry("a", 10, "x 1")])
    mailbox = entry("b", 5, "x 2")
    write_file("db/refused", mailbox)
    result = run_command("ingest db db/refused")
    expect read_file("db/refused") == mailbox
    expect result == failed(2, "line 1 of the store's file \"refused\" isn't a key and a reason")
  })
}

test "two runs at once each keep the other's refusal" with scenarios {
  with_tool(() => {
    _ = ingest_mail([entry("a", 10, "x 1")])
    write_file("one", entry("b", 8, "x 2"))
    write_file("other", entry("c", 9, "x 3"))
    check_concurrent("ingest db one", "ingest db other")
  })
}
