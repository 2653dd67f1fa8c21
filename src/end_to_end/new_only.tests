// What `--new-only` leaves out, and when trouble becomes known.
import codec
import server/scenarios { CommandResult, check_concurrent, read_file, run_command, write_file }
import ../helpers/commands { ingest_mail, ingest_new, last_line, preview_of, reports_on, with_tool }
import ../helpers/expected {
  bad_encoding, cut_short, held, ignored, named, no_snapshot, refused, reused, stored, unlisted,
}
import ../helpers/sample_mail {
  attachment, cut_entry, digest, entry, entry_from, in_mailbox, message, multipart, snapshot,
  troubled_mail, troubled_policy, typed_attachment,
}
import ../helpers/stores { stored_snapshots, tamper }
import ../known_model { Memory }
import ../policy_model { Mail, Settings }
import ../store

test "--new-only reports each refusal and hold once, and a plain run reports them all"
    with scenarios {
  with_tool(() => {
    write_file("db/policy", "max-jump 1000\n")
    far = entry("2", 5000, "a 1;b 2")
    rival = entry("3", 10, "a 9")
    next = entry("4", 11, "a 2")
    late = entry("6", 9, "a 0")
    expect ingest_new([entry("1", 10, "a 1"), far, rival]) == CommandResult {
      exit_code: 4,
      stdout: stored(10, 0, named(1, "1"))
        + held(named(2, "2"), 5000, "a 1;b 2", "jumps 4990 from 10")
        + "1 stored, 0 duplicate, 1 refused, 1 held\n",
      stderr: refused(named(3, "3"), reused),
    }

    expect run_command("ingest db mail --new-only")
      == CommandResult { stdout: "0 stored, 1 duplicate, 0 refused, 2 known\n" }

    expect ingest_new([far, rival, next, cut_entry("5")]) == CommandResult {
      exit_code: 1,
      stdout: "{stored(11, 1, named(3, "4"))}1 stored, 0 duplicate, 1 refused, 2 known\n",
      stderr: refused(named(4, "5"), cut_short),
    }

    older = "serial 9 is older than 11, which is already applied"
    expect ingest_mail([far, rival, next, cut_entry("5"), late]) == CommandResult {
      exit_code: 4,
      stdout: held(named(1, "2"), 5000, "a 1;b 2", "jumps 4990 from 10")
        + "0 stored, 1 duplicate, 3 refused, 1 held\n",
      stderr: refused(named(2, "3"), "as before, {reused}")
        + refused(named(4, "5"), cut_short)
        + refused(named(5, "6"), older),
    }

    expect run_command("ingest db mail --new-only") == CommandResult {
      exit_code: 1,
      stdout: "0 stored, 1 duplicate, 1 refused, 3 known\n",
      stderr: refused(named(5, "6"), "as before, {older}"),
    }

    write_file("mail", far + rival + next + late)
    expect preview_of(5000, "a 1;b 2")
      == CommandResult { stdout: "journal 11 to 5000\nchange a 1\nadd b 2\nend of journal\n" }
    expect run_command("ingest db mail --new-only --accept {digest(5000, "a 1;b 2")}")
      == CommandResult {
        stdout: "{stored(5000, 2, named(1, "2"))}1 stored, 1 duplicate, 0 refused, 2 known\n",
      }
  })
}

// What may set later trouble apart from known trouble, and whether that makes it new.
table Change | from: Str   | to: Str           | is_new: Bool {
  sender     | "From: a"   | "From: b"         | false
  subject    | "dump"      | "[registry] dump" | false
  folding    | "2027 06"   | "2027\n 06"       | false
  records    | "x 2"       | "x 9"             | false
  message_id | "<bad@"     | "<again@"         | true
  no_id      | "Message-"  | "Old-"            | true
  date       | "06:00:01"  | "12:00:01"        | true
  no_date    | "Date:"     | "Old:"            | true
  reason     | "serial 10" | "serial 9"        | true
  cut        | "end of"    | "y"               | true
}

test "trouble is recognized by its mail's Message-ID and Date, and its reason" with scenarios {
  change = each(Change.all)
  with_tool(() => {
    bad = in_mailbox(
      "From: a@registry.example\nSubject: dump\nDate: Thu, 7 Jan 2027 06:00:01 +0000\n"
        + multipart("bad", [attachment("7bit", snapshot(10, "x 2"))])
    )
    expect ingest_new([entry("a", 10, "x 1"), bad]).exit_code == 1

    later = bad.replace(change.from, change.to)
    expect later != bad
    expect ingest_new([later]).exit_code == if change.is_new { 1 } else { 0 }

    // Either header is enough, and the first trouble is still known after its mail has been away.
    expect ingest_new([later, bad]).stdout == "0 stored, 0 duplicate, 0 refused, 2 known\n"
  })
}

test "a hold is new if its digest is, and so is a held mail's refusal" with scenarios {
  with_tool(() => {
    write_file("db/policy", "sender ops@r\n")
    _ = ingest_new([entry_from("ops@r", "a", 10, "x 1"), entry("b", 10, "x 2")])
    expect ingest_new([entry("b", 10, "x 2"), entry("b", 10, "x 3")]) == CommandResult {
      exit_code: 4,
      stdout: held(named(2, "b"), 10, "x 3", unlisted)
        + "0 stored, 0 duplicate, 0 refused, 1 held, 1 known\n",
    }

    expect run_command("ingest db mail --new-only --accept {digest(10, "x 2")}") == CommandResult {
      exit_code: 1,
      stdout: "0 stored, 0 duplicate, 1 refused, 1 known\n",
      stderr: refused(named(1, "b"), reused),
    }
  })
}

test "a mail with no Message-ID or Date is never known" with scenarios {
  headers = each("", "Message-ID:\n", "Message-ID: \nDate: =?utf-8?q?_?=\n")
  with_tool(() => {
    nameless = in_mailbox(headers + attachment("7bit", snapshot(10, "a 9")))
    expect last_line(ingest_new([entry("1", 10, "a 1"), nameless]))
      == "1 stored, 0 duplicate, 1 refused"

    again = run_command("ingest db mail --new-only")
    expect again.exit_code == 1 and again.stdout == "0 stored, 1 duplicate, 1 refused\n"
    expect again.stderr.ends_with(": as before, {reused}\n")
  })
}

test "whatever a mail's headers hold, its trouble is known until its line is deleted" (
  header: List<u8>,
) with scenarios {
  with_tool(() => {
    id = "Message-ID: x=?utf-8?b?{codec.base64(header)}?=\n"
    entries = [in_mailbox(id + attachment("7bit", "serial 1\n"))]
    first = ingest_new(entries)
    expect first.exit_code == 1
    expect read_file("db/known")?.cut(' ').1 == first.stderr
    expect ingest_new(entries)
      == CommandResult { stdout: "0 stored, 0 duplicate, 0 refused, 1 known\n" }

    write_file("db/known", "")
    expect ingest_new(entries) == first
  })
}

test "all trouble but unreadable mail becomes known, and ignored mail is still listed"
    with scenarios {
  with_tool(() => {
    write_file("db/policy", "sender ops@r\nmax-delete 0%\n")
    _ = ingest_mail([entry_from("ops@r", "a", 10, "x 1")])
    entries = [
      in_mailbox(multipart("hello", [])),
      in_mailbox(multipart("garbled", [attachment("base64", "c2Vy!aWFs")])),
      in_mailbox(message("other", "%PDF-1.4\n")),
      cut_entry("cut"),
      entry("stranger", 11, "x 2"),
      entry_from("ops@r", "empty", 11, ""),
      entry_from("ops@r", "late", 9, "x 2"),
      entry_from("ops@r", "opposite", 2_147_483_658, "x 2"),
    ]
    expect last_line(ingest_new(entries)) == "0 stored, 0 duplicate, 5 refused, 2 held"
    expect ingest_new(entries.reversed()) == CommandResult {
      exit_code: 1,
      stdout: ignored(named(8, "hello")) + "0 stored, 0 duplicate, 2 refused, 5 known\n",
      stderr: refused(named(6, "other"), no_snapshot) + refused(named(7, "garbled"), bad_encoding),
    }
  })
}

fn pdf_entry() -> Text {
  in_mailbox(multipart("p", [typed_attachment("application/pdf", "%PDF")]))
}

test "a mail with an unreadable attachment fails every --new-only run" with scenarios {
  with_tool(() => {
    gzipped = "Content-Type: application/gzip\n{attachment("base64", "H4sIAAAAAAAA")}"
    unclosed = in_mailbox(multipart("z", [gzipped]).trim_suffix("--cut--\n"))
    entries = [entry("1", 1, "a 1"), pdf_entry(), unclosed, cut_entry("c")]
    first = ingest_new(entries)
    expect last_line(first) == "1 stored, 0 duplicate, 3 refused"
    expect reports_on(first, "p") and reports_on(first, "z")
    expect ingest_new(entries) == CommandResult {
      exit_code: 1,
      stdout: "0 stored, 1 duplicate, 2 refused, 1 known\n",
      stderr: first.stderr.trim_suffix(refused(named(4, "c"), cut_short)),
    }
  })
}

test "an unreadable attachment is reported even if the known list has it" with scenarios {
  with_tool(() => {
    line = refused("mail 1 id \"<p@r>\"", no_snapshot)
    write_file(
      "db/known",
      "4df4657cecbc12d2eeb00d8d811a63b899bc597169434d5d1b504eb6f71aa703 {line}",
    )
    expect ingest_new([pdf_entry().replace("@registry.example>", "@r>")])
      == CommandResult { exit_code: 1, stdout: "0 stored, 0 duplicate, 1 refused\n", stderr: line }
  })
}

test "a run that finds damage makes nothing known, though it has reported it" with scenarios {
  with_tool(() => {
    entries = [entry("a", 1, "x 1"), entry("b", 2, "x 2"), cut_entry("cut")]
    _ = ingest_mail(entries)
    tamper("base", "sha256 ", "sha256 0")
    result = ingest_new(entries)
    expect result.exit_code == 3 and reports_on(result, "cut")

    tamper("base", "sha256 0", "sha256 ")
    expect last_line(ingest_new(entries)) == "0 stored, 2 duplicate, 1 refused"
  })
}

test "a list of known trouble that can't be read is left alone, and holds up nothing"
    with scenarios {
  with_tool(() => {
    write_file("db/known", "someone else's notes\n")
    entries = [entry("a", 1, "x 1"), cut_entry("cut")]
    expect ingest_new(entries) == CommandResult {
      exit_code: 1,
      stdout: "{stored(1, 0, named(1, "a"))}1 stored, 0 duplicate, 1 refused\n",
      stderr: "journaler: all trouble is reported as new, since the known list can't be read: "
        + "line 1 of the store's file \"known\" isn't a key and a reason\n"
        + refused(named(2, "cut"), cut_short),
    }

    expect read_file("db/known") == "someone else's notes\n"
    expect ingest_mail(entries).stderr == refused(named(2, "cut"), cut_short)
  })
}

test "a list of known trouble that can't be saved is warned of" with scenarios {
  with_tool(() => {
    _ = ingest_mail([])
    write_file("mail", cut_entry("cut"))
    scenarios.set_disk_fault(:full)
    result = run_command("ingest db mail --new-only")
    expect result.exit_code == 1
    expect result.stderr.starts_with(
      refused(named(1, "cut"), cut_short)
        + "journaler: this trouble may be reported again, since it can't be made known: "
    )

    scenarios.set_disk_fault(:ok)
    expect run_command("ingest db mail --new-only").stderr == refused(named(1, "cut"), cut_short)
  })
}

test "whatever interrupts a --new-only run, no trouble goes unreported" with scenarios {
  set_time_limit(120s)
  with_tool(() => {
    write_file("db/policy", troubled_policy)
    write_file("mail", troubled_mail().join(""))

    var first = CommandResult {}
    simulate(() => { first = run_command("ingest db mail --new-only") })
    second = run_command("ingest db mail --new-only")
    for name in ["far", "rival", "cut"] {
      expect reports_on(second, name)
        or (reports_on(first, name) and last_line(first).ends_with("2 refused, 1 held"))
      if first.exit_code is 2 | 3 { expect reports_on(second, name) }
    }

    expect stored_snapshots() == [snapshot(10, "x 1"), snapshot(11, "x 4")]
    expect run_command("ingest db mail --new-only")
      == CommandResult { stdout: "0 stored, 2 duplicate, 0 refused, 3 known\n" }
  })
}

test "two --new-only runs at once report shared trouble once, and each keeps the other's"
    with scenarios {
  set_time_limit(120s)
  run_as_written()
  with_tool(() => {
    _ = ingest_mail([])
    write_file("one", cut_entry("shared") + cut_entry("a"))
    write_file("other", cut_entry("shared") + cut_entry("b"))
    check_concurrent("ingest db one --new-only", "ingest db other --new-only")
  })
}

// Old mail is cleared out and new mail arrives. Then there's a run, which may try to accept a mail.
data Round {
  cleared: Cleared,
  letters: Letters,
  settings: Settings,
  accepts: u8?,
  is_by_hand: Bool,
}

type Cleared = Int where 0 <= it <= 2
type Letters = List<(Mail, Mishap)> where it.size <= 5
type Mishap = intact | cut | nameless | damaged | not_a_snapshot
type Rounds = List<Round> where it.size <= 6

fn letter_entry(mail: Mail, mishap: Mishap) -> Text {
  match mishap {
    :intact => mail.entry()
    :cut => cut_entry("m{mail.name}")
    :nameless => mail.entry().replace("Message-ID", "Old-ID")
    :damaged => mail.entry().replace("--cut--\n", "")
    :not_a_snapshot => in_mailbox(message("m{mail.name}", "%PDF-1.4\n"))
  }
}

test "--new-only stores, refuses and holds as a plain run does, and reports as a model does" (
  rounds: Rounds,
) with scenarios {
  set_time_limit(120s)
  with_tool(() => {
    var memory = Memory {}, letters = List<(Mail, Mishap)>()
    for round in rounds {
      letters.remove_range(0, min(round.cleared, letters.size))
      letters.extend(round.letters)
      write_file("mail", letters.map(((mail, mishap)) => letter_entry(mail, mishap)).join(""))
      for folder in ["db", "twin"] { write_file("{folder}/policy", round.settings.file()) }

      chosen = if round.accepts is some(at) { letters.get(at % max(letters.size, 1)) } else { none }
      option = if chosen is some((mail, _)) { " --accept {mail.dump.digest()}" } else { "" }
      plain = run_command("ingest twin mail{option}")
      if round.is_by_hand {
        expect run_command("ingest db mail{option}") == plain
      } else {
        expect run_command("ingest db mail{option} --new-only") == memory.with_new_only(plain)
      }

      for name in List.filled_by(30, number => store.file_name(number)) + ["refused", "held"] {
        expect read_file("db/{name}") == read_file("twin/{name}")
      }
    }
  })
}
