// These tests run the real main on a simulated machine.
import codec
import server/scenarios {
  CommandResult, check_concurrent, power_loss, read_file, run_command, write_file,
}
import ./helpers/commands {
  accept, ingest_mail, ingest_new, last_line, preview_of, reports_on, with_tool,
}
import ./helpers/expected {
  bad_encoding, cut_short, failed, held, ignored, named, named_from, no_snapshot, not_held, printed,
  refused, reused, stored, unlisted,
}
import ./helpers/sample_mail {
  attachment, cut_entry, deleting_mail, digest, entry, entry_from, in_mailbox, message, multipart,
  snapshot, troubled_mail, troubled_policy, typed_attachment,
}
import ./helpers/stores { all_files, stored_files, stored_snapshots, tamper }
import ./known_model { Memory }
import ./policy_model { Mail, Model, Settings }

test "a wrong line in the policy stops ingest, and no other command" with scenarios {
  with_tool(() => {
    _ = ingest_mail([entry("a", 1, "x 1")])
    write_file("db/policy", "max-jump 5\nmax-delete 10\n")
    before = stored_files()
    expect ingest_mail([entry("b", 2, "x 2"), entry("old", 0, "x 0")])
      == failed(2, "line 2 of the policy isn't a valid setting, or repeats an earlier one")
    expect stored_files() == before and read_file("db/refused") is none

    expect run_command("rebuild db") == printed(1, "x 1")
    expect run_command("verify db").exit_code == 0
  })
}

test "a snapshot is held unless its mail's one sender is listed" with scenarios {
  with_tool(() => {
    write_file("db/policy", "sender ops@r\nsender backup@r\n")
    result = ingest_mail([
      entry_from("Registry <OPS@R>", "a", 1, "a 1"),
      entry_from(`"ops@r" <eve@x>`, "b", 2, "a evil"),
      entry_from("backup@r", "c", 2, "a 2"),
      entry("d", 3, "a 3"),
      entry_from("ops@r, eve@x", "e", 4, "a 4"),
      entry_from("eve@x", "f", 1, "a 1"),
    ])
    expect result == CommandResult {
      exit_code: 4,
      stdout: stored(1, 0, named_from(1, "Registry <OPS@R>", "a"))
        + stored(2, 1, named_from(3, "backup@r", "c"))
        + held(named_from(2, `\x22ops@r\x22 <eve@x>`, "b"), 2, "a evil", unlisted)
        + held(named(4, "d"), 3, "a 3", unlisted)
        + held(named_from(5, "ops@r, eve@x", "e"), 4, "a 4", unlisted)
        + "2 stored, 1 duplicate, 0 refused, 3 held\n",
    }
  })
}

test "a held mail stays held, until another mail brings its snapshot" with scenarios {
  with_tool(() => {
    write_file("db/policy", "sender ops@r\n")
    stranger = entry("a", 1, "x 1")
    first = ingest_mail([stranger])
    expect first.exit_code == 4 and stored_snapshots().is_empty()

    write_file("db/policy", "")
    expect ingest_mail([stranger.replace("Message-ID", "Status: RO\nMessage-ID")]) == first

    entries = [stranger, entry("b", 1, "x 1")]
    expect last_line(ingest_mail(entries)) == "1 stored, 0 duplicate, 0 refused, 1 held"
    expect ingest_mail(entries) == CommandResult { stdout: "0 stored, 2 duplicate, 0 refused\n" }
  })
}

test "an unlisted sender's mail is only held if it has a snapshot that's new to the store"
    with scenarios {
  with_tool(() => {
    entries = [entry("a", 10, "x 1"), entry("b", 10, "x 2"), in_mailbox(message("c", "serial 3\n"))]
    _ = ingest_mail(entries)
    again = ingest_mail(entries)

    write_file("db/policy", "sender ops@r\n")
    expect ingest_mail(entries + [entry("old", 9, "x 3")]) == CommandResult {
      exit_code: 4,
      stdout: held(named(4, "old"), 9, "x 3", unlisted)
        + "0 stored, 1 duplicate, 2 refused, 1 held\n",
      stderr: again.stderr,
    }
  })
}

test "nothing is stored while the list of held mail can't be read" with scenarios {
  with_tool(() => {
    write_file("db/policy", "sender ops@r\n")
    _ = ingest_mail([entry("a", 1, "x 1")])
    write_file("db/policy", "")
    tamper("held", " serial", "serial")
    expect ingest_mail([entry("a", 1, "x 1")])
      == failed(2, "line 1 of the store's file \"held\" isn't a key and a reason")
  })
}

test "a jump over the limit is held, and stays held when it's no longer one" with scenarios {
  with_tool(() => {
    write_file("db/policy", "# limits\n\nmax-jump 5\nmax-delete 50%\n")
    entries = [
      entry("a", 4_294_967_294, "a 1;b 1;c 1;d 1"),
      entry("b", 2_000_000_000, ""),
      entry("c", 8, "a 3;b 2"),
      entry("d", 3, "a 2;b 2"),
      entry("e", 14, "a 4;b 2"),
    ]
    holds = held(named(2, "b"), 2_000_000_000, "", "jumps 1999999992 from 8")
      + held(named(5, "e"), 14, "a 4;b 2", "jumps 6 from 8")
    expect ingest_mail(entries) == CommandResult {
      exit_code: 4,
      stdout: stored(4_294_967_294, 0, named(1, "a"))
        + stored(3, 1, named(4, "d"))
        + stored(8, 2, named(3, "c"))
        + "{holds}3 stored, 0 duplicate, 0 refused, 2 held\n",
    }

    write_file("db/policy", "")
    expect ingest_mail(entries + [entry("f", 9, "a 9;b 2"), entry("g", 7, "a 7")])
      == CommandResult {
        exit_code: 4,
        stdout: "{stored(9, 3, named(6, "f"))}{holds}1 stored, 3 duplicate, 1 refused, 2 held\n",
        stderr: refused(named(7, "g"), "serial 7 is older than 8, which is already applied"),
      }
  })
}

test "a mass deletion is held, and a corrected snapshot with its serial is stored" with scenarios {
  with_tool(() => {
    write_file("db/policy", "max-delete 33%\n")
    expect ingest_mail(deleting_mail()) == CommandResult {
      exit_code: 4,
      stdout: stored(10, 0, named(1, "a"))
        + stored(11, 1, named(3, "c"))
        + held(named(2, "b"), 11, "", "deletes 4 of 4 records")
        + held(named(4, "d"), 12, "a 2;b 3;e 1", "deletes 1 of 3 records")
        + held(named(5, "e"), 13, "a 2;b 3;e 2", "deletes 1 of 3 records")
        + "2 stored, 0 duplicate, 0 refused, 3 held\n",
    }
  })
}

test "with no deletions allowed, records may still be added and changed" with scenarios {
  with_tool(() => {
    write_file("db/policy", "max-delete 0%\n")
    _ = ingest_mail([entry("a", 1, ""), entry("b", 2, "x 1"), entry("c", 3, "x 2")])
    expect ingest_mail([entry("d", 4, "y 1;z 1")]).stdout
      == held(named(1, "d"), 4, "y 1;z 1", "deletes 1 of 1 records")
        + "0 stored, 0 duplicate, 0 refused, 1 held\n"
    expect stored_snapshots().size == 3
  })
}

test "a held snapshot doesn't make another ambiguous, or let a stale one in" with scenarios {
  with_tool(() => {
    write_file("db/policy", "max-jump 1000\n")
    _ = ingest_mail([entry("a", 100, "x 1")])
    result = ingest_mail([
      entry("far", 2_000_000_000, ""),
      entry("farther", 2_147_483_749, ""),
      entry("b", 101, "x 2"),
      entry("stale", 50, "x 0"),
    ])
    expect last_line(result) == "1 stored, 0 duplicate, 2 refused, 1 held"
    expect stored_snapshots() == [snapshot(100, "x 1"), snapshot(101, "x 2")]
  })
}

test "a copy of a held mail isn't refused for the snapshot that corrected it" with scenarios {
  with_tool(() => {
    write_file("db/policy", "max-delete 33%\n")
    entries = deleting_mail()[..3] + [deleting_mail()[1]]
    expect last_line(ingest_mail(entries)) == "2 stored, 0 duplicate, 0 refused, 2 held"
    expect last_line(ingest_mail(entries)) == "0 stored, 2 duplicate, 0 refused, 2 held"
  })
}

test "accepting a snapshot lets in those after it, and earlier ones stay held" with scenarios {
  with_tool(() => {
    write_file("db/policy", "max-delete 33%\n")
    _ = ingest_mail(deleting_mail())
    still_held = held(named(2, "b"), 11, "", "deletes 4 of 4 records")
    expect accept(12, "a 2;b 3;e 1") == CommandResult {
      exit_code: 4,
      stdout: stored(12, 2, named(4, "d"))
        + stored(13, 3, named(5, "e"))
        + "{still_held}2 stored, 2 duplicate, 0 refused, 1 held\n",
    }

    expect accept(12, "a 2;b 3;e 1") == not_held()
    expect run_command("ingest db mail").stdout
      == "{still_held}0 stored, 4 duplicate, 0 refused, 1 held\n"
  })
}

test "accepting waives all of the policy, for that snapshot alone" with scenarios {
  with_tool(() => {
    write_file("db/policy", "sender ops@r\nmax-jump 5\nmax-delete 0%\n")
    _ = ingest_mail([
      entry_from("ops@r", "a", 1, "x 1"),
      entry_from("ops@r", "earlier", 101, "y 2"),
      entry("b", 100, "y 1"),
      entry("c", 102, "y 3"),
      entry_from("ops@r", "d", 100, "y 9"),
      entry_from("ops@r", "e", 106, "y 4"),
    ])
    holds = held(named_from(2, "ops@r", "earlier"), 101, "y 2", "jumps 100 from 1")
      + held(named(4, "c"), 102, "y 3", unlisted)
      + held(named_from(6, "ops@r", "e"), 106, "y 4", "jumps 6 from 100")
    expect accept(100, "y 1").stdout
      == "{stored(100, 1, named(3, "b"))}{holds}1 stored, 1 duplicate, 1 refused, 3 held\n"
    expect run_command("ingest db mail").stdout
      == "{holds}0 stored, 2 duplicate, 1 refused, 3 held\n"
  })
}

test "an accepted snapshot that goes backwards is refused, and no longer held" with scenarios {
  with_tool(() => {
    write_file("db/policy", "max-jump 5\n")
    _ = ingest_mail([entry("a", 1, "x 1"), entry("b", 7, "x 2")])
    _ = ingest_mail([entry("b", 7, "x 2"), entry("c", 5, "x 3"), entry("d", 9, "x 4")])
    before = stored_files()
    expect accept(7, "x 2") == CommandResult {
      exit_code: 1,
      stdout: "0 stored, 2 duplicate, 1 refused\n",
      stderr: refused(named(1, "b"), "serial 7 is older than 9, which is already applied"),
    }

    expect stored_files() == before and read_file("db/held") == ""
    expect accept(7, "x 2") == not_held()
  })
}

test "accepting doesn't release a mail that's in another mailbox" with scenarios {
  with_tool(() => {
    write_file("db/policy", "max-jump 5\n")
    _ = ingest_mail([entry("a", 1, "x 1"), entry("b", 7, "x 2"), entry("c", 8, "x 3")])
    write_file("mail", entry("b", 7, "x 2"))
    expect accept(7, "x 2").exit_code == 0
    expect last_line(ingest_mail([entry("c", 8, "x 3")]))
      == "0 stored, 0 duplicate, 0 refused, 1 held"
  })
}

// Snapshots that can't be decided on.
table Unheld | serial: Int | records: Str {
  stored     | 1           | "x 1"
  refused    | 1           | "x 9"
  removed    | 50          | ""
  sent_again | 60          | ""
  new        | 70          | ""
  unknown    | 80          | ""
}

test "asking for what isn't held changes nothing" with scenarios {
  unheld = each(Unheld.all)
  with_tool(() => {
    write_file("db/policy", "max-jump 5\n")
    entries = [entry("a", 1, "x 1"), entry("b", 1, "x 9"), in_mailbox("Subject: hello\n\n")]
    _ = ingest_mail(entries + [entry("c", 50, ""), entry("d", 60, "")])
    later = [entry("again", 60, ""), entry("e", 70, ""), entry("f", 2, "x 2"), entry("g", 0, "")]
    write_file("mail", entries.join("") + later.join(""))

    before = all_files()
    hex = digest(unheld.serial, unheld.records)
    expect run_command("ingest db mail --accept {hex}") == not_held()
    expect run_command("preview db mail {hex}") == not_held()
    expect all_files() == before

    expect run_command("ingest other mail --accept {hex}") == not_held()
    expect run_command("preview other mail {hex}") == not_held()
    expect run_command("verify other") == failed(2, "\"other\": no such file or folder")
  })
}

test "preview prints the journal that accepting would store, and changes nothing" with scenarios {
  with_tool(() => {
    write_file("db/policy", "max-delete 33%\n")
    _ = ingest_mail(deleting_mail())
    write_file("db/policy", "not read")
    write_file("mail", deleting_mail().join("") + in_mailbox("Subject: hi\n\n") + entry("f", 1, ""))

    before = all_files()
    journal = "journal 11 to 12\nchange b 3\ndelete c\nadd e 1\nend of journal\n"
    expect preview_of(12, "a 2;b 3;e 1") == CommandResult { stdout: journal }
    expect all_files() == before

    write_file("db/policy", "")
    _ = accept(12, "a 2;b 3;e 1")
    expect read_file("db/journal-000002")
      == "original 12 sha256 {digest(12, "a 2;b 3;e 1")}\n{journal}"
  })
}

test "with nothing stored, preview prints the snapshot" with scenarios {
  with_tool(() => {
    write_file("db/policy", "sender ops@r\n")
    _ = ingest_mail([entry("a", 1, "y 2;x 1")])
    expect preview_of(1, "x 1;y 2") == printed(1, "x 1;y 2")
    expect accept(1, "x 1;y 2").exit_code == 0
    expect stored_snapshots() == [snapshot(1, "x 1;y 2")]
  })
}

test "preview fails for a serial that isn't newer" with scenarios {
  serial = each(9, 10, 2_147_483_658)
  with_tool(() => {
    write_file("db/policy", "sender ops@r\n")
    _ = ingest_mail([entry_from("ops@r", "a", 10, "x 1"), entry("b", serial, "x 2")])
    expect preview_of(serial, "x 2")
      == failed(2, "serial {serial} isn't newer than 10, which is already applied")
  })
}

// New mail and a new policy, and then a run, which may accept one of the held mails.
data Day { mails: DaysMail, settings: Settings, accepts: u8? }
type DaysMail = List<Mail> where it.size <= 6
type Days = List<Day> where it.size <= 4

test "runs under a changing policy match a simple model" (days: Days) with scenarios {
  set_time_limit(120s)
  with_tool(() => {
    var model = Model {}, mails = List<Mail>()
    for day in days {
      mails.extend(day.mails)
      write_file("mail", mails.map(mail => mail.entry()).join(""))
      write_file("db/policy", day.settings.file())

      holding = mails.filter(mail => model.is_holding(mail))
      accepted =
        day.accepts.map(choice => holding.get(choice % max(holding.size, 1))?.dump) else none
      option = if accepted is some(dump) { " --accept {dump.digest()}" } else { "" }
      result = run_command("ingest db mail{option}")
      expect (result.exit_code, result.stdout) == model.ingest(mails, day.settings, accepted)

      // Even with no policy, a second run stores nothing.
      write_file("db/policy", "")
      again = run_command("ingest db mail")
      expect last_line(again).starts_with("0 stored, ")
      expect (again.exit_code, again.stdout) == model.ingest(mails, day.settings, none)
    }

    expect stored_snapshots()
      == model.stored.map(dump => snapshot(dump.serial(), dump.keys.records))
  })
}

test "whatever interrupts a run, what it would hold is never stored" with scenarios {
  with_tool(() => {
    write_file("db/policy", "max-delete 33%\n")
    write_file("mail", deleting_mail().join("") + entry("rival", 10, "x 1"))
    expected = [snapshot(10, "a 1;b 1;c 1;d 1"), snapshot(11, "a 2;b 2;c 2")]

    simulate(() => { _ = run_command("ingest db mail") })
    so_far = stored_snapshots()
    expect so_far == expected[..so_far.size]

    // Once anything is stored, the holds don't depend on the policy.
    if not so_far.is_empty() { write_file("db/policy", "") }
    expect run_command("ingest db mail").stdout.ends_with("duplicate, 1 refused, 3 held\n")
    power_loss()
    write_file("db/policy", "")
    expect last_line(run_command("ingest db mail")) == "0 stored, 2 duplicate, 1 refused, 3 held"
    expect stored_snapshots() == expected
  })
}

test "whatever interrupts an accepting run, the rest stays held" with scenarios {
  with_tool(() => {
    write_file("db/policy", "max-delete 33%\n")
    _ = ingest_mail(deleting_mail() + [entry("rival", 12, ""), entry("f", 14, "z 1")])
    waiting = [(12, "a 2;b 3;e 1"), (13, "a 2;b 3;e 2")]
    expected = stored_snapshots() + waiting.map(((serial, records)) => snapshot(serial, records))

    simulate(() => { _ = accept(12, "a 2;b 3;e 1") })
    so_far = stored_snapshots()
    expect so_far == expected[..so_far.size]

    write_file("db/policy", "")
    expect last_line(run_command("ingest db mail")).starts_with("0 stored, ")

    // A power cut may have undone the last journal since, but that run has made the rest durable.
    first_unstored = waiting.get(stored_snapshots().size - 2)
    write_file("db/policy", "max-delete 33%\n")
    if first_unstored is some((serial, records)) { _ = accept(serial, records) }
    expect last_line(run_command("ingest db mail")) == "0 stored, 4 duplicate, 1 refused, 2 held"
    expect stored_snapshots() == expected
  })
}

test "holding, accepting and previewing at once act as if one ran after the other" with scenarios {
  set_time_limit(120s)
  run_as_written()
  accepting = "ingest db mail --accept {digest(10, "x 2")}"
  previewing = "preview db mail {digest(11, "x 3")}"
  (first, second) = each(
    (accepting, accepting),
    (accepting, "ingest db other"),
    ("ingest db other", accepting),
    (accepting, previewing),
    (previewing, accepting),
  )
  with_tool(() => {
    write_file("db/policy", "max-jump 5\n")
    _ = ingest_mail([entry("a", 1, "x 1"), entry("b", 10, "x 2"), entry("c", 11, "x 3")])
    write_file("other", entry("d", 12, "x 4"))
    check_concurrent(first, second)
  })
}

test "--new-only reports each refusal and hold once, and a plain run reports them all"
    with scenarios {
  with_tool(() => {
    write_file("db/policy", "max-jump 1000\n")
    far = entry("2", 5000, "a 1;b 2")
    rival = entry("3", 10, "a 9")
    next = entry("4", 11, "a 2")
    late = entry("6", 9, "a 0")
    expect ingest_new([entry("1", 10, "a 1"), far, rival]) == CommandResult {
      exit_code: 4,
      stdout: stored(10, 0, named(1, "1"))
        + held(named(2, "2"), 5000, "a 1;b 2", "jumps 4990 from 10")
        + "1 stored, 0 duplicate, 1 refused, 1 held\n",
      stderr: refused(named(3, "3"), reused),
    }

    expect run_command("ingest db mail --new-only")
      == CommandResult { stdout: "0 stored, 1 duplicate, 0 refused, 2 known\n" }

    expect ingest_new([far, rival, next, cut_entry("5")]) == CommandResult {
      exit_code: 1,
      stdout: "{stored(11, 1, named(3, "4"))}1 stored, 0 duplicate, 1 refused, 2 known\n",
      stderr: refused(named(4, "5"), cut_short),
    }

    older = "serial 9 is older than 11, which is already applied"
    expect ingest_mail([far, rival, next, cut_entry("5"), late]) == CommandResult {
      exit_code: 4,
      stdout: held(named(1, "2"), 5000, "a 1;b 2", "jumps 4990 from 10")
        + "0 stored, 1 duplicate, 3 refused, 1 held\n",
      stderr: refused(named(2, "3"), "as before, {reused}")
        + refused(named(4, "5"), cut_short)
        + refused(named(5, "6"), older),
    }

    expect run_command("ingest db mail --new-only") == CommandResult {
      exit_code: 1,
      stdout: "0 stored, 1 duplicate, 1 refused, 3 known\n",
      stderr: refused(named(5, "6"), "as before, {older}"),
    }

    write_file("mail", far + rival + next + late)
    expect preview_of(5000, "a 1;b 2")
      == CommandResult { stdout: "journal 11 to 5000\nchange a 1\nadd b 2\nend of journal\n" }
    expect run_command("ingest db mail --new-only --accept {digest(5000, "a 1;b 2")}")
      == CommandResult {
        stdout: "{stored(5000, 2, named(1, "2"))}1 stored, 1 duplicate, 0 refused, 2 known\n",
      }
  })
}

test "a mail with no Message-ID or Date is never known" with scenarios {
  headers = each("", "Message-ID:\n", "Message-ID: \nDate: =?utf-8?q?_?=\n")
  with_tool(() => {
    nameless = in_mailbox(headers + attachment("7bit", snapshot(10, "a 9")))
    expect last_line(ingest_new([entry("1", 10, "a 1"), nameless]))
      == "1 stored, 0 duplicate, 1 refused"

    again = run_command("ingest db mail --new-only")
    expect again.exit_code == 1 and again.stdout == "0 stored, 1 duplicate, 1 refused\n"
    expect again.stderr.ends_with(": as before, {reused}\n")
  })
}

test "all trouble but unreadable mail becomes known, and ignored mail is still listed"
    with scenarios {
  with_tool(() => {
    write_file("db/policy", "sender ops@r\nmax-delete 0%\n")
    _ = ingest_mail([entry_from("ops@r", "a", 10, "x 1")])
    entries = [
      in_mailbox(multipart("hello", [])),
      in_mailbox(multipart("garbled", [attachment("base64", "c2Vy!aWFs")])),
      in_mailbox(message("other", "%PDF-1.4\n")),
      cut_entry("cut"),
      entry("stranger", 11, "x 2"),
      entry_from("ops@r", "empty", 11, ""),
      entry_from("ops@r", "late", 9, "x 2"),
      entry_from("ops@r", "opposite", 2_147_483_658, "x 2"),
    ]
    expect last_line(ingest_new(entries)) == "0 stored, 0 duplicate, 5 refused, 2 held"
    expect ingest_new(entries.reversed()) == CommandResult {
      exit_code: 1,
      stdout: ignored(named(8, "hello")) + "0 stored, 0 duplicate, 2 refused, 5 known\n",
      stderr: refused(named(6, "other"), no_snapshot) + refused(named(7, "garbled"), bad_encoding),
    }
  })
}

// What may set later trouble apart from known trouble, and whether that makes it new.
table Change | from: Str   | to: Str           | is_new: Bool {
  sender     | "From: a"   | "From: b"         | false
  subject    | "dump"      | "[registry] dump" | false
  folding    | "2027 06"   | "2027\n 06"       | false
  records    | "x 2"       | "x 9"             | false
  message_id | "<bad@"     | "<again@"         | true
  no_id      | "Message-"  | "Old-"            | true
  date       | "06:00:01"  | "12:00:01"        | true
  no_date    | "Date:"     | "Old:"            | true
  reason     | "serial 10" | "serial 9"        | true
  cut        | "end of"    | "y"               | true
}

test "trouble is recognized by its mail's Message-ID and Date, and its reason" with scenarios {
  change = each(Change.all)
  with_tool(() => {
    bad = in_mailbox(
      "From: a@registry.example\nSubject: dump\nDate: Thu, 7 Jan 2027 06:00:01 +0000\n"
        + multipart("bad", [attachment("7bit", snapshot(10, "x 2"))])
    )
    expect ingest_new([entry("a", 10, "x 1"), bad]).exit_code == 1

    later = bad.replace(change.from, change.to)
    expect later != bad
    expect ingest_new([later]).exit_code == if change.is_new { 1 } else { 0 }

    // Either header is enough, and the first trouble is still known after its mail has been away.
    expect ingest_new([later, bad]).stdout == "0 stored, 0 duplicate, 0 refused, 2 known\n"
  })
}

test "a hold is new if its digest is, and so is a held mail's refusal" with scenarios {
  with_tool(() => {
    write_file("db/policy", "sender ops@r\n")
    _ = ingest_new([entry_from("ops@r", "a", 10, "x 1"), entry("b", 10, "x 2")])
    expect ingest_new([entry("b", 10, "x 2"), entry("b", 10, "x 3")]) == CommandResult {
      exit_code: 4,
      stdout: held(named(2, "b"), 10, "x 3", unlisted)
        + "0 stored, 0 duplicate, 0 refused, 1 held, 1 known\n",
    }

    expect run_command("ingest db mail --new-only --accept {digest(10, "x 2")}") == CommandResult {
      exit_code: 1,
      stdout: "0 stored, 0 duplicate, 1 refused, 1 known\n",
      stderr: refused(named(1, "b"), reused),
    }
  })
}

test "whatever interrupts a --new-only run, no trouble goes unreported" with scenarios {
  set_time_limit(120s)
  with_tool(() => {
    write_file("db/policy", troubled_policy)
    write_file("mail", troubled_mail().join(""))

    var first = CommandResult {}
    simulate(() => { first = run_command("ingest db mail --new-only") })
    second = run_command("ingest db mail --new-only")
    for name in ["far", "rival", "cut"] {
      expect reports_on(second, name)
        or (reports_on(first, name) and last_line(first).ends_with("2 refused, 1 held"))
      if first.exit_code is 2 | 3 { expect reports_on(second, name) }
    }

    expect stored_snapshots() == [snapshot(10, "x 1"), snapshot(11, "x 4")]
    expect run_command("ingest db mail --new-only")
      == CommandResult { stdout: "0 stored, 2 duplicate, 0 refused, 3 known\n" }
  })
}

test "a run that finds damage makes nothing known, though it has reported it" with scenarios {
  with_tool(() => {
    entries = [entry("a", 1, "x 1"), entry("b", 2, "x 2"), cut_entry("cut")]
    _ = ingest_mail(entries)
    tamper("base", "sha256 ", "sha256 0")
    result = ingest_new(entries)
    expect result.exit_code == 3 and reports_on(result, "cut")

    tamper("base", "sha256 0", "sha256 ")
    expect last_line(ingest_new(entries)) == "0 stored, 2 duplicate, 1 refused"
  })
}

test "a list of known trouble that can't be read is left alone, and holds up nothing"
    with scenarios {
  with_tool(() => {
    write_file("db/known", "someone else's notes\n")
    entries = [entry("a", 1, "x 1"), cut_entry("cut")]
    expect ingest_new(entries) == CommandResult {
      exit_code: 1,
      stdout: "{stored(1, 0, named(1, "a"))}1 stored, 0 duplicate, 1 refused\n",
      stderr: "journaler: all trouble is reported as new, since the known list can't be read: "
        + "line 1 of the store's file \"known\" isn't a key and a reason\n"
        + refused(named(2, "cut"), cut_short),
    }

    expect read_file("db/known") == "someone else's notes\n"
    expect ingest_mail(entries).stderr == refused(named(2, "cut"), cut_short)
  })
}

test "a list of known trouble that can't be saved is warned of" with scenarios {
  with_tool(() => {
    _ = ingest_mail([])
    write_file("mail", cut_entry("cut"))
    scenarios.set_disk_fault(:full)
    result = run_command("ingest db mail --new-only")
    expect result.exit_code == 1
    expect result.stderr.starts_with(
      refused(named(1, "cut"), cut_short)
        + "journaler: this trouble may be reported again, since it can't be made known: "
    )

    scenarios.set_disk_fault(:ok)
    expect run_command("ingest db mail --new-only").stderr == refused(named(1, "cut"), cut_short)
  })
}

test "whatever a mail's headers hold, its trouble is known until its line is deleted" (
  header: List<u8>,
) with scenarios {
  with_tool(() => {
    id = "Message-ID: x=?utf-8?b?{codec.base64(header)}?=\n"
    entries = [in_mailbox(id + attachment("7bit", "serial 1\n"))]
    first = ingest_new(entries)
    expect first.exit_code == 1
    expect read_file("db/known")?.cut(' ').1 == first.stderr
    expect ingest_new(entries)
      == CommandResult { stdout: "0 stored, 0 duplicate, 0 refused, 1 known\n" }

    write_file("db/known", "")
    expect ingest_new(entries) == first
  })
}

test "two --new-only runs at once report shared trouble once, and each keeps the other's"
    with scenarios {
  set_time_limit(120s)
  run_as_written()
  with_tool(() => {
    _ = ingest_mail([])
    write_file("one", cut_entry("shared") + cut_entry("a"))
    write_file("other", cut_entry("shared") + cut_entry("b"))
    check_concurrent("ingest db one --new-only", "ingest db other --new-only")
  })
}

// Old mail is cleared out and new mail arrives. Then there's a run, which may try to accept a mail.
data Round {
  cleared: Cleared,
  letters: Letters,
  settings: Settings,
  accepts: u8?,
  is_by_hand: Bool,
}

type Cleared = Int where 0 <= it <= 2
type Letters = List<(Mail, Mishap)> where it.size <= 5
type Mishap = intact | cut | nameless | damaged | not_a_snapshot
type Rounds = List<Round> where it.size <= 6

fn letter_entry(mail: Mail, mishap: Mishap) -> Text {
  match mishap {
    :intact => mail.entry()
    :cut => cut_entry("m{mail.name}")
    :nameless => mail.entry().replace("Message-ID", "Old-ID")
    :damaged => mail.entry().replace("--cut--\n", "")
    :not_a_snapshot => in_mailbox(message("m{mail.name}", "%PDF-1.4\n"))
  }
}

test "--new-only stores, refuses and holds as a plain run does, and reports as a model does" (
  rounds: Rounds,
) with scenarios {
  set_time_limit(120s)
  with_tool(() => {
    var memory = Memory {}, letters = List<(Mail, Mishap)>()
    for round in rounds {
      letters.remove_range(0, min(round.cleared, letters.size))
      letters.extend(round.letters)
      write_file("mail", letters.map(((mail, mishap)) => letter_entry(mail, mishap)).join(""))
      for folder in ["db", "twin"] { write_file("{folder}/policy", round.settings.file()) }

      chosen = if round.accepts is some(at) { letters.get(at % max(letters.size, 1)) } else { none }
      option = if chosen is some((mail, _)) { " --accept {mail.dump.digest()}" } else { "" }
      plain = run_command("ingest twin mail{option}")
      if round.is_by_hand {
        expect run_command("ingest db mail{option}") == plain
      } else {
        expect run_command("ingest db mail{option} --new-only") == memory.with_new_only(plain)
      }

      for name in List.filled_by(30, number => store.file_name(number)) + ["refused", "held"] {
        expect read_file("db/{name}") == read_file("twin/{name}")
      }
    }
  })
}

fn pdf_entry() -> Text {
  in_mailbox(multipart("p", [typed_attachment("application/pdf", "%PDF")]))
}

test "a mail with an unreadable attachment fails every --new-only run" with scenarios {
  with_tool(() => {
    gzipped = "Content-Type: application/gzip\n{attachment("base64", "H4sIAAAAAAAA")}"
    unclosed = in_mailbox(multipart("z", [gzipped]).trim_suffix("--cut--\n"))
    entries = [entry("1", 1, "a 1"), pdf_entry(), unclosed, cut_entry("c")]
    first = ingest_new(entries)
    expect last_line(first) == "1 stored, 0 duplicate, 3 refused"
    expect reports_on(first, "p") and reports_on(first, "z")
    expect ingest_new(entries) == CommandResult {
      exit_code: 1,
      stdout: "0 stored, 1 duplicate, 2 refused, 1 known\n",
      stderr: first.stderr.trim_suffix(refused(named(4, "c"), cut_short)),
    }
  })
}

test "an unreadable attachment is reported even if the known list has it" with scenarios {
  with_tool(() => {
    line = refused("mail 1 id \"<p@r>\"", no_snapshot)
    write_file(
      "db/known",
      "4df4657cecbc12d2eeb00d8d811a63b899bc597169434d5d1b504eb6f71aa703 {line}",
    )
    expect ingest_new([pdf_entry().replace("@registry.example>", "@r>")])
      == CommandResult { exit_code: 1, stdout: "0 stored, 0 duplicate, 1 refused\n", stderr: line }
  })
}
