// Which snapshots the policy holds, and that they stay held.
import server/scenarios { CommandResult, power_loss, read_file, run_command, write_file }
import ../helpers/commands { ingest_mail, last_line, with_tool }
import ../helpers/expected { failed, held, named, named_from, printed, refused, stored, unlisted }
import ../helpers/sample_mail { deleting_mail, entry, entry_from, in_mailbox, message, snapshot }
import ../helpers/stores { stored_files, stored_snapshots, tamper }
import ../policy_model { Mail, Model, Settings }

test "a wrong line in the policy stops ingest, and no other command" with scenarios {
  with_tool(() => {
    _ = ingest_mail([entry("a", 1, "x 1")])
    write_file("db/policy", "max-jump 5\nmax-delete 10\n")
    before = stored_files()
    expect ingest_mail([entry("b", 2, "x 2"), entry("old", 0, "x 0")])
      == failed(2, "line 2 of the policy isn't a valid setting, or repeats an earlier one")
    expect stored_files() == before and read_file("db/refused") is none

    expect run_command("rebuild db") == printed(1, "x 1")
    expect run_command("verify db").exit_code == 0
  })
}

test "a snapshot is held unless its mail's one sender is listed" with scenarios {
  with_tool(() => {
    write_file("db/policy", "sender ops@r\nsender backup@r\n")
    result = ingest_mail([
      entry_from("Registry <OPS@R>", "a", 1, "a 1"),
      entry_from(`"ops@r" <eve@x>`, "b", 2, "a evil"),
      entry_from("backup@r", "c", 2, "a 2"),
      entry("d", 3, "a 3"),
      entry_from("ops@r, eve@x", "e", 4, "a 4"),
      entry_from("eve@x", "f", 1, "a 1"),
    ])
    expect result == CommandResult {
      exit_code: 4,
      stdout: stored(1, 0, named_from(1, "Registry <OPS@R>", "a"))
        + stored(2, 1, named_from(3, "backup@r", "c"))
        + held(named_from(2, `\x22ops@r\x22 <eve@x>`, "b"), 2, "a evil", unlisted)
        + held(named(4, "d"), 3, "a 3", unlisted)
        + held(named_from(5, "ops@r, eve@x", "e"), 4, "a 4", unlisted)
        + "2 stored, 1 duplicate, 0 refused, 3 held\n",
    }
  })
}

test "an unlisted sender's mail is only held if it has a snapshot that's new to the store"
    with scenarios {
  with_tool(() => {
    entries = [entry("a", 10, "x 1"), entry("b", 10, "x 2"), in_mailbox(message("c", "serial 3\n"))]
    _ = ingest_mail(entries)
    again = ingest_mail(entries)

    write_file("db/policy", "sender ops@r\n")
    expect ingest_mail(entries + [entry("old", 9, "x 3")]) == CommandResult {
      exit_code: 4,
      stdout: held(named(4, "old"), 9, "x 3", unlisted)
        + "0 stored, 1 duplicate, 2 refused, 1 held\n",
      stderr: again.stderr,
    }
  })
}

test "a jump over the limit is held, and stays held when it's no longer one" with scenarios {
  with_tool(() => {
    write_file("db/policy", "# limits\n\nmax-jump 5\nmax-delete 50%\n")
    entries = [
      entry("a", 4_294_967_294, "a 1;b 1;c 1;d 1"),
      entry("b", 2_000_000_000, ""),
      entry("c", 8, "a 3;b 2"),
      entry("d", 3, "a 2;b 2"),
      entry("e", 14, "a 4;b 2"),
    ]
    holds = held(named(2, "b"), 2_000_000_000, "", "jumps 1999999992 from 8")
      + held(named(5, "e"), 14, "a 4;b 2", "jumps 6 from 8")
    expect ingest_mail(entries) == CommandResult {
      exit_code: 4,
      stdout: stored(4_294_967_294, 0, named(1, "a"))
        + stored(3, 1, named(4, "d"))
        + stored(8, 2, named(3, "c"))
        + "{holds}3 stored, 0 duplicate, 0 refused, 2 held\n",
    }

    write_file("db/policy", "")
    expect ingest_mail(entries + [entry("f", 9, "a 9;b 2"), entry("g", 7, "a 7")])
      == CommandResult {
        exit_code: 4,
        stdout: "{stored(9, 3, named(6, "f"))}{holds}1 stored, 3 duplicate, 1 refused, 2 held\n",
        stderr: refused(named(7, "g"), "serial 7 is older than 8, which is already applied"),
      }
  })
}

test "a mass deletion is held, and a corrected snapshot with its serial is stored" with scenarios {
  with_tool(() => {
    write_file("db/policy", "max-delete 33%\n")
    expect ingest_mail(deleting_mail()) == CommandResult {
      exit_code: 4,
      stdout: stored(10, 0, named(1, "a"))
        + stored(11, 1, named(3, "c"))
        + held(named(2, "b"), 11, "", "deletes 4 of 4 records")
        + held(named(4, "d"), 12, "a 2;b 3;e 1", "deletes 1 of 3 records")
        + held(named(5, "e"), 13, "a 2;b 3;e 2", "deletes 1 of 3 records")
        + "2 stored, 0 duplicate, 0 refused, 3 held\n",
    }
  })
}

test "with no deletions allowed, records may still be added and changed" with scenarios {
  with_tool(() => {
    write_file("db/policy", "max-delete 0%\n")
    _ = ingest_mail([entry("a", 1, ""), entry("b", 2, "x 1"), entry("c", 3, "x 2")])
    expect ingest_mail([entry("d", 4, "y 1;z 1")]).stdout
      == held(named(1, "d"), 4, "y 1;z 1", "deletes 1 of 1 records")
        + "0 stored, 0 duplicate, 0 refused, 1 held\n"
    expect stored_snapshots().size == 3
  })
}

test "a held snapshot doesn't make another ambiguous, or let a stale one in" with scenarios {
  with_tool(() => {
    write_file("db/policy", "max-jump 1000\n")
    _ = ingest_mail([entry("a", 100, "x 1")])
    result = ingest_mail([
      entry("far", 2_000_000_000, ""),
      entry("farther", 2_147_483_749, ""),
      entry("b", 101, "x 2"),
      entry("stale", 50, "x 0"),
    ])
    expect last_line(result) == "1 stored, 0 duplicate, 2 refused, 1 held"
    expect stored_snapshots() == [snapshot(100, "x 1"), snapshot(101, "x 2")]
  })
}

test "a copy of a held mail isn't refused for the snapshot that corrected it" with scenarios {
  with_tool(() => {
    write_file("db/policy", "max-delete 33%\n")
    entries = deleting_mail()[..3] + [deleting_mail()[1]]
    expect last_line(ingest_mail(entries)) == "2 stored, 0 duplicate, 0 refused, 2 held"
    expect last_line(ingest_mail(entries)) == "0 stored, 2 duplicate, 0 refused, 2 held"
  })
}

test "a held mail stays held, until another mail brings its snapshot" with scenarios {
  with_tool(() => {
    write_file("db/policy", "sender ops@r\n")
    stranger = entry("a", 1, "x 1")
    first = ingest_mail([stranger])
    expect first.exit_code == 4 and stored_snapshots().is_empty()

    write_file("db/policy", "")
    expect ingest_mail([stranger.replace("Message-ID", "Status: RO\nMessage-ID")]) == first

    entries = [stranger, entry("b", 1, "x 1")]
    expect last_line(ingest_mail(entries)) == "1 stored, 0 duplicate, 0 refused, 1 held"
    expect ingest_mail(entries) == CommandResult { stdout: "0 stored, 2 duplicate, 0 refused\n" }
  })
}

test "nothing is stored while the list of held mail can't be read" with scenarios {
  with_tool(() => {
    write_file("db/policy", "sender ops@r\n")
    _ = ingest_mail([entry("a", 1, "x 1")])
    write_file("db/policy", "")
    tamper("held", " serial", "serial")
    expect ingest_mail([entry("a", 1, "x 1")])
      == failed(2, "line 1 of the store's file \"held\" isn't a key and a reason")
  })
}

test "whatever interrupts a run, what it would hold is never stored" with scenarios {
  with_tool(() => {
    write_file("db/policy", "max-delete 33%\n")
    write_file("mail", deleting_mail().join("") + entry("rival", 10, "x 1"))
    expected = [snapshot(10, "a 1;b 1;c 1;d 1"), snapshot(11, "a 2;b 2;c 2")]

    simulate(() => { _ = run_command("ingest db mail") })
    so_far = stored_snapshots()
    expect so_far == expected[..so_far.size]

    // Once anything is stored, the holds don't depend on the policy.
    if not so_far.is_empty() { write_file("db/policy", "") }
    expect run_command("ingest db mail").stdout.ends_with("duplicate, 1 refused, 3 held\n")
    power_loss()
    write_file("db/policy", "")
    expect last_line(run_command("ingest db mail")) == "0 stored, 2 duplicate, 1 refused, 3 held"
    expect stored_snapshots() == expected
  })
}

// New mail and a new policy, and then a run, which may accept one of the held mails.
data Day { mails: DaysMail, settings: Settings, accepts: u8? }
type DaysMail = List<Mail> where it.size <= 6
type Days = List<Day> where it.size <= 4

test "runs under a changing policy match a simple model" (days: Days) with scenarios {
  set_time_limit(120s)
  with_tool(() => {
    var model = Model {}, mails = List<Mail>()
    for day in days {
      mails.extend(day.mails)
      write_file("mail", mails.map(mail => mail.entry()).join(""))
      write_file("db/policy", day.settings.file())

      holding = mails.filter(mail => model.is_holding(mail))
      accepted =
        day.accepts.map(choice => holding.get(choice % max(holding.size, 1))?.dump) else none
      option = if accepted is some(dump) { " --accept {dump.digest()}" } else { "" }
      result = run_command("ingest db mail{option}")
      expect (result.exit_code, result.stdout) == model.ingest(mails, day.settings, accepted)

      // Even with no policy, a second run stores nothing.
      write_file("db/policy", "")
      again = run_command("ingest db mail")
      expect last_line(again).starts_with("0 stored, ")
      expect (again.exit_code, again.stdout) == model.ingest(mails, day.settings, none)
    }

    expect stored_snapshots()
      == model.stored.map(dump => snapshot(dump.serial(), dump.keys.records))
  })
}
