// Deciding on a held snapshot, with `preview` and `--accept`.
import server/scenarios { CommandResult, check_concurrent, read_file, run_command, write_file }
import ../helpers/commands { accept, ingest_mail, last_line, preview_of, with_tool }
import ../helpers/expected {
  failed, held, named, named_from, not_held, printed, refused, stored, unlisted,
}
import ../helpers/sample_mail { deleting_mail, digest, entry, entry_from, in_mailbox, snapshot }
import ../helpers/stores { all_files, stored_files, stored_snapshots }

test "preview prints the journal that accepting would store, and changes nothing" with scenarios {
  with_tool(() => {
    write_file("db/policy", "max-delete 33%\n")
    _ = ingest_mail(deleting_mail())
    write_file("db/policy", "not read")
    write_file("mail", deleting_mail().join("") + in_mailbox("Subject: hi\n\n") + entry("f", 1, ""))

    before = all_files()
    journal = "journal 11 to 12\nchange b 3\ndelete c\nadd e 1\nend of journal\n"
    expect preview_of(12, "a 2;b 3;e 1") == CommandResult { stdout: journal }
    expect all_files() == before

    write_file("db/policy", "")
    _ = accept(12, "a 2;b 3;e 1")
    expect read_file("db/journal-000002")
      == "original 12 sha256 {digest(12, "a 2;b 3;e 1")}\n{journal}"
  })
}

test "with nothing stored, preview prints the snapshot" with scenarios {
  with_tool(() => {
    write_file("db/policy", "sender ops@r\n")
    _ = ingest_mail([entry("a", 1, "y 2;x 1")])
    expect preview_of(1, "x 1;y 2") == printed(1, "x 1;y 2")
    expect accept(1, "x 1;y 2").exit_code == 0
    expect stored_snapshots() == [snapshot(1, "x 1;y 2")]
  })
}

test "preview finds a hold that an earlier version listed" with scenarios {
  with_tool(() => {
    key = "a55930792da0736f503ca72207c4dc55cce76b8f190c208a90e442d3884eed13"
    write_file("db/held", "{key} serial 5 {unlisted}\n")
    write_file("mail", entry("h", 5, "b 2;a 1").replace("@registry.example>", "@r>"))
    expect preview_of(5, "a 1;b 2") == printed(5, "a 1;b 2")
  })
}

test "preview fails for a serial that isn't newer" with scenarios {
  serial = each(9, 10, 2_147_483_658)
  with_tool(() => {
    write_file("db/policy", "sender ops@r\n")
    _ = ingest_mail([entry_from("ops@r", "a", 10, "x 1"), entry("b", serial, "x 2")])
    expect preview_of(serial, "x 2")
      == failed(2, "serial {serial} isn't newer than 10, which is already applied")
  })
}

test "accepting a snapshot lets in those after it, and earlier ones stay held" with scenarios {
  with_tool(() => {
    write_file("db/policy", "max-delete 33%\n")
    _ = ingest_mail(deleting_mail())
    still_held = held(named(2, "b"), 11, "", "deletes 4 of 4 records")
    expect accept(12, "a 2;b 3;e 1") == CommandResult {
      exit_code: 4,
      stdout: stored(12, 2, named(4, "d"))
        + stored(13, 3, named(5, "e"))
        + "{still_held}2 stored, 2 duplicate, 0 refused, 1 held\n",
    }

    expect accept(12, "a 2;b 3;e 1") == not_held()
    expect run_command("ingest db mail").stdout
      == "{still_held}0 stored, 4 duplicate, 0 refused, 1 held\n"
  })
}

test "accepting waives all of the policy, for that snapshot alone" with scenarios {
  with_tool(() => {
    write_file("db/policy", "sender ops@r\nmax-jump 5\nmax-delete 0%\n")
    _ = ingest_mail([
      entry_from("ops@r", "a", 1, "x 1"),
      entry_from("ops@r", "earlier", 101, "y 2"),
      entry("b", 100, "y 1"),
      entry("c", 102, "y 3"),
      entry_from("ops@r", "d", 100, "y 9"),
      entry_from("ops@r", "e", 106, "y 4"),
    ])
    holds = held(named_from(2, "ops@r", "earlier"), 101, "y 2", "jumps 100 from 1")
      + held(named(4, "c"), 102, "y 3", unlisted)
      + held(named_from(6, "ops@r", "e"), 106, "y 4", "jumps 6 from 100")
    expect accept(100, "y 1").stdout
      == "{stored(100, 1, named(3, "b"))}{holds}1 stored, 1 duplicate, 1 refused, 3 held\n"
    expect run_command("ingest db mail").stdout
      == "{holds}0 stored, 2 duplicate, 1 refused, 3 held\n"
  })
}

test "an accepted snapshot that goes backwards is refused, and no longer held" with scenarios {
  with_tool(() => {
    write_file("db/policy", "max-jump 5\n")
    _ = ingest_mail([entry("a", 1, "x 1"), entry("b", 7, "x 2")])
    _ = ingest_mail([entry("b", 7, "x 2"), entry("c", 5, "x 3"), entry("d", 9, "x 4")])
    before = stored_files()
    expect accept(7, "x 2") == CommandResult {
      exit_code: 1,
      stdout: "0 stored, 2 duplicate, 1 refused\n",
      stderr: refused(named(1, "b"), "serial 7 is older than 9, which is already applied"),
    }

    expect stored_files() == before and read_file("db/held") == ""
    expect accept(7, "x 2") == not_held()
  })
}

test "accepting doesn't release a mail that's in another mailbox" with scenarios {
  with_tool(() => {
    write_file("db/policy", "max-jump 5\n")
    _ = ingest_mail([entry("a", 1, "x 1"), entry("b", 7, "x 2"), entry("c", 8, "x 3")])
    write_file("mail", entry("b", 7, "x 2"))
    expect accept(7, "x 2").exit_code == 0
    expect last_line(ingest_mail([entry("c", 8, "x 3")]))
      == "0 stored, 0 duplicate, 0 refused, 1 held"
  })
}

test "of two --accept options, only the last counts" with scenarios {
  with_tool(() => {
    write_file("db/policy", "max-jump 2\n")
    entries = [entry("a", 1, "x 1"), entry("b", 5, "x 2"), entry("c", 9, "x 3")]
    _ = ingest_mail(entries)
    result = ingest_mail(entries, "--accept {digest(5, "x 2")} --accept {digest(9, "x 3")}")
    expect last_line(result) == "1 stored, 1 duplicate, 0 refused, 1 held"
    expect stored_snapshots() == [snapshot(1, "x 1"), snapshot(9, "x 3")]
  })
}

// Snapshots that can't be decided on.
table Unheld | serial: Int | records: Str {
  stored     | 1           | "x 1"
  refused    | 1           | "x 9"
  removed    | 50          | ""
  sent_again | 60          | ""
  new        | 70          | ""
  unknown    | 80          | ""
}

test "asking for what isn't held changes nothing" with scenarios {
  unheld = each(Unheld.all)
  with_tool(() => {
    write_file("db/policy", "max-jump 5\n")
    entries = [entry("a", 1, "x 1"), entry("b", 1, "x 9"), in_mailbox("Subject: hello\n\n")]
    _ = ingest_mail(entries + [entry("c", 50, ""), entry("d", 60, "")])
    later = [entry("again", 60, ""), entry("e", 70, ""), entry("f", 2, "x 2"), entry("g", 0, "")]
    write_file("mail", entries.join("") + later.join(""))

    before = all_files()
    hex = digest(unheld.serial, unheld.records)
    expect run_command("ingest db mail --accept {hex}") == not_held()
    expect run_command("preview db mail {hex}") == not_held()
    expect all_files() == before

    expect run_command("ingest other mail --accept {hex}") == not_held()
    expect run_command("preview other mail {hex}") == not_held()
    expect run_command("verify other") == failed(2, "\"other\": no such file or folder")
  })
}

test "whatever interrupts an accepting run, the rest stays held" with scenarios {
  with_tool(() => {
    write_file("db/policy", "max-delete 33%\n")
    _ = ingest_mail(deleting_mail() + [entry("rival", 12, ""), entry("f", 14, "z 1")])
    waiting = [(12, "a 2;b 3;e 1"), (13, "a 2;b 3;e 2")]
    expected = stored_snapshots() + waiting.map(((serial, records)) => snapshot(serial, records))

    simulate(() => { _ = accept(12, "a 2;b 3;e 1") })
    so_far = stored_snapshots()
    expect so_far == expected[..so_far.size]

    write_file("db/policy", "")
    expect last_line(run_command("ingest db mail")).starts_with("0 stored, ")

    // A power cut may have undone the last journal since, but that run has made the rest durable.
    first_unstored = waiting.get(stored_snapshots().size - 2)
    write_file("db/policy", "max-delete 33%\n")
    if first_unstored is some((serial, records)) { _ = accept(serial, records) }
    expect last_line(run_command("ingest db mail")) == "0 stored, 4 duplicate, 1 refused, 2 held"
    expect stored_snapshots() == expected
  })
}

test "holding, accepting and previewing at once act as if one ran after the other" with scenarios {
  set_time_limit(120s)
  run_as_written()
  accepting = "ingest db mail --accept {digest(10, "x 2")}"
  previewing = "preview db mail {digest(11, "x 3")}"
  (first, second) = each(
    (accepting, accepting),
    (accepting, "ingest db other"),
    ("ingest db other", accepting),
    (accepting, previewing),
    (previewing, accepting),
  )
  with_tool(() => {
    write_file("db/policy", "max-jump 5\n")
    _ = ingest_mail([entry("a", 1, "x 1"), entry("b", 10, "x 2"), entry("c", 11, "x 3")])
    write_file("other", entry("d", 12, "x 4"))
    check_concurrent(first, second)
  })
}
