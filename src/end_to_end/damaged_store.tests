// What each command does when the base copy or a journal has been altered.
import server/scenarios { CommandResult, read_file, run_command, write_file }
import ../helpers/commands { accept, ingest_mail, preview_of, with_tool }
import ../helpers/expected { damaged, printed }
import ../helpers/sample_mail { deleting_mail, digest, entry, snapshot }
import ../helpers/stores { all_files, stored_files, tamper }
import ../store

test "nothing is added to a damaged store" with scenarios {
  with_tool(() => {
    _ = ingest_mail([entry("a", 1, "x 1")])
    tamper("base", "x 1", "x 9")
    expect ingest_mail([entry("b", 2, "x 2")])
      == damaged("base doesn't rebuild to match the original")

    expect read_file("db/journal-000001") is none
  })
}

test "verify finds damage that a later journal covers up" with scenarios {
  with_tool(() => {
    _ = ingest_mail([entry("a", 1, "x 1"), entry("b", 2, "x 2"), entry("c", 3, "x 3")])
    expect run_command("verify db").exit_code == 0
    tamper("journal-000001", "x 2", "x 9")

    mismatched = damaged("journal-000001 doesn't rebuild to match the original")
    expect run_command("rebuild db --serial 2") == mismatched
    expect run_command("rebuild db") == printed(3, "x 3")
    expect run_command("verify db")
      == CommandResult { ..mismatched, stdout: "base: serial 1, 1 record, matches the original\n" }
  })
}

test "the base copy can still be rebuilt if the journal after it is wrong" with scenarios {
  with_tool(() => {
    write_file("db/base", "original 1 sha256 {digest(1, "a 1")}\n{snapshot(1, "a 1")}")
    write_file(
      "db/journal-000001",
      "original 2 sha256 {digest(2, "a 2")}\njournal 1 to 2\nchange a 7\nend of journal\n",
    )

    expect run_command("verify db") == CommandResult {
      ..damaged("journal-000001 doesn't rebuild to match the original"),
      stdout: "base: serial 1, 1 record, matches the original\n",
    }

    expect run_command("rebuild db --journal 0") == printed(1, "a 1")
  })
}

// Edits to a journal that leave the snapshot that it leads to as it was.
table Misstatement | from: Str  | to: Str {
  change_as_add    | "change y" | "add y"
  add_as_change    | "add z"    | "change z"
  delete_of_none   | "delete w" | "delete v\ndelete w"
  change_to_same   | "change y" | "change x 1\nchange y"
  add_of_same      | "change y" | "add x 1\nchange y"
}

test "verify finds an edit that's untrue, even if the snapshot comes out right" with scenarios {
  misstatement = each(Misstatement.all)
  with_tool(() => {
    _ = ingest_mail([entry("a", 1, "w 0;x 1;y 2"), entry("b", 2, "x 1;y 3;z 4")])
    tamper("journal-000001", misstatement.from, misstatement.to)

    expect run_command("verify db") == CommandResult {
      ..damaged("journal-000001 has an edit that doesn't fit the snapshot before it"),
      stdout: "base: serial 1, 3 records, matches the original\n",
    }

    expect run_command("rebuild db") == printed(2, "x 1;y 3;z 4")
  })
}

test "whichever byte is damaged, a command is right or reports damage" with scenarios {
  with_tool(() => {
    entries = [entry("a", 1, "x 1;y 1"), entry("b", 3, "x 2;z 2"), entry("c", 5, "x 3;z 2")]
    _ = ingest_mail(entries)
    commands = ["ingest db mail", "verify db", "rebuild db --serial 1", "rebuild db --serial 3"]
    expected = commands.map(command => run_command(command))

    name = store.file_name(each(0..3))
    whole = (read_file("db/{name}") else panic("it was stored")).into_bytes()
    for index in 0..whole.size {
      var content = copy whole
      content[index] ^= 1
      write_file("db/{name}", content)
      before = stored_files()

      results = commands.map(command => run_command(command))
      for at, result in results { expect result == expected[at] or result.exit_code == 3 }
      expect results[1].exit_code == 3
      expect stored_files() == before and read_file("db/refused") is none
    }
  })
}

// Files that another follows.
table Earlier | file: Str        | serial: Int {
  base        | "base"           | 1
  journal     | "journal-000001" | 2
}

test "an altered serial in a file's first line is damage to every command" with scenarios {
  earlier = each(Earlier.all)
  with_tool(() => {
    entries = [entry("a", 1, "x 1"), entry("b", 2, "x 2"), entry("c", 3, "x 3")]
    _ = ingest_mail(entries)
    tamper(earlier.file, "original {earlier.serial} ", "original 9 ")

    mismatched = damaged("{earlier.file} doesn't rebuild to match the original")
    expect run_command("verify db").stderr == mismatched.stderr
    expect run_command("rebuild db --serial {earlier.serial}") == mismatched
    expect run_command("rebuild db --serial 9") == mismatched
    expect ingest_mail(entries) == mismatched
    expect read_file("db/refused") is none
    expect run_command("rebuild db") == printed(3, "x 3")
  })
}

test "an altered serial doesn't make rebuild choose an older snapshot" with scenarios {
  with_tool(() => {
    laps = [7, 1_500_000_000, 3_000_000_000, 7, 8]
    _ = ingest_mail(List.filled_by(laps.size, n => entry("m{n}", laps[n], "x {n}")))
    tamper("journal-000003", "original 7 ", "original 6 ")
    expect run_command("rebuild db --serial 7")
      == damaged("journal-000003 doesn't rebuild to match the original")
  })
}

test "a serial that's altered in both places is damage, and not a missing snapshot" with scenarios {
  with_tool(() => {
    _ = ingest_mail([entry("a", 1, "x 1"), entry("b", 2, "x 2")])
    tamper("base", "original 1 ", "original 0 ")
    tamper("base", "serial 1\n", "serial 0\n")
    expect run_command("rebuild db --serial 1")
      == damaged("journal-000001 doesn't follow the snapshot before it")
  })
}

test "an altered digest doesn't get a stored mail refused, or stored again" with scenarios {
  // From the second of these, the base copy's serial looks newer.
  latest = each(1_500_000_001, 3_000_000_000)
  with_tool(() => {
    entries = [entry("a", 1, "x 1"), entry("b", 1_500_000_000, "x 2"), entry("c", latest, "x 3")]
    _ = ingest_mail(entries)
    tamper("base", "sha256 ", "sha256 0")
    before = stored_files()

    result = ingest_mail(entries)
    expect result.exit_code == 3
    expect result.stderr.ends_with(damaged("base doesn't rebuild to match the original").stderr)
    expect stored_files() == before and read_file("db/refused") is none
  })
}

test "an altered digest doesn't get a stored mail held" with scenarios {
  with_tool(() => {
    entries = [entry("a", 1, "x 1"), entry("b", 2, "x 2")]
    _ = ingest_mail(entries)
    write_file("db/policy", "sender ops@r\n")
    tamper("base", "sha256 ", "sha256 0")
    expect ingest_mail(entries) == damaged("base doesn't rebuild to match the original")
    expect read_file("db/held") is none
  })
}

test "an altered digest doesn't make an accepted snapshot look held" with scenarios {
  with_tool(() => {
    write_file("db/policy", "max-delete 33%\n")
    _ = ingest_mail(deleting_mail())
    _ = accept(12, "a 2;b 3;e 1")
    tamper("journal-000002", "sha256 ", "sha256 0")

    mismatched = damaged("journal-000002 doesn't rebuild to match the original")
    expect preview_of(12, "a 2;b 3;e 1") == mismatched
    expect run_command("ingest db mail") == mismatched
  })
}

test "an altered digest doesn't release a mail that was refused for that snapshot" with scenarios {
  with_tool(() => {
    bad = entry("bad", 2_147_483_658, "x 2")
    _ = ingest_mail([entry("a", 10, "x 1"), bad, entry("c", 11, "x 3")])
    tamper("base", "sha256 ", "sha256 0")
    before = all_files()
    expect ingest_mail([bad]) == damaged("base doesn't rebuild to match the original")
    expect all_files() == before
  })
}
