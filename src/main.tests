// These tests run the real main on a simulated machine.
import server/scenarios { CommandResult, read_file, run_command, write_file }
import ./sample_mail { attachment, entry, in_mailbox, message, multipart, snapshot }

fn with_tool(scene: fn()) { scenarios.run(main, autostart: false, scene) }

fn ingest_mail(entries: [Text]) -> CommandResult {
  write_file("mail", entries.join(""))
  run_command("ingest db mail")
}

// How a report names the mail that `entry` made with this name.
fn named(number: Int, name: Str) -> Text { "mail {number} id \"<{name}@registry.example>\"" }

fn stored_files() -> List<Text?> {
  List.filled_by(9, number => read_file("db/{store.file_name(number)}"))
}

test "snapshots become a base copy and journals, in serial order across the wrap" with scenarios {
  with_tool(() => {
    expect ingest_mail([entry("b", 2, "x 1;y 3;z 4"), entry("a", 4_294_967_295, "w 0;x 1;y 2")])
      == CommandResult {
        stdout: "stored serial 4294967295 as base: {named(2, "a")}\n"
          + "stored serial 2 as journal-000001: {named(1, "b")}\n"
          + "2 stored, 0 duplicate, 0 refused\n",
      }

    expect read_file("db/base")?.cut('\n').1 == snapshot(4_294_967_295, "w 0;x 1;y 2")
    expect read_file("db/journal-000001")?.cut('\n').1
      == "journal 4294967295 to 2\ndelete w\nchange y 3\nadd z 4\nend of journal\n"
  })
}

test "duplicates are skipped, in one run or a later one" with scenarios {
  with_tool(() => {
    entries = [entry("a", 1, "x 1;y 2"), entry("b", 2, "x 2"), entry("c", 1, "y 2;x 1")]
    expect ingest_mail(entries).stdout.ends_with("2 stored, 1 duplicate, 0 refused\n")
    before = stored_files()
    expect ingest_mail(entries) == CommandResult { stdout: "0 stored, 3 duplicate, 0 refused\n" }
    expect stored_files() == before
  })
}

table Bad     | serial: Int   | reason: Str {
  backwards   | 7             | "is older than 10, which is already applied"
  before_wrap | 4_294_967_290 | "is older than 10, which is already applied"
  rewritten   | 5             | "is older than 10, which is already applied"
  reused      | 10            | "has already been used for different records"
  opposite    | 2_147_483_658 | "is ambiguous, being exactly 2^31 from 10"
}

test "a refused snapshot names its mail, and changes no stored snapshot" (bad: Bad) with scenarios {
  with_tool(() => {
    _ = ingest_mail([entry("a", 5, "x 1"), entry("b", 10, "x 2")])
    before = stored_files()
    expect ingest_mail([entry("bad", bad.serial, "x 3")]) == CommandResult {
      exit_code: 1,
      stdout: "0 stored, 0 duplicate, 1 refused\n",
      stderr: "refused {named(1, "bad")}: serial {bad.serial} {bad.reason}\n",
    }

    expect stored_files() == before
  })
}

test "bad mail doesn't hold up the rest" with scenarios {
  with_tool(() => {
    result = ingest_mail([
      in_mailbox("Subject: hello\n\nNo files today.\n"),
      in_mailbox(message("short", "serial 3\nx 1\n")),
      in_mailbox(multipart("garbled", [attachment("base64", "c2Vy!aWFs")])),
      in_mailbox(multipart("two", [2, 1].map(serial => attachment("7bit", snapshot(serial, ""))))),
    ])
    expect result == CommandResult {
      exit_code: 1,
      stdout: "ignored mail 1 subject hello: no snapshot is attached\n"
        + "stored serial 1 as base: {named(4, "two")}\n"
        + "stored serial 2 as journal-000001: {named(4, "two")}\n"
        + "2 stored, 0 duplicate, 2 refused\n",
      stderr: "refused {named(2, "short")}: its snapshot is malformed: it stops before \"end of snapshot\"\n"
        + "refused {named(3, "garbled")}: it's damaged: "
        + "\"a part's Base64, quoted-printable or uuencode is damaged\"\n",
    }
  })
}

test "a mailbox may be empty, but has to be an mbox file" with scenarios {
  with_tool(() => {
    expect ingest_mail([]) == CommandResult { stdout: "0 stored, 0 duplicate, 0 refused\n" }
    expect ingest_mail(["serial 1\n"]).exit_code == 2
    expect run_command("ingest db nowhere")
      == CommandResult { exit_code: 2, stderr: "journaler: \"nowhere\": no such file or folder\n" }
  })
}

test "nothing is added to a damaged store" with scenarios {
  with_tool(() => {
    _ = ingest_mail([entry("a", 1, "x 1")])
    write_file("db/base", (read_file("db/base") else "").replace("x 1", "x 9"))
    expect ingest_mail([entry("b", 2, "x 2")]) == CommandResult {
      exit_code: 3,
      stderr: "journaler: the store is damaged: base doesn't rebuild to match the original\n",
    }

    expect read_file("db/journal-000001") is none
  })
}
