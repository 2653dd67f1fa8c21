// Runs that crash, that overlap, or whose mailbox or store is changed under them. What that does to
// refusals, holds and known trouble is tested with each of those.
import io
import sim
import server/scenarios { CommandResult, check_concurrent, power_loss, run_command, write_file }
import ../helpers/commands { ingest_mail, with_tool }
import ../helpers/sample_mail { cut_entry, entry, snapshot, troubled_mail, troubled_policy }
import ../helpers/stores { stored_snapshots }

test "whatever interrupts a run, the next one finishes its work" with scenarios {
  with_tool(() => {
    entries = [
      entry("a", 10, "x 1"),
      entry("bad", 2_147_483_658, "x 2"),
      entry("c", 12, "y 4"),
      entry("d", 11, "x 3"),
    ]
    expected = [snapshot(10, "x 1"), snapshot(11, "x 3"), snapshot(12, "y 4")]
    if each(false, true) { _ = ingest_mail(entries[..1]) }
    write_file("mail", entries.join(""))

    simulate(() => { _ = run_command("ingest db mail") })
    so_far = stored_snapshots()
    expect so_far == expected[..so_far.size]

    expect run_command("ingest db mail").stdout.ends_with("duplicate, 1 refused\n")
    power_loss()
    expect stored_snapshots() == expected
    expect run_command("ingest db mail").stdout == "0 stored, 3 duplicate, 1 refused\n"
  })
}

table Concurrent | arguments: Str {
  ingest_earlier | "ingest db earlier"
  ingest_later   | "ingest db later"
  rebuild        | "rebuild db"
  verify         | "verify db"
}

test "two commands at once act as if one ran after the other" with scenarios {
  first = each(Concurrent.all)
  second = each(Concurrent.all)
  with_tool(() => {
    _ = ingest_mail([entry("a", 1, "x 1")])
    write_file("earlier", entry("b", 2, "x 2"))
    write_file("later", entry("c", 3, "x 3"))
    check_concurrent(first.arguments, second.arguments)
  })
}

// What a mail program may do to the mailbox at any time.
type Tidying = mark_as_read | mark_as_new | clear_old_mail | deliver

const last_operation = 100

test "whenever the mailbox is changed during a run, no snapshot is lost" with scenarios {
  set_time_limit(120s)
  tidying = each(Tidying.all)
  operation = each(1..=last_operation)
  with_tool(() => {
    // These are too long to be read all at once.
    records = "x {"y".repeat(40_000)}"
    [old_mail, a, b, c, later] = List.filled_by(5, n => entry("m{n}", n, records)) else return
    old_and_listed = old_mail.replace("Message-ID", "Status: O\nMessage-ID")
    changed: List<Text> = match tidying {
      :mark_as_read => [old_and_listed.replace("Status: O", "Status: RO"), a, b, c]
      :mark_as_new => [old_mail, a, b, c, later]
      :clear_old_mail => [a, b, c, later, later]
      :deliver => [old_and_listed, a, b, c, later]
    }

    _ = ingest_mail([old_and_listed])
    write_file("mail", old_and_listed + a + b + c)
    (first, change) = sim.pause_at_file_operation(
      operation,
      1m,
      () => run_command("ingest db mail"),
      _ => write_file("mail", changed.join("")),
    )

    if operation == last_operation { expect change is none }  // So no operation was left out.
    if tidying is :deliver { expect first.exit_code == 0 }
    expect ingest_mail(changed + [later]).exit_code == 0
    expect run_command("verify db").stdout.lines().size == 5
  })
}

fn files_in(folder: Path) -> List<(Text, Text)> {
  io.list_names(folder).map(name => (name, io.read_text("{folder}/{name}")))
}

// Runs a command, and just before this file operation, moves db to db.old and fresh to db.
fn run_while_replaced(command: Str, operation: Int) -> CommandResult? {
  (result, replaced) = sim.pause_at_file_operation(
    operation,
    1m,
    () => run_command(command),
    _ => {
      io.rename("db", "db.old")
      io.rename("fresh", "db")
    },
  )

  if replaced is none { none } else { result }
}

test "a run doesn't add its journal to a store that has replaced its own" with scenarios {
  with_tool(() => {
    _ = ingest_mail([entry("a", 1, "a 1"), entry("b", 2, "a 2")])
    write_file("four", entry("d", 4, "a 4"))
    _ = run_command("ingest fresh four")
    fresh = files_in("fresh")

    // This mail is long, so that the run is still reading it.
    write_file("mail", entry("c", 3, "a {"x".repeat(1_000_000)}"))
    expect run_while_replaced("ingest db mail", 60)?.exit_code == 0
    expect files_in("db") == fresh and run_command("verify db").exit_code == 0
    expect run_command("verify db.old").stdout.lines().size == 3
  })
}

const last_operation_of_troubled_run = 250

test "whenever the store is replaced, a run reads and writes just one of the two" with scenarios {
  set_time_limit(120s)
  operation = each(1..=last_operation_of_troubled_run)
  with_tool(() => {
    // The two differ in every file, and each has a twin that's left in peace.
    for (name, serial, policy) in [("db", 9, troubled_policy), ("fresh", 8, "max-jump 2000\n")] {
      entries = [serial - 1, serial, 3000].map(n => entry("{name}{n}", n, "x {n}"))
      write_file("mail", entries.join("") + entry("{name}-rival", serial, "") + cut_entry(name))
      for folder in ["{name}", "{name}-twin"] {
        write_file("{folder}/policy", policy)
        _ = run_command("ingest {folder} mail --new-only")
      }
    }

    old_files = files_in("db")
    new_files = files_in("fresh")
    write_file("mail", troubled_mail().join(""))
    outcome = run_while_replaced("ingest db mail --new-only", operation)

    // So none is left out.
    if operation == last_operation_of_troubled_run { expect outcome is none }

    result = outcome else return
    if files_in("db") == new_files {
      expect result == run_command("ingest db-twin mail --new-only")
      expect files_in("db.old") == files_in("db-twin")
    } else {
      expect result == run_command("ingest fresh-twin mail --new-only")
      expect files_in("db") == files_in("fresh-twin") and files_in("db.old") == old_files
    }
  })
}
