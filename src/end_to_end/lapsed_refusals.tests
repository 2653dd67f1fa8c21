// A refusal lapses if its rival, the snapshot that was in its way, never gets stored.
// The second snapshot is too large for `ingest_without_room`, and deletes the first one's record.
import server/scenarios { CommandResult, read_file, run_command, write_file }
import ../helpers/commands { ingest_mail, last_line, reports_on, with_tool }
import ../helpers/expected { refused, stored }
import ../helpers/sample_mail { digest, entry, snapshot }
import ../helpers/stores { stored_snapshots }

fn clashing_mail() -> List<Text> {
  [entry("first", 1, "a 1"), entry("wrong", 2, wrong_records()), entry("good", 2, "a 2")]
}

fn wrong_records() -> Text { "b {"x".repeat(5_000)}" }

// The lists of refused and held mail can be saved, but a large journal can't.
fn ingest_without_room(options: Str = "") {
  scenarios.main_host().edit_disk(disk => { disk.max_file_size = 2_000 })
  result = run_command("ingest db mail{options}")
  expect result.exit_code == 2 and reports_on(result, "good")
  scenarios.main_host().edit_disk(disk => { disk.max_file_size = 1 << 30 })
}

test "a good snapshot is stored once the one that it clashed with is held or removed"
    with scenarios {
  is_removed = each(false, true)
  with_tool(() => {
    var entries = clashing_mail()
    _ = ingest_mail(entries[..1])
    write_file("mail", entries.join(""))
    ingest_without_room()

    if is_removed { _ = entries.remove(1) } else { write_file("db/policy", "max-delete 10%\n") }
    expect ingest_mail(entries).stderr == ""
    expect stored_snapshots() == [snapshot(1, "a 1"), snapshot(2, "a 2")]
  })
}

test "a good snapshot is stored after a failure to accept the one that it clashed with"
    with scenarios {
  with_tool(() => {
    write_file("db/policy", "max-delete 10%\n")
    _ = ingest_mail(clashing_mail()[..2])
    write_file("mail", clashing_mail().join(""))
    ingest_without_room(" --accept {digest(2, wrong_records())}")

    expect last_line(run_command("ingest db mail")) == "1 stored, 1 duplicate, 0 refused, 1 held"
    expect stored_snapshots() == [snapshot(1, "a 1"), snapshot(2, "a 2")]
  })
}

test "a refusal that has lapsed doesn't return when its rival is stored later" with scenarios {
  with_tool(() => {
    wrong = entry("wrong", 2, wrong_records())
    opposite = entry("good", 2_147_483_650, "a 2")
    write_file("mail", entry("first", 1, "a 1") + wrong + opposite)
    ingest_without_room()

    _ = ingest_mail([wrong, entry("next", 3, "a 3")])
    expect ingest_mail([opposite]).exit_code == 0
  })
}

test "a refusal goes by the rival on its own lap, and not a stored one with that serial"
    with scenarios {
  with_tool(() => {
    _ = ingest_mail([entry("first", 2, "a 1")])
    lap = [entry("b", 1_500_000_000, ""), entry("c", 3_000_000_000, "")]
    write_file("mail", (lap + clashing_mail()[1..]).join(""))
    ingest_without_room()
    expect ingest_mail(clashing_mail()[2..]).exit_code == 0
  })
}

test "a listed refusal lapses if it names a rival that isn't stored, and stands if it names none"
    with scenarios {
  with_tool(() => {
    _ = ingest_mail([entry("first", 1, "a 1")])
    reason = "serial 3 has already been used for different records"
    standing = "ad64259197cda92126ef4ded550386fcd1b14b8f7097eae3d4828b47c5707386 {reason}\n"
    write_file(
      "db/refused",
      "0b345a146598e833c28a52492a7661f482101b18811f0e8847cb4785d04706f1 "
        + "serial 2 has already been used for different records; "
        + "rests on serial 2 sha256 {digest(2, "a 9")}\n{standing}",
    )

    entries = [entry("good", 2, "a 2"), entry("old", 3, "a 3")]
    expect ingest_mail(entries.map(text => text.replace("@registry.example>", "@r>")))
      == CommandResult {
        exit_code: 1,
        stdout: stored(2, 1, "mail 1 id \"<good@r>\"") + "1 stored, 0 duplicate, 1 refused\n",
        stderr: refused("mail 2 id \"<old@r>\"", "as before, {reason}"),
      }

    expect read_file("db/refused") == standing
  })
}

// Each way to be refused, with the serial of the snapshot that's in the way. 10 is already stored.
table Clash       | serial: Int   | in_the_way: Int {
  older           | 9             | 10
  same_as_stored  | 10            | 10
  opposite_stored | 2_147_483_658 | 10
  same_as_first   | 11            | 11
  opposite_first  | 2_147_483_659 | 11
  same_as_last    | 13            | 13
  opposite_last   | 2_147_483_661 | 13
  same_as_late    | 12            | 12
}

fn Clash.entry(self) -> Text { entry(@name, @serial, "x clash") }

// Each clash comes just after the snapshot that's in its way.
fn mail_with_clashes() -> List<Text> {
  [10, 11, 13, 12].flat_map(serial => {
    clashes = Clash.all.filter(clash => clash.in_the_way == serial)
    [entry("m{serial}", serial, "x 1")].list() + clashes.map(clash => clash.entry())
  })
}

fn line_about(result: CommandResult, name: Str) -> Text {
  lines = "{result.stdout}{result.stderr}".lines().map(line => "{line}")
  lines.first_where(line => line.contains("<{name}@")) else panic("it isn't mentioned")
}

test "whatever interrupts a run, its refusals last just if what was in their way is stored"
    with scenarios {
  set_time_limit(120s)
  was_held = each(false, true)
  with_tool(() => {
    entries = mail_with_clashes()
    _ = ingest_mail(entries[..1])
    if was_held {
      write_file("db/policy", "sender ops@r\n")
      _ = ingest_mail(entries)
      write_file("db/policy", "")
    }

    write_file("mail", entries.join(""))
    option = if was_held { " --accept {digest(11, "x 1")}" } else { "" }
    simulate(() => { _ = run_command("ingest db mail{option}") })

    // This makes what's stored durable, and the policy keeps the next run from storing more.
    _ = ingest_mail([])
    so_far = stored_snapshots()
    if not was_held { write_file("db/policy", "sender ops@r\n") }
    result = ingest_mail(Clash.all.map(clash => clash.entry()))
    for clash in Clash.all {
      line = line_about(result, clash.name)
      if not so_far.has(snapshot(clash.in_the_way, "x 1"))
          or (was_held and clash.in_the_way == 10) {
        expect line.starts_with("held ")
      } else if so_far.size > 1 {
        expect line.contains(": as before, ")
      }
    }

    expect stored_snapshots() == so_far
  })
}
