// Which snapshots `ingest` stores, and in what order.
import server/scenarios { CommandResult, read_file, run_command }
import ../helpers/commands { ingest_mail, with_tool }
import ../helpers/expected { named, printed, refused, stored }
import ../helpers/sample_mail { entry, snapshot }
import ../helpers/stores { stored_files, stored_snapshots }
import ../policy_model { Eighth }

test "snapshots become a base copy and journals, in serial order across the wrap" with scenarios {
  with_tool(() => {
    expect ingest_mail([entry("b", 2, "x 1;y 3;z 4"), entry("a", 4_294_967_295, "w 0;x 1;y 2")])
      == CommandResult {
        stdout: stored(4_294_967_295, 0, named(2, "a"))
          + stored(2, 1, named(1, "b"))
          + "2 stored, 0 duplicate, 0 refused\n",
      }

    expect read_file("db/base")?.cut('\n').1 == snapshot(4_294_967_295, "w 0;x 1;y 2")
    expect read_file("db/journal-000001")?.cut('\n').1
      == "journal 4294967295 to 2\ndelete w\nchange y 3\nadd z 4\nend of journal\n"
  })
}

test "duplicates are skipped, in one run or a later one" with scenarios {
  with_tool(() => {
    entries = [entry("a", 1, "x 1;y 2"), entry("b", 2, "x 2"), entry("c", 1, "y 2;x 1")]
    expect ingest_mail(entries).stdout.ends_with("2 stored, 1 duplicate, 0 refused\n")
    before = stored_files()
    expect ingest_mail(entries) == CommandResult { stdout: "0 stored, 3 duplicate, 0 refused\n" }
    expect stored_files() == before
  })
}

test "late mail is put in its place across the wrap, and an ambiguous serial stays refused"
    with scenarios {
  with_tool(() => {
    opposite = entry("opposite", 2_147_483_647, "a 9")
    ambiguous = "serial 2147483647 is ambiguous, being exactly 2^31 from 4294967295"
    expect ingest_mail([
      entry("a", 4_294_967_295, "a 1;b 1"),
      opposite,
      entry("two", 2, "c 2"),
      entry("one", 1, "c 1;a 2;b 1"),
    ])
      == CommandResult {
        exit_code: 1,
        stdout: stored(4_294_967_295, 0, named(1, "a"))
          + stored(1, 1, named(4, "one"))
          + stored(2, 2, named(3, "two"))
          + "3 stored, 0 duplicate, 1 refused\n",
        stderr: refused(named(2, "opposite"), ambiguous),
      }

    expect run_command("verify db") == CommandResult {
      stdout: "base: serial 4294967295, 2 records, matches the original\n"
        + "journal-000001: serial 1, 3 records, matches the original\n"
        + "journal-000002: serial 2, 1 record, matches the original\n",
    }

    expect run_command("rebuild db --serial 1") == printed(1, "a 2;b 1;c 1")
    expect ingest_mail([opposite]) == CommandResult {
      exit_code: 1,
      stdout: "0 stored, 0 duplicate, 1 refused\n",
      stderr: refused(named(1, "opposite"), "as before, {ambiguous}"),
    }
  })
}

// A delivery's serial is a little way either side of the wrap, so the model can use an ordinary
// sort.
type Step = deliver(Offset, Contents) | run
type Offset = Int where -3 <= it <= 3

table Contents | records: Str {
  empty        | ""
  one          | "x 1"
  changed      | "x 2;y 3"
}

test "runs over a growing mailbox match a simple model" (steps: List<Step>) with scenarios {
  with_tool(() => {
    var entries = List<Text>(), delivered = List<(Int, Contents)>(), kept = List<(Int, Contents)>()
    for step in steps + [Step.run] {
      match step {
        :deliver(offset, contents) => {
          entries.push(entry("m{entries.size}", offset.floor_mod(1 << 32), contents.records))
          delivered.push((offset, contents))
        }
        :run => {
          applied = kept.last()?.0
          for (offset, contents) in delivered {
            is_ahead = if applied is some(latest) { offset > latest } else { true }
            if is_ahead and not kept.any(other => other.0 == offset) {
              kept.push((offset, contents))
            }
          }

          kept.sort_by(pair => pair.0)
          refused = delivered.count(pair => not kept.has(pair))
          result = ingest_mail(entries)
          expect result.stdout.ends_with(", {refused} refused\n")
          expect result.stderr.lines().size == refused
          expect result.exit_code == min(refused, 1)
        }
      }
    }

    expect stored_snapshots()
      == kept.map(((offset, contents)) => snapshot(offset.floor_mod(1 << 32), contents.records))
  })
}

// Serials all around the circle, so that they repeat, wrap, and are exactly half of it apart.
data Delivery { eighth: Eighth, contents: Contents, is_followed_by_run: Bool }
type Deliveries = List<Delivery> where it.size <= 8

test "a second run stores nothing, however the serials wrap" (deliveries: Deliveries)
    with scenarios {
  with_tool(() => {
    var entries = List<Text>()
    for index, delivery in deliveries {
      entries.push(entry("m{index}", delivery.eighth << 29, delivery.contents.records))
      if not delivery.is_followed_by_run and index < deliveries.size - 1 { continue }

      earlier = stored_files().filter(file => file is not none)
      expect ingest_mail(entries).exit_code <= 1
      after_first = stored_files()
      expect after_first[..earlier.size] == earlier
      expect ingest_mail(entries).stdout.starts_with("0 stored, ")
      expect stored_files() == after_first
    }

    // Each stored snapshot was sent, is stored once, and is less than half of the circle ahead.
    sent = deliveries.map(delivery => snapshot(delivery.eighth << 29, delivery.contents.records))
    kept = stored_snapshots()
    eighths = kept.map(text => deliveries[sent.find(text) else panic("it wasn't sent")].eighth)
    expect Set.of(kept).size == kept.size
    for at in 1..kept.size {
      expect 1 <= (eighths[at] - eighths[at - 1]).floor_mod(8) <= 3
    }
  })
}
