// What `rebuild` prints of a sound store.
import server/scenarios { run_command, write_file }
import ../helpers/commands { ingest_mail, with_tool }
import ../helpers/expected { failed, printed }
import ../helpers/sample_mail { entry, snapshot }
import ../helpers/stores { stored_snapshots }

test "any snapshot can be rebuilt, even if its serial has come around again" with scenarios {
  with_tool(() => {
    _ = ingest_mail([
      entry("a", 7, "y 1;x 1"),
      entry("b", 1_500_000_000, ""),
      entry("c", 3_000_000_000, "x 3"),
      entry("d", 7, "x 4"),
      entry("e", 8, "x 4"),
    ])
    expect run_command("rebuild db") == printed(8, "x 4")
    expect run_command("rebuild db --serial 1500000000") == printed(1_500_000_000, "")
    expect run_command("rebuild db --serial 7") == printed(7, "x 4")
    expect run_command("rebuild db --journal 0") == printed(7, "x 1;y 1")
    expect run_command("rebuild db --journal 2") == printed(3_000_000_000, "x 3")
  })
}

test "asking for what isn't stored fails" with scenarios {
  with_tool(() => {
    expect run_command("verify db") == failed(2, "\"db\": no such file or folder")
    _ = ingest_mail([])
    expect run_command("verify db") == failed(2, "the store has no snapshots")
    _ = ingest_mail([entry("a", 1, "x 1")])
    expect run_command("rebuild db --serial 2")
      == failed(2, "the store has no snapshot with serial 2")
    expect run_command("rebuild db --journal 1") == failed(2, "the store has no journal 1")
    expect run_command("rebuild db --serial 4294967297").exit_code == 2
    expect run_command("rebuild db --serial 1 --journal 0").exit_code == 2
  })
}

test "a store still works if it holds records that are refused in the mail" with scenarios {
  with_tool(() => {
    write_file(
      "db/base",
      "original 1 sha256 f199afac572158a1bf11f3281cff6a86777d46a98db65aa8ba171a55812e8ba9\n"
        + snapshot(1, "serial 9"),
    )
    write_file(
      "db/journal-000001",
      "original 2 sha256 23e807f86241361a33d9d7e5f85f350a2c9a12cc0508bf15ca3e608c9eb89778\n"
        + "journal 1 to 2\nadd end of snapshots\nchange serial 8\nend of journal\n",
    )

    expect ingest_mail([entry("c", 3, "x 1")]).exit_code == 0
    expect run_command("verify db").exit_code == 0
    expect stored_snapshots()
      == [snapshot(1, "serial 9"), snapshot(2, "end of snapshots;serial 8"), snapshot(3, "x 1")]
  })
}
