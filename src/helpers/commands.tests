// Runs the real main on a simulated machine, where the store is db and the mailbox is mail.
import server/scenarios { CommandResult, run_command, write_file }
import ../main
import ./sample_mail { digest }

pub fn with_tool(scene: fn()) { scenarios.run(main.main, autostart: false, scene) }

pub fn ingest_mail(entries: [Text], options: Str = "") -> CommandResult {
  write_file("mail", entries.join(""))
  run_command("ingest db mail {options}".trim_end())
}

pub fn ingest_new(entries: [Text]) -> CommandResult { ingest_mail(entries, "--new-only") }

pub fn accept(serial: Int, records: Str) -> CommandResult {
  run_command("ingest db mail --accept {digest(serial, records)}")
}

pub fn preview_of(serial: Int, records: Str) -> CommandResult {
  run_command("preview db mail {digest(serial, records)}")
}

pub fn last_line(result: CommandResult) -> Text { result.stdout.lines().last() else "" }

pub fn reports_on(result: CommandResult, name: Str) -> Bool {
  "{result.stdout}{result.stderr}".contains("<{name}@registry.example>\": ")
}
