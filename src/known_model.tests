// A slow model of `--new-only`, written from the rules in README.md and NOTES.md. It shares no code
// with the program, and works on what a run without the option has printed. Its mail has no Date.
import server/scenarios { CommandResult }

// Each is a verdict, a Message-ID and a reason.
pub data Memory { known: List<(Text, Text, Text)> = [] }

// Returns none for a line that can't become known.
fn trouble_in(line: Str) -> (Text, Text, Text)? {
  verdict = line.cut(' ').0
  if verdict != "refused" and verdict != "held" { return none }
  (id, reason) = (try line.cut_text(" id ").1).cut_text(": ")
  if (try reason).starts_with("it's damaged") { return none }
  if reason == "none of its attachments is a snapshot" { return none }
  (verdict, id, (try reason).trim_prefix("as before, "))
}

fn Memory.new_lines(self, text: Str) -> List<Text> {
  var kept = List<Text>()
  for line in text.lines() {
    if not (trouble_in(line) is some(trouble) and @known.has(trouble)) { kept.push("{line}\n") }
  }

  kept
}

// What the run would have done with the option.
pub fn Memory.with_new_only(edit self, plain: CommandResult) -> CommandResult {
  if plain.exit_code is 2 | 3 { return plain }

  var output = @new_lines(plain.stdout)
  errors = @new_lines(plain.stderr)
  lines = "{plain.stdout}{plain.stderr}".lines().map(line => "{line}")
  left_out = lines.size - output.size - errors.size
  held = output.count(line => line.starts_with("held "))
  @known.extend(lines.filter_map(line => trouble_in(line)))

  plain_totals = output.pop() else panic("it ends with its totals")
  var totals = "{plain_totals.cut_text(" duplicate").0} duplicate, {errors.size} refused"
  if held > 0 { totals.add(", {held} held") }
  if left_out > 0 { totals.add(", {left_out} known") }
  CommandResult {
    exit_code: if held > 0 { 4 } else { min(errors.size, 1) },
    stdout: "{output.join("")}{totals}\n",
    stderr: errors.join(""),
  }
}
