// The `ingest` command. It goes through the mailbox to decide what to store and in what order, and
// then reads those snapshots again to store them.
import system
import ./arrivals { SecondReading, Survey, survey_mailbox }
import ./ledgers
import ./mail { Origin }
import ./mailboxes { Mailbox, MailboxChanged }
import ./plans { Past, Plan }
import ./policies { Policy }
import ./store

pub data Totals { stored: Int = 0, duplicates: Int = 0, refused: Int = 0, held: Int = 0 }

pub Totals is Shown {
  fn text(self) -> LogLine {
    line: LogLine = "{@stored} stored, {@duplicates} duplicate, {@refused} refused"
    if @held > 0 { "{line}, {@held} held" } else { line }
  }
}

pub fn run(folder: Path, mailbox_path: Path, accepted: Text? = none) -> Totals {
  // A run that succeeds has saved a file for each snapshot that was put in order.
  claim if succeeds {
    any Plan.new(_, _, _, _, _) returned made {
      store.Writer.append.calls.size == made.queue.waiting.size and store.Writer.append never failed
    }
  }

  mailbox = Mailbox.open(mailbox_path)
  if accepted is not none { plans.require_store(folder) }
  var writer = store.Writer.open(folder)
  policy = Policy { ..policies.load(folder), accepted }
  past = Past.load(folder, writer.history)
  survey = survey_mailbox(mailbox)
  plan = Plan.new(mailbox, survey.arrivals, writer.latest, past, policy)
  var totals = report_skipped(survey, plan)

  // If a stored digest is damaged, that snapshot's own mail looks like another with its serial.
  unsettled = survey.arrivals.filter(arrival => not past.has_settled(arrival))
  writer.check_history(Set.of(unsettled.map(arrival => arrival.id.serial)))

  // These come before the snapshots, since a new one may make a refused one look newer, or bring a
  // held one within the limits.
  if plan.refusals != past.refusals { ledgers.save(folder, :refused, plan.refusals) }
  holds = plan.holds_to_save(past)
  if holds != past.holds { ledgers.save(folder, :held, holds) }

  var second_reading =
    SecondReading.new(plan.queue.waiting.map(waiting => survey.arrivals[waiting.ticket]))
  for done, waiting in plan.queue.waiting {
    invariant store.Writer.append.calls.size == done and store.Writer.append never failed

    arrival = survey.arrivals[waiting.ticket]
    snapshot = second_reading.read(mailbox, arrival) else fail MailboxChanged {}
    if snapshot.serial != waiting.serial { panic("the ticket is for another snapshot") }
    name = store.file_name(writer.append(snapshot, arrival.id))
    totals.stored += 1
    Console.line("stored serial {waiting.serial} as {name}: {arrival.origin}")
  }

  for ticket, arrival in survey.arrivals {
    :held(reason) = plan.verdicts[ticket] else continue
    totals.held += 1
    details = system.unquoted_line("{reason}, sha256 {arrival.id.digest}")
    Console.line("held {arrival.origin}: {details}")
  }

  totals
}

// Lists the mail that's ignored or refused, and counts the duplicates.
fn report_skipped(survey: Survey, plan: Plan) -> Totals {
  var totals = Totals {}
  for finding in survey.findings {
    match finding {
      :no_snapshot(origin) => Console.line("ignored {origin}: no snapshot is attached")
      :unreadable(origin, reason) => totals.refuse(origin, reason)
      :snapshot(ticket) => match plan.verdicts[ticket] {
        :queued | :held(_) => {}
        :duplicate => totals.duplicates += 1
        :refused(reason) => {
          totals.refuse(survey.arrivals[ticket].origin, system.unquoted_line(reason))
        }
      }
    }
  }

  totals
}

fn Totals.refuse(edit self, origin: Origin, reason: LogLine) {
  @refused += 1
  Log.line("refused {origin}: {reason}")
}
