// The `ingest` command. It goes through the mailbox to decide what to store and in what order, and
// then reads those snapshots again to store them.
import system
import ./arrivals { SecondReading, Survey, survey_mailbox }
import ./mail { Origin }
import ./mailboxes { Mailbox, MailboxChanged }
import ./plans { Past, Plan }
import ./policies
import ./refusals
import ./store

pub data Totals { stored: Int = 0, duplicates: Int = 0, refused: Int = 0 }

pub fn run(folder: Path, mailbox_path: Path) -> Totals {
  // A run that succeeds has saved a file for each snapshot that was put in order.
  claim if succeeds {
    any Plan.new(_, _, _) returned made {
      store.Writer.append.calls.size == made.queue.waiting.size and store.Writer.append never failed
    }
  }

  mailbox = Mailbox.open(mailbox_path)
  var writer = store.Writer.open(folder)
  _ = policies.load(folder)
  past = Past { stored: Set.of(writer.history), refusals: refusals.load(folder) }
  survey = survey_mailbox(mailbox)
  plan = Plan.new(survey.arrivals, writer.latest?.serial, past)
  var totals = report_skipped(survey, plan)

  // If a stored digest is damaged, that snapshot's own mail looks like another with its serial.
  unsettled = survey.arrivals.filter(arrival => not past.has_settled(arrival))
  writer.check_history(Set.of(unsettled.map(arrival => arrival.id.serial)))

  // This comes before the snapshots, since a new one may make a refused one look newer.
  if plan.refusals != past.refusals { refusals.save(folder, plan.refusals) }

  var second_reading =
    SecondReading.new(plan.queue.waiting.map(waiting => survey.arrivals[waiting.ticket]))
  for done, waiting in plan.queue.waiting {
    invariant store.Writer.append.calls.size == done and store.Writer.append never failed

    arrival = survey.arrivals[waiting.ticket]
    snapshot = second_reading.read(mailbox, arrival) else fail MailboxChanged {}
    if snapshot.serial != waiting.serial { panic("the ticket is for another snapshot") }
    name = store.file_name(writer.append(snapshot, arrival.id))
    totals.stored += 1
    Console.line("stored serial {waiting.serial} as {name}: {arrival.origin}")
  }

  totals
}

// Lists the mail that's ignored or refused, and counts the duplicates.
fn report_skipped(survey: Survey, plan: Plan) -> Totals {
  var totals = Totals {}
  for finding in survey.findings {
    match finding {
      :no_snapshot(origin) => Console.line("ignored {origin}: no snapshot is attached")
      :unreadable(origin, reason) => totals.refuse(origin, reason)
      :snapshot(ticket) => match plan.verdicts[ticket] {
        :queued => {}
        :duplicate => totals.duplicates += 1
        :refused(reason) => {
          totals.refuse(survey.arrivals[ticket].origin, system.unquoted_line(reason))
        }
      }
    }
  }

  totals
}

fn Totals.refuse(edit self, origin: Origin, reason: LogLine) {
  @refused += 1
  Log.line("refused {origin}: {reason}")
}
