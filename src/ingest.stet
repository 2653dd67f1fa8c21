// The `ingest` command. It goes through the mailbox to decide what to store and in what order, and
// then reads those snapshots again to store them.
import file_details
import io
import system { Stdout }
import ./arrivals { Finding, SecondReading, Survey, survey_mailbox }
import ./earlier_runs { NotHeld, Past }
import ./ledgers
import ./mailboxes { Mailbox, MailboxChanged }
import ./plans { Plan }
import ./policies { Terms }
import ./refused_list
import ./reports { Report, Totals, Trouble }
import ./store

pub fn run(
  folder: Path,
  mailbox_path: Path,
  accepted: Text? = none,
  is_new_only: Bool = false,
) -> Totals {
  // The store's path may come to lead to another folder. So a run opens it once, and reads and
  // writes its files only through what it opened.
  claim io.Folder.open_to_edit.calls.size <= 1
  claim before io.Folder.open_to_edit(opened) { opened == folder }
  claim never uses files except [
    Mailbox.open,
    Mailbox.each_message,
    Mailbox.message_at,
    Mailbox.message_as_quoted,
    store.exists,
    io.make_folders,
    io.Folder.open_to_edit,
    io.Folder.lock,
    io.Folder.sync,
    io.Folder.list_names,
    io.Folder.open,
    io.Folder.read,
    io.Folder.read_text,
    io.Folder.save,
    io.Folder.save_new,
    file_details.link_target_in,
    io.File.into_reader,
    io.Reader.read_line,
    io.Reader.read_all,
  ]

  // A run that succeeds has saved a file for each snapshot that was put in order.
  claim if succeeds {
    any Plan.new(_, _, _, _, _) returned made {
      store.Writer.append.calls.size == made.queue.waiting.size and store.Writer.append never failed
    }
  }

  // Each is within the limits that were read from the store, unless it's the one that was accepted.
  claim before store.Writer.append(writer, snapshot, id) {
    accepted == id.digest or any policies.load(_) returned policy {
      if writer.latest is some(before) { policy.is_within_limits(before, snapshot) }
    }
  }

  // Each came in a mail that may be stored, going by that policy and the holds in the store.
  claim before store.Writer.append(_, _, id) {
    any policies.load(_) returned policy {
      any Past.load(_, _) returned past {
        any survey_mailbox(_) returned found {
          any arrival in found.arrivals {
            arrival.id == id and plans.may_be_stored(arrival, past, Terms { policy, accepted })
          }
        }
      }
    }
  }

  // Refusals and holds are only saved before the snapshots, and none is stored if that fails.
  claim before store.Writer.append(_, _, _) { ledgers.save never failed }
  claim before ledgers.save(_, ledger, _) { ledger is :known or store.Writer.append never called }

  // A mail that can't be read may have a snapshot in it, so it counts as refused in every run.
  claim if succeeds {
    any survey_mailbox(_) returned found {
      if has_unreadable(found.findings) { result.refused > 0 }
    }
  }

  // Only a `--new-only` run leaves anything out, and it goes by the store's list.
  claim before Report.add(report, _) {
    if report.known is some(known) {
      is_new_only and any ledgers.load(_, ledger) returned loaded {
        ledger is :known and identical(loaded, known)
      }
    }
  }

  // Only a `--new-only` run makes anything known, and then it stores no more and doesn't fail.
  claim before ledgers.save(_, ledger, _) {
    if ledger is :known { is_new_only }
  }

  claim before store.Writer.append(_, _, _) { ledgers.save(ledger: :known) never called }
  claim if fails { ledgers.save(ledger: :known) never called }

  // Whatever it adds to the list has been printed, and no standard output has been lost.
  claim before ledgers.save(_, ledger, saved) {
    if ledger is :known {
      last Stdout.flush returned :done and any ledgers.load(_, loaded) returned known {
        loaded is :known and every key, _ in saved { known.has(key) or reports.was_printed(key) }
      }
    }
  }

  claim before reports.Trouble.print(_) { Stdout.flush never called }

  mailbox = Mailbox.open(mailbox_path)
  if accepted is not none and not store.exists(folder) { fail NotHeld {} }
  var writer = store.Writer.open(folder)
  terms = Terms { policy: policies.load(writer.folder), accepted }
  past = Past.load(writer.folder, writer.history)
  survey = survey_mailbox(mailbox)
  plan = Plan.new(mailbox, survey.arrivals, writer.latest, past, terms)
  var report = Report.new(writer.folder, is_new_only)
  report_skipped(edit report, survey, plan)
  writer.check_history(past.serials_in_doubt(survey.arrivals))

  // These come before the snapshots, since a new one may make a refused one look newer, or bring a
  // held one within the limits.
  if plan.changes_refused_list(past) { refused_list.save(writer.folder, plan.refusals) }

  holds = plan.holds_to_save(past)
  if holds != past.holds { ledgers.save(writer.folder, :held, holds) }

  var second_reading =
    SecondReading.new(plan.queue.waiting.map(waiting => survey.arrivals[waiting.ticket]))
  for done, waiting in plan.queue.waiting {
    invariant store.Writer.append.calls.size == done and store.Writer.append never failed
    invariant writer.latest?.serial
      == if done == 0 { plan.queue.stored } else { plan.queue.waiting[done - 1].serial }
    invariant if has_unreadable(survey.findings) { report.totals.refused > 0 }

    arrival = survey.arrivals[waiting.ticket]
    snapshot = second_reading.read(mailbox, arrival) else fail MailboxChanged {}
    if snapshot.serial != waiting.serial { panic("the ticket is for another snapshot") }

    // The plan was made from cached counts, so this measures what's really about to be stored.
    if writer.latest is some(before) and not terms.is_waived_for(arrival.id) {
      if not terms.policy.allows_change(before, snapshot) { panic("it should have been held") }
    }

    name = store.file_name(writer.append(snapshot, arrival.id))
    report.totals.stored += 1
    Console.line("stored serial {waiting.serial} as {name}: {arrival.origin.value}")
  }

  report_held(edit report, survey, plan)
  report.finish(writer.folder)
  report.totals
}

spec fn has_unreadable(findings: [Finding]) -> Bool {
  findings.any(finding => finding is :unreadable(_, _))
}

// Lists the mail that's ignored or refused, and counts the duplicates.
fn report_skipped(edit report: Report, survey: Survey, plan: Plan) {
  claim if has_unreadable(survey.findings) { report.totals.refused > old report.totals.refused }

  for done, finding in survey.findings {
    invariant report.follows_from(old report) and report.totals.refused >= old report.totals.refused
    invariant if has_unreadable(survey.findings[..done]) {
      report.totals.refused > old report.totals.refused
    }

    match finding {
      :no_snapshot(origin) => Console.line("ignored {origin.value}: no snapshot is attached")
      :malformed(origin, error) => {
        reason: LogLine = "its snapshot is malformed: {error}"
        report.add(Trouble { kind: :refused, origin: origin.value, reason })
      }
      :unreadable(origin, cause) => {
        reason = cause.text()
        report.add(Trouble { kind: :refused, origin: origin.value, reason, can_be_known: false })
      }
      :snapshot(ticket) => match plan.verdicts[ticket] {
        :queued | :held(_) => {}
        :duplicate => report.totals.duplicates += 1
        :refused(text, is_as_before) => {
          origin = survey.arrivals[ticket].origin.value
          reason = system.unquoted_line(text)
          report.add(Trouble { kind: :refused, origin, reason, is_as_before })
        }
      }
    }
  }
}

fn report_held(edit report: Report, survey: Survey, plan: Plan) {
  claim report.totals.refused == old report.totals.refused

  for ticket, arrival in survey.arrivals {
    invariant report.follows_from(old report) and report.totals.refused == old report.totals.refused

    :held(text) = plan.verdicts[ticket] else continue
    reason = system.unquoted_line("{text}, sha256 {arrival.id.digest}")
    report.add(Trouble { kind: :held, origin: arrival.origin.value, reason })
  }
}
