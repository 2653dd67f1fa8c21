// The `ingest` command. It goes through the mailbox to decide what to store and in what order, and
// then reads those snapshots again to store them.
import file_details
import io
import system { Stdout }
import ./arrivals { Arrival, Finding, SecondReading, Survey, survey_mailbox }
import ./earlier_runs { NotHeld, Past }
import ./ledgers
import ./mailboxes { Mailbox, MailboxChanged }
import ./ordering { Queue }
import ./plans { Plan }
import ./policies { Terms }
import ./refused_list
import ./reports { Report, ReportLines, Totals, Trouble }
import ./snapshots { Id, Snapshot }
import ./store

// The claims go by the numbers of the rules in NOTES.md. Their terms are defined at the end.
pub fn run(
  folder: Path,
  mailbox_path: Path,
  accepted: Text? = none,
  is_new_only: Bool = false,
) -> Totals {
  // Rule 16: it writes only to the store that it read. The path may come to lead to another folder,
  // so it's opened once, and the store's files are reached only through what was opened.
  claim io.Folder.open_to_edit.calls.size <= 1
  claim before io.Folder.open_to_edit(opened) { opened == folder }
  claim never uses files except [
    Mailbox.open,
    Mailbox.each_message,
    Mailbox.message_at,
    Mailbox.message_as_quoted,
    store.exists,
    io.make_folders,
    io.Folder.open_to_edit,
    io.Folder.lock,
    io.Folder.sync,
    io.Folder.list_names,
    io.Folder.open,
    io.Folder.read,
    io.Folder.read_text,
    io.Folder.save,
    io.Folder.save_new,
    file_details.link_target_in,
    io.File.into_reader,
    io.Reader.read_line,
    io.Reader.read_all,
  ]

  // Its main job: every snapshot that was put in order is saved.
  claim if succeeds { has_saved_whole_queue() }

  // Rules 9 and 11: nothing is stored against the policy, or while it's held, unless it's accepted.
  claim before store.Writer.append(writer, snapshot, id) {
    accepted == id.digest or is_within_loaded_limits(writer.latest, snapshot)
  }

  claim before store.Writer.append(_, _, id) { came_in_mail_that_may_be_stored(id, accepted) }

  // Rules 11 and 15: refusals and holds outlast a crash. They're only saved before the snapshots,
  // and none is stored if that fails.
  claim before store.Writer.append(_, _, _) { ledgers.save never failed }
  claim before ledgers.save(_, ledger, _) { ledger is :known or store.Writer.append never called }

  // Rule 8: a mail that can't be read may have a snapshot in it, so it's refused in every run.
  claim if succeeds { counts_unreadable_mail(result) }

  // Rule 13: trouble is only left out once it has really been reported. Only a `--new-only` run
  // leaves any out, and it goes by the store's list. It adds only what it has printed, and only if
  // no standard output has been lost.
  claim before Report.add(report, _) {
    if report.known is some(known) { is_new_only and is_loaded_known_list(known) }
  }

  claim before ledgers.save(_, ledger, saved) {
    if ledger is :known {
      last Stdout.flush returned :done and adds_only_what_was_printed(saved)
    }
  }

  claim before reports.Trouble.print(_) { Stdout.flush never called }

  // Rule 14: only a `--new-only` run makes anything known. It then stores no more and doesn't fail.
  claim before ledgers.save(_, ledger, _) {
    if ledger is :known { is_new_only }
  }

  claim before store.Writer.append(_, _, _) { ledgers.save(ledger: :known) never called }
  claim if fails { ledgers.save(ledger: :known) never called }

  mailbox = Mailbox.open(mailbox_path)
  var writer = open_store(folder, accepted)
  terms = Terms { policy: policies.load(writer.folder), accepted }
  past = Past.load(writer.folder, writer.history)

  survey = survey_mailbox(mailbox)
  plan = Plan.new(mailbox, survey.arrivals, writer.latest, past, terms)
  var report = Report.new(writer.folder, is_new_only)
  report_skipped(edit report, survey, plan)

  writer.check_history(past.serials_in_doubt(survey.arrivals))
  save_refusals_and_holds(writer.folder, plan, past)
  report.totals.stored = store_queue(edit writer, mailbox, survey.arrivals, plan.queue, terms)

  report_held(edit report, survey, plan)
  prove every key, _ in report.printed { reports.was_printed(key) }
  report.finish(writer.folder)
  report.totals
}

// A missing store is created, except by `--accept`, since nothing can be held there.
fn open_store(folder: Path, accepted: Text?) -> store.Writer {
  if accepted is not none and not store.exists(folder) { fail NotHeld {} }
  store.Writer.open(folder)
}

// This has to come before the snapshots are stored, since a new one may make a refused one look
// newer, or bring a held one within the limits.
fn save_refusals_and_holds(folder: io.Folder, plan: Plan, past: Past) {
  if plan.changes_refused_list(past) { refused_list.save(folder, plan.refusals) }

  holds = plan.holds_to_save(past)
  if holds != past.holds { ledgers.save(folder, :held, holds) }
}

// Reads each waiting snapshot again, stores it and says so. Returns how many it stored.
fn store_queue(
  edit writer: store.Writer,
  mailbox: Mailbox,
  arrivals: [Arrival],
  queue: Queue,
  terms: Terms,
) -> Int {
  proved require queue.stored == writer.latest?.serial

  var second_reading = SecondReading.new(queue.waiting.map(waiting => arrivals[waiting.index]))
  for done, waiting in queue.waiting {
    invariant store.Writer.append.calls.size == done and store.Writer.append never failed
    invariant writer.latest?.serial
      == if done == 0 { queue.stored } else { queue.waiting[done - 1].serial }

    arrival = arrivals[waiting.index]
    snapshot = second_reading.read(mailbox, arrival) else fail MailboxChanged {}
    if snapshot.serial != waiting.serial { panic("the queue has the index of another arrival") }

    // The plan was made from cached counts, so this measures what's really about to be stored.
    if writer.latest is some(before) and not terms.is_waived_for(arrival.id) {
      if not terms.policy.allows_change(before, snapshot) { panic("it should have been held") }
    }

    name = store.file_name(writer.append(snapshot, arrival.id))
    Console.line("stored serial {waiting.serial} as {name}: {arrival.origin.value}")
  }

  queue.waiting.size
}

// Lists the mail that's ignored or refused, and counts the duplicates.
fn report_skipped(edit report: Report, survey: Survey, plan: Plan) {
  claim if has_unreadable(survey.findings) { report.totals.refused > old report.totals.refused }

  for done, finding in survey.findings {
    invariant report.follows_from(old report) and report.totals.refused >= old report.totals.refused
    invariant if has_unreadable(survey.findings[..done]) {
      report.totals.refused > old report.totals.refused
    }

    match finding {
      :no_snapshot(origin) => Console.line("ignored {origin.value}: no snapshot is attached")
      :malformed(origin, error) => {
        reason: LogLine = "its snapshot is malformed: {error}"
        report.add(Trouble { kind: :refused, origin: origin.value, reason })
      }
      :unreadable(origin, cause) => {
        reason = cause.text()
        report.add(Trouble { kind: :refused, origin: origin.value, reason, can_be_known: false })
      }
      :snapshot(arrival_index) => match plan.verdicts[arrival_index] {
        :queued | :held(_) => {}
        :duplicate => report.totals.duplicates += 1
        :refused(text, is_as_before) => {
          origin = survey.arrivals[arrival_index].origin.value
          reason = system.unquoted_line(text)
          report.add(Trouble { kind: :refused, origin, reason, is_as_before })
        }
      }
    }
  }
}

fn report_held(edit report: Report, survey: Survey, plan: Plan) {
  claim report.totals.refused == old report.totals.refused

  for arrival_index, arrival in survey.arrivals {
    invariant report.follows_from(old report) and report.totals.refused == old report.totals.refused

    :held(text) = plan.verdicts[arrival_index] else continue
    reason = system.unquoted_line("{text}, sha256 {arrival.id.digest}")
    report.add(Trouble { kind: :held, origin: arrival.origin.value, reason })
  }
}

// ## Terms for the claims

spec fn has_saved_whole_queue() -> Bool {
  any Plan.new(_, _, _, _, _) returned made {
    store.Writer.append.calls.size == made.queue.waiting.size and store.Writer.append never failed
  }
}

// Whether storing this after `latest` is within the limits that were read from the store.
spec fn is_within_loaded_limits(latest: Snapshot?, snapshot: Snapshot) -> Bool {
  any policies.load(_) returned policy {
    if latest is some(before) { policy.is_within_limits(before, snapshot) }
  }
}

// This goes by the policy and the holds that were read from the store.
spec fn came_in_mail_that_may_be_stored(id: Id, accepted: Text?) -> Bool {
  any policies.load(_) returned policy {
    any Past.load(_, _) returned past {
      any survey_mailbox(_) returned found {
        any arrival in found.arrivals {
          arrival.id == id and plans.may_be_stored(arrival, past, Terms { policy, accepted })
        }
      }
    }
  }
}

spec fn counts_unreadable_mail(totals: Totals) -> Bool {
  any survey_mailbox(_) returned found {
    if has_unreadable(found.findings) { totals.refused > 0 }
  }
}

spec fn has_unreadable(findings: [Finding]) -> Bool {
  findings.any(finding => finding is :unreadable(_, _))
}

spec fn is_loaded_known_list(known: ReportLines) -> Bool {
  any ledgers.load(_, ledger) returned loaded { ledger is :known and identical(loaded, known) }
}

spec fn adds_only_what_was_printed(saved: ReportLines) -> Bool {
  any ledgers.load(_, ledger) returned known {
    ledger is :known and every key, _ in saved { known.has(key) or reports.was_printed(key) }
  }
}
