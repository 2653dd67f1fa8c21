// The `ingest` command. It goes through the mailbox to decide what to store and in what order, and
// then reads those snapshots again to store them.
import system
import ./mail { Origin }
import ./mailboxes { Mailbox, MailboxChanged }
import ./ordering { Queue, Refusal, Waiting }
import ./refusals { Refusals }
import ./serials { Serial }
import ./snapshots { Id, Snapshot }
import ./store

pub data Totals { stored: Int = 0, duplicates: Int = 0, refused: Int = 0 }

// Where to find a snapshot again: its mail's offset, and which of that mail's snapshots it is.
data Place { offset: Size, index: Size }

data Arrival { id: Id, origin: Origin, place: Place }

// What the first reading has found so far. The queue's tickets are indexes in `accepted`, and
// `known` has the snapshots that are stored or accepted. `offered` has each serial that the queue
// was asked about.
data Survey {
  queue: Queue,
  known: Set<Id>,
  refusals: Refusals,
  accepted: List<Arrival> = [],
  offered: Set<Serial> = Set(),
  totals: Totals = Totals {},
}

pub fn run(folder: Path, mailbox_path: Path) -> Totals {
  // A run that succeeds has saved a file for each snapshot that was put in order.
  claim if succeeds {
    any survey_mailbox(_, _, _) returned found {
      store.Writer.append.calls.size == found.queue.waiting.size
        and store.Writer.append never failed
    }
  }

  mailbox = Mailbox.open(mailbox_path)
  var writer = store.Writer.open(folder)
  earlier_refusals = refusals.load(folder)
  survey = survey_mailbox(mailbox, writer, earlier_refusals)

  // If a stored digest is damaged, that snapshot's own mail looks like another with its serial.
  writer.check_history(survey.offered)

  // This comes before the snapshots, since a new one may make a refused one look newer.
  if survey.refusals != earlier_refusals { refusals.save(folder, survey.refusals) }

  var totals = survey.totals, second_reading = SecondReading.new(survey.accepted)
  for done, waiting in survey.queue.waiting {
    invariant store.Writer.append.calls.size == done and store.Writer.append never failed

    arrival = survey.accepted[waiting.ticket]
    snapshot = second_reading.read(mailbox, arrival) else fail MailboxChanged {}
    if snapshot.serial != waiting.serial { panic("the ticket is for another snapshot") }
    name = store.file_name(writer.append(snapshot, arrival.id))
    totals.stored += 1
    Console.line("stored serial {waiting.serial} as {name}: {arrival.origin}")
  }

  totals
}

fn survey_mailbox(mailbox: Mailbox, writer: store.Writer, earlier_refusals: Refusals) -> Survey {
  claim if succeeds { result.queue.stored == writer.latest?.serial }

  var survey = Survey {
    queue: Queue.new(writer.latest?.serial),
    known: Set.of(writer.history),
    refusals: earlier_refusals,
  }

  var mail_count = 0
  mailbox.each_message((message, offset) => {
    mail_count += 1
    survey.read_mail(message, mail.origin(mail_count, message), offset)
  })

  survey
}

fn Survey.read_mail(edit self, message: [u8], origin: Origin, offset: Size) {
  claim @queue.stored == old @queue.stored

  files = mail.snapshot_files(message) catch e {
    match e {
      mail.UnreadableAttachments(_) => @refuse(origin, "none of its attachments is a snapshot")
      else => @refuse(origin, "it's damaged: {e}")
    }

    return
  }

  if files.is_empty() { Console.line("ignored {origin}: no snapshot is attached") }
  for index, file in files {
    snapshot = snapshots.parse(file) catch e {
      @refuse(origin, "its snapshot is malformed: {e}")
      continue
    }

    @consider(Arrival { id: snapshot.id(), origin, place: Place { offset, index } })
  }
}

fn Survey.consider(edit self, take arrival: Arrival) {
  mail_key = refusals.key(arrival.origin, arrival.id)
  if @known.has(arrival.id) {
    @totals.duplicates += 1
  } else if @refusals.get(mail_key) is some(reason) {
    @refuse(arrival.origin, "as before, {system.unquoted_line(reason)}")
  } else {
    @offer(arrival, mail_key)
  }
}

fn Survey.offer(edit self, take arrival: Arrival, mail_key: Str) {
  serial = arrival.id.serial
  @offered.add(serial)
  if @queue.offer(Waiting { serial, ticket: @accepted.size }) is some(refusal) {
    reason = explain(serial, refusal)
    @refusals[mail_key] = reason.unquoted()
    @refuse(arrival.origin, reason)
  } else {
    @known.add(arrival.id)
    @accepted.push(arrival)
  }
}

fn Survey.refuse(edit self, origin: Origin, reason: LogLine) {
  @totals.refused += 1
  Log.line("refused {origin}: {reason}")
}

table explain(serial: Serial, refusal: Refusal) -> LogLine {
  _ | :older_than(other)     => "serial {serial} is older than {other}, which is already applied"
  _ | :ambiguous_with(other) => "serial {serial} is ambiguous, being exactly 2^31 from {other}"
  _ | :same_as(_)            => "serial {serial} has already been used for different records"
}

// Each mail is decoded just once more, so its other wanted snapshots are held until their turn.
data SecondReading { wanted: Set<Place>, held: Map<Place, List<u8>> = Map() }

fn SecondReading.new(accepted: [Arrival]) -> SecondReading {
  SecondReading { wanted: Set.of(accepted.map(arrival => arrival.place)) }
}

// Returns none unless the mailbox still has the same snapshot in the same place.
fn SecondReading.read(edit self, mailbox: Mailbox, arrival: Arrival) -> Snapshot? {
  claim if succeeds and result is some(snapshot) { arrival.id.identifies(snapshot) }

  if not @held.has(arrival.place) {
    offset = arrival.place.offset
    message = try mailbox.message_at(offset)
    files = mail.snapshot_files(message) catch _ { return none }
    for index, file in take files {
      place = Place { offset, index }
      if @wanted.has(place) { @held[place] = file }
    }
  }

  snapshot = snapshots.parse(try @held.swap_remove(arrival.place)) catch _ { return none }
  if snapshot.id() == arrival.id { snapshot } else { none }
}
