// Finds the snapshots in a mailbox, and reads them again when they're needed, so that they don't
// all have to be in memory at once.
import ./ledgers
import ./mail
import ./mailboxes { Mailbox }
import ./origins { Origin }
import ./senders
import ./snapshots { Id, Snapshot }

// Where to find a snapshot again: its mail's offset, and which of that mail's snapshots it is.
pub data Place { offset: Size, index: Size }

// A snapshot in the mail. Later runs recognize it by `key`. A mail's headers may be long, so its
// snapshots share one copy of them.
pub data Arrival { id: Id, origin: Frozen<Origin>, sender: Frozen<Text>?, place: Place, key: Text }

pub type Finding =
  | snapshot(ticket: Size)  // The ticket is an index in the survey's arrivals.
  | no_snapshot(Origin)
  | malformed(Frozen<Origin>, LogLine)
  | unreadable(Origin, LogLine)  // The mail is damaged, or none of its attachments is a snapshot.

// What the first reading found, in mailbox order.
pub data Survey { arrivals: List<Arrival> = [], findings: List<Finding> = [] }

pub fn survey_mailbox(mailbox: Mailbox) -> Survey {
  var survey = Survey {}, mail_count = 0
  mailbox.each_message(entry => {
    mail_count += 1
    origin = origins.origin(mail_count, entry.message)
    if entry.seems_to_contain_another {
      survey.findings.push(:unreadable(origin, "it's damaged: it seems to contain another mail"))
    } else {
      survey.read_mail(entry.message, origin, entry.offset)
    }
  })

  survey
}

fn Survey.read_mail(edit self, message: [u8], origin: Origin, offset: Size) {
  files = mail.snapshot_files(message) catch e {
    @findings.push(match e {
      mail.UnreadableAttachments(_) => :unreadable(origin, "none of its attachments is a snapshot")
      else => :unreadable(origin, "it's damaged: {e}")
    })

    return
  }

  if files.is_empty() { @findings.push(:no_snapshot(origin)) }
  shared_origin = Frozen.of(origin)
  sender = senders.sender(message).map(address => Frozen.of(address))
  for index, file in files {
    snapshot = snapshots.parse(file) catch e {
      @findings.push(:malformed(shared_origin, "its snapshot is malformed: {e}"))
      continue
    }

    id = snapshot.id()
    key = ledgers.key(origin, id)
    @findings.push(:snapshot(@arrivals.size))
    @arrivals.push(Arrival {
      id,
      origin: shared_origin,
      sender,
      place: Place { offset, index },
      key,
    })
  }
}

// Each mail is decoded just once more, so its other wanted snapshots are kept until their turn.
pub type SecondReading { wanted: Set<Place>, kept: Map<Place, List<u8>> = Map() }

pub fn SecondReading.new(wanted: [Arrival]) -> SecondReading {
  SecondReading { wanted: Set.of(wanted.map(arrival => arrival.place)) }
}

// Returns none unless the mailbox still has the same snapshot in the same place.
pub fn SecondReading.read(edit self, mailbox: Mailbox, arrival: Arrival) -> Snapshot? {
  claim if succeeds and result is some(snapshot) { arrival.id.identifies(snapshot) }

  if not @kept.has(arrival.place) {
    offset = arrival.place.offset
    message = try mailbox.message_at(offset)
    files = mail.snapshot_files(message) catch _ { return none }
    for index, file in take files {
      place = Place { offset, index }
      if @wanted.has(place) { @kept[place] = file }
    }
  }

  snapshot = snapshots.parse(try @kept.swap_remove(arrival.place)) catch _ { return none }
  if snapshot.id() == arrival.id { snapshot } else { none }
}
