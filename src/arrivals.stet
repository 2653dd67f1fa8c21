// Finds the snapshots in a mailbox, and reads them again when they're needed, so that they don't
// all have to be in memory at once.
import ./ledgers
import ./mail
import ./mailboxes { Entry, Mailbox }
import ./origins { Origin }
import ./senders
import ./snapshots { Id, Snapshot }

// Where to find a snapshot again: its mail's offset, and which of that mail's snapshots it is.
pub data Place { offset: Size, index: Size }

// A snapshot in the mail. Later runs recognize it by `key`. A mail's headers may be long, so its
// snapshots share one copy of them.
pub data Arrival { id: Id, origin: Frozen<Origin>, sender: Frozen<Text>?, place: Place, key: Text }

pub type Finding =
  | snapshot(arrival_index: Size)
  | malformed(Frozen<Origin>, snapshots.FormatError)
  | no_snapshot(Frozen<Origin>)
  | unreadable(Frozen<Origin>, mail.Unreadable)

// What the first reading found, in mailbox order.
pub data Survey { arrivals: List<Arrival> = [], findings: List<Finding> = [], mail_count: Int = 0 }

pub fn survey_mailbox(mailbox: Mailbox) -> Survey {
  var survey = Survey {}
  mailbox.each_message(entry => survey.add_mail(mailbox, entry))
  survey
}

fn Survey.add_mail(edit self, mailbox: Mailbox, entry: Entry) {
  files = mail.read(mailbox, entry) catch mail.Unreadable(reason) {
    origin = @count_mail(entry)
    @findings.push(:unreadable(origin, reason))
    return
  }

  // Anyone can mark a mail, so it's only taken for the folder's own if it would be ignored anyway.
  if files.is_empty() and entry.is_marked_as_folder_data { return }

  origin = @count_mail(entry)
  if files.is_empty() {
    @findings.push(:no_snapshot(origin))
  } else {
    @add_snapshots(files, entry, origin)
  }
}

// Gives a mail the next number.
fn Survey.count_mail(edit self, entry: Entry) -> Frozen<Origin> {
  @mail_count += 1
  Frozen.of(origins.origin(@mail_count, entry.message))
}

fn Survey.add_snapshots(edit self, files: [List<u8>], entry: Entry, origin: Frozen<Origin>) {
  sender = senders.sender(entry.message).map(address => Frozen.of(address))
  for index, file in files {
    snapshot = snapshots.parse(file) catch e {
      @findings.push(:malformed(origin, e))
      continue
    }

    id = snapshot.id()
    key = ledgers.key(origin.value, id)
    place = Place { offset: entry.offset, index }
    @findings.push(:snapshot(@arrivals.size))
    @arrivals.push(Arrival { id, origin, sender, place, key })
  }
}

// Each mail is decoded just once more, so its other wanted snapshots are kept until their turn.
pub type SecondReading { wanted: Set<Place>, kept: Map<Place, List<u8>> = Map() }

pub fn SecondReading.new(wanted: [Arrival]) -> SecondReading {
  SecondReading { wanted: Set.of(wanted.map(arrival => arrival.place)) }
}

// Returns none unless the mailbox still has the same snapshot in the same place.
pub fn SecondReading.read(edit self, mailbox: Mailbox, arrival: Arrival) -> Snapshot? {
  claim if succeeds and result is some(snapshot) { arrival.id.identifies(snapshot) }

  if not @kept.has(arrival.place) {
    offset = arrival.place.offset
    message = try mailbox.message_at(offset)
    files = mail.snapshot_files(message) catch _ { return none }
    for index, file in take files {
      place = Place { offset, index }
      if @wanted.has(place) { @kept[place] = file }
    }
  }

  snapshot = snapshots.parse(try @kept.swap_remove(arrival.place)) catch _ { return none }
  if snapshot.id() == arrival.id { snapshot } else { none }
}
