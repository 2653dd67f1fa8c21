// What earlier runs have stored, refused and held.
import io
import ./arrivals { Arrival }
import ./ledgers { Holds }
import ./refused_list { Refusals, RefusedMail }
import ./serials { Serial }
import ./snapshots { Id }

// STORE/refused is split between the `refusals` that stand, and those that have `lapsed` because
// their rivals aren't stored.
pub data Past { stored: Set<Id>, refusals: Refusals, lapsed: List<RefusedMail>, holds: Holds }

pub fn Past.load(folder: io.Folder, history: [Id]) -> Past {
  digests = Set.of(history.map(id => id.digest))
  var refusals = Refusals(), lapsed = List<RefusedMail>()
  for key, refusal in take refused_list.load(folder) {
    if refusal.rival is some(rival) and not digests.has(rival.digest) {
      lapsed.push(refusal)
    } else {
      refusals[key] = refusal
    }
  }

  Past { stored: Set.of(history), refusals, lapsed, holds: ledgers.load(folder, :held) }
}

// Whether it has been stored or refused, so that there's nothing more to decide.
pub fn Past.has_settled(self, arrival: Arrival) -> Bool {
  @stored.has(arrival.id) or @refusals.has(arrival.key)
}

// The serials whose stored snapshots have to be checked. If a stored digest is damaged, that
// snapshot's own mail looks like another with its serial, and a refusal that rests on it looks as
// if it had lapsed.
pub fn Past.serials_in_doubt(self, arrivals: [Arrival]) -> Set<Serial> {
  var doubted = Set.of(@lapsed.filter_map(refusal => refusal.rival?.serial))
  for arrival in arrivals {
    if not @has_settled(arrival) { doubted.add(arrival.id.serial) }
  }

  doubted
}

pub data NotHeld {}

pub NotHeld is Shown {
  fn text(self) -> LogLine { "that snapshot isn't held, or isn't in this mailbox" }
}

// Returns the index of the first arrival that has this digest, and is still held.
pub fn Past.find_held(self, arrivals: [Arrival], digest: Str) -> Size {
  arrivals.find_where(arrival => {
    arrival.id.digest == digest and @holds.has(arrival.key) and not @has_settled(arrival)
  }) else fail NotHeld {}
}

// The holds that stand in this run. An accepted snapshot, and those after it, are judged afresh.
pub fn Past.standing_holds(self, arrivals: [Arrival], accepted: Text?) -> Holds {
  digest = accepted else return @holds
  earlier = Set.of(arrivals[..@find_held(arrivals, digest)].map(arrival => arrival.key))
  @holds.filter((key, _) => earlier.has(key))
}
