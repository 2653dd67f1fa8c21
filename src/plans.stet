// Decides what becomes of each snapshot in the mailbox.
import ./arrivals { Arrival }
import ./ledgers { Reasons }
import ./ordering { Queue, Refusal, Waiting }
import ./policies { Policy }
import ./serials { Serial }
import ./snapshots { Id }

// What earlier runs have left in the store.
pub data Past { stored: Set<Id>, refusals: Reasons, holds: Reasons }

pub fn Past.load(folder: Path, history: [Id]) -> Past {
  Past {
    stored: Set.of(history),
    refusals: ledgers.load(folder, :refused),
    holds: ledgers.load(folder, :held),
  }
}

// Whether it has been stored or refused, so that there's nothing more to decide.
pub fn Past.has_settled(self, arrival: Arrival) -> Bool {
  @stored.has(arrival.id) or @refusals.has(arrival.key)
}

pub type Verdict = queued | duplicate | refused(reason: Text) | held(reason: Text)

// There's a verdict for each arrival, and the queue's tickets are their indexes. `known` has the
// snapshots that are stored or queued.
pub data Plan {
  queue: Queue,
  known: Set<Id>,
  refusals: Reasons,
  holds: Reasons,
  verdicts: List<Verdict> = [],
}

pub fn Plan.new(arrivals: [Arrival], latest: Serial?, past: Past, policy: Policy) -> Plan {
  claim result.queue.stored == latest

  var plan = Plan {
    queue: Queue.new(latest),
    known: past.stored,
    refusals: past.refusals,
    holds: past.holds,
  }

  for ticket, arrival in arrivals {
    verdict = plan.consider(arrival, ticket, policy)
    plan.verdicts.push(verdict)
  }

  plan
}

fn Plan.consider(edit self, arrival: Arrival, ticket: Size, policy: Policy) -> Verdict {
  if @known.has(arrival.id) { return :duplicate }
  if @refusals.get(arrival.key) is some(reason) { return :refused("as before, {reason}") }
  if @holds.get(arrival.key) is some(reason) { return :held(reason) }

  serial = arrival.id.serial
  if not policy.allows_sender(arrival.sender) {
    reason = "serial {serial} has an unlisted sender"
    @holds[arrival.key] = reason
    return :held(reason)
  }

  if @queue.offer(Waiting { serial, ticket }) is some(refusal) {
    reason = explain(serial, refusal)
    @refusals[arrival.key] = reason
    return :refused(reason)
  }

  @known.add(arrival.id)
  :queued
}

table explain(serial: Serial, refusal: Refusal) -> Text {
  _ | :older_than(other)     => "serial {serial} is older than {other}, which is already applied"
  _ | :ambiguous_with(other) => "serial {serial} is ambiguous, being exactly 2^31 from {other}"
  _ | :same_as(_)            => "serial {serial} has already been used for different records"
}
