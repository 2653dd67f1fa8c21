// Decides what becomes of each snapshot in the mailbox.
import ./arrivals { Arrival }
import ./ordering { Queue, Refusal, Waiting }
import ./refusals { Refusals }
import ./serials { Serial }
import ./snapshots { Id }

// What earlier runs have left in the store.
pub data Past { stored: Set<Id>, refusals: Refusals }

// Whether it has been stored or refused, so that there's nothing more to decide.
pub fn Past.has_settled(self, arrival: Arrival) -> Bool {
  @stored.has(arrival.id) or @refusals.has(arrival.key)
}

pub type Verdict = queued | duplicate | refused(reason: Text)

// There's a verdict for each arrival, and the queue's tickets are their indexes. `known` has the
// snapshots that are stored or queued.
pub data Plan { queue: Queue, known: Set<Id>, refusals: Refusals, verdicts: List<Verdict> = [] }

pub fn Plan.new(arrivals: [Arrival], latest: Serial?, past: Past) -> Plan {
  claim result.queue.stored == latest

  var plan = Plan { queue: Queue.new(latest), known: past.stored, refusals: past.refusals }
  for ticket, arrival in arrivals {
    verdict = plan.consider(arrival, ticket)
    plan.verdicts.push(verdict)
  }

  plan
}

fn Plan.consider(edit self, arrival: Arrival, ticket: Size) -> Verdict {
  if @known.has(arrival.id) { return :duplicate }
  if @refusals.get(arrival.key) is some(reason) { return :refused("as before, {reason}") }

  serial = arrival.id.serial
  if @queue.offer(Waiting { serial, ticket }) is some(refusal) {
    reason = explain(serial, refusal)
    @refusals[arrival.key] = reason
    return :refused(reason)
  }

  @known.add(arrival.id)
  :queued
}

table explain(serial: Serial, refusal: Refusal) -> Text {
  _ | :older_than(other)     => "serial {serial} is older than {other}, which is already applied"
  _ | :ambiguous_with(other) => "serial {serial} is ambiguous, being exactly 2^31 from {other}"
  _ | :same_as(_)            => "serial {serial} has already been used for different records"
}
