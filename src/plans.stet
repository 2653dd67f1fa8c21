// Decides what becomes of each snapshot in the mailbox.
import ./arrivals { Arrival }
import ./ledgers { Reasons }
import ./mailboxes { Mailbox }
import ./ordering { Queue, Refusal, Waiting }
import ./policies { Policy }
import ./screening
import ./serials { Serial }
import ./snapshots { Id, Snapshot }

// What earlier runs have left in the store.
pub data Past { stored: Set<Id>, refusals: Reasons, holds: Reasons }

pub fn Past.load(folder: Path, history: [Id]) -> Past {
  Past {
    stored: Set.of(history),
    refusals: ledgers.load(folder, :refused),
    holds: ledgers.load(folder, :held),
  }
}

// Whether it has been stored or refused, so that there's nothing more to decide.
pub fn Past.has_settled(self, arrival: Arrival) -> Bool {
  @stored.has(arrival.id) or @refusals.has(arrival.key)
}

pub type Verdict = queued | duplicate | refused(reason: Text) | held(reason: Text)

// There's a verdict for each arrival, and the queue's tickets are their indexes. `known` has the
// snapshots that are stored or queued.
pub data Plan {
  queue: Queue,
  known: Set<Id>,
  refusals: Reasons,
  holds: Reasons,
  verdicts: List<Verdict> = [],
}

pub fn Plan.new(
  mailbox: Mailbox,
  arrivals: [Arrival],
  latest: Snapshot?,
  past: Past,
  policy: Policy,
) -> Plan {
  claim if succeeds { result.queue.stored == latest?.serial }

  var holds = past.holds
  over_limits = screening.find_holds(mailbox, candidates(arrivals, past, policy), latest, policy)
  for key, reason in over_limits { holds[key] = reason }

  var plan = Plan {
    queue: Queue.new(latest?.serial),
    known: past.stored,
    refusals: past.refusals,
    holds,
  }

  for ticket, arrival in arrivals {
    verdict = plan.consider(arrival, ticket, policy)
    plan.verdicts.push(verdict)
  }

  plan
}

// Those that `consider` could put in the queue. Copies of one mail share the fate of the first.
fn candidates(arrivals: [Arrival], past: Past, policy: Policy) -> List<Arrival> {
  var seen = Set<Text>(), found = List<Arrival>()
  for arrival in arrivals {
    if seen.has(arrival.key) or past.has_settled(arrival) or past.holds.has(arrival.key) {
      continue
    }

    seen.add(arrival.key)
    if policy.allows_sender(arrival.sender) { found.push(arrival) }
  }

  found
}

fn Plan.consider(edit self, arrival: Arrival, ticket: Size, policy: Policy) -> Verdict {
  if @known.has(arrival.id) { return :duplicate }
  if @refusals.get(arrival.key) is some(reason) { return :refused("as before, {reason}") }
  if @holds.get(arrival.key) is some(reason) { return :held(reason) }

  serial = arrival.id.serial
  if not policy.allows_sender(arrival.sender) {
    reason = "serial {serial} has an unlisted sender"
    @holds[arrival.key] = reason
    return :held(reason)
  }

  if @queue.offer(Waiting { serial, ticket }) is some(refusal) {
    reason = explain(serial, refusal)
    @refusals[arrival.key] = reason
    return :refused(reason)
  }

  @known.add(arrival.id)
  :queued
}

table explain(serial: Serial, refusal: Refusal) -> Text {
  _ | :older_than(other)     => "serial {serial} is older than {other}, which is already applied"
  _ | :ambiguous_with(other) => "serial {serial} is ambiguous, being exactly 2^31 from {other}"
  _ | :same_as(_)            => "serial {serial} has already been used for different records"
}
