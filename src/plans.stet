// Decides what becomes of each snapshot in the mailbox.
import ./arrivals { Arrival }
import ./earlier_runs { Past }
import ./ledgers { Holds }
import ./mailboxes { Mailbox }
import ./ordering { Queue, Refusal, Waiting }
import ./policies { Terms }
import ./refused_list { Refusals, RefusedMail }
import ./screening
import ./serials { Serial }
import ./snapshots { Id, Snapshot }

pub type Verdict =
  | queued
  | duplicate
  | refused(reason: Text, is_as_before: Bool)
  | held(reason: Text)

// The verdicts and the queue both go by the indexes of the arrivals.
pub data Plan {
  queue: Queue,
  stored_or_queued: Set<Id>,
  refusals: Refusals,
  holds: Holds,
  verdicts: List<Verdict> = [],
}

// Its sender is listed unless it was accepted, and if nothing was accepted, it wasn't held before.
pub spec fn may_be_stored(arrival: Arrival, past: Past, terms: Terms) -> Bool {
  is_listed = arrival.sender is some(address) and terms.policy.senders.has(address.value)
  (terms.policy.senders.size == 0 or is_listed or terms.accepted == arrival.id.digest)
    and if terms.accepted is none { not past.holds.has(arrival.key) }
}

pub fn Plan.new(
  mailbox: Mailbox,
  arrivals: [Arrival],
  latest: Snapshot?,
  past: Past,
  terms: Terms,
) -> Plan {
  claim if succeeds { result.queue.stored == latest?.serial }

  // What's queued isn't reported as anything else, and has passed the rules on its mail.
  claim if succeeds {
    result.verdicts.size == arrivals.size and every waiting in result.queue.waiting {
      waiting.index < arrivals.size
        and result.verdicts[waiting.index] is :queued
        and may_be_stored(arrivals[waiting.index], past, terms)
    }
  }

  var holds = past.standing_holds(arrivals, terms.accepted)
  candidates = find_candidates(arrivals, past, holds, terms)
  for key, reason in screening.find_holds(mailbox, candidates, latest, terms) {
    holds[key] = reason
  }

  var plan = Plan {
    queue: Queue.new(latest?.serial),
    stored_or_queued: past.stored,
    refusals: past.refusals,
    holds,
  }

  for arrival_index in 0..arrivals.size {
    invariant plan.verdicts.size == arrival_index and plan.queue.stored == latest?.serial
    invariant if terms.accepted is none {
      every key, _ in past.holds { plan.holds.has(key) }
    }

    invariant every waiting in plan.queue.waiting {
      waiting.index < arrival_index
        and plan.verdicts[waiting.index] is :queued
        and may_be_stored(arrivals[waiting.index], past, terms)
    }

    verdict = plan.consider(arrivals, arrival_index, terms)
    plan.verdicts.push(verdict)
  }

  plan
}

// Whether this run has a line to add to STORE/refused, or a lapsed one to drop from it.
pub fn Plan.changes_refused_list(self, past: Past) -> Bool {
  @refusals.size > past.refusals.size or not past.lapsed.is_empty()
}

// A mail stays in STORE/held for as long as it could come up for judgment again. So one that's
// about to be stored stays, in case the run stops first, and so does one whose refusal can lapse.
pub fn Plan.holds_to_save(self, past: Past) -> Holds {
  var holds = past.holds
  for key, reason in @holds { holds[key] = reason }
  holds.retain((key, _) => match @refusals.get(key) {
    none => true
    some(refusal) => refusal.can_lapse()
  })

  holds
}

// Those that `consider` could put in the queue. Copies of one mail share the fate of the first.
fn find_candidates(arrivals: [Arrival], past: Past, holds: Holds, terms: Terms) -> List<Arrival> {
  var seen = Set<Text>(), found = List<Arrival>()
  for arrival in arrivals {
    if seen.has(arrival.key) or past.has_settled(arrival) or holds.has(arrival.key) { continue }

    seen.add(arrival.key)
    if passes_sender_rule(arrival, terms) { found.push(arrival) }
  }

  found
}

fn passes_sender_rule(arrival: Arrival, terms: Terms) -> Bool {
  terms.policy.allows_sender(arrival.sender?.value) or terms.is_waived_for(arrival.id)
}

fn Plan.consider(edit self, arrivals: [Arrival], arrival_index: Size, terms: Terms) -> Verdict {
  arrival = arrivals[arrival_index]
  if @stored_or_queued.has(arrival.id) { return :duplicate }
  if @refusals.get(arrival.key) is some(earlier) {
    return :refused(earlier.reason, is_as_before: true)
  }

  if @holds.get(arrival.key) is some(reason) { return :held(reason) }

  serial = arrival.id.serial
  if not passes_sender_rule(arrival, terms) {
    reason = "serial {serial} has an unlisted sender"
    @holds[arrival.key] = reason
    return :held(reason)
  }

  if @queue.offer(Waiting { serial, index: arrival_index }) is some(refusal) {
    reason = explain(serial, refusal)
    rival = @queue.rival(refusal).map(waiting => arrivals[waiting.index].id)
    @refusals[arrival.key] = RefusedMail(reason, rival)
    return :refused(reason, is_as_before: false)
  }

  @stored_or_queued.add(arrival.id)
  :queued
}

table explain(serial: Serial, refusal: Refusal) -> Text {
  _ | :older_than(other)     => "serial {serial} is older than {other}, which is already applied"
  _ | :ambiguous_with(other) => "serial {serial} is ambiguous, being exactly 2^31 from {other}"
  _ | :same_as(_)            => "serial {serial} has already been used for different records"
}
