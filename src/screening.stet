// Finds the snapshots that are over the policy's limits.
import ./arrivals { Arrival, SecondReading }
import ./ledgers { Holds }
import ./mailboxes { Mailbox, MailboxChanged }
import ./ordering { Queue, Waiting }
import ./policies { Deletions, Terms }
import ./serials { Serial }
import ./snapshots { Id, Snapshot }

// Puts the candidates in order, holds the first that's over a limit, and starts again without it,
// since it may have got others refused, skipped or put in another place. Returns what's held.
pub fn find_holds(
  mailbox: Mailbox,
  candidates: [Arrival],
  latest: Snapshot?,
  terms: Terms,
) -> Holds {
  if terms.policy.max_jump is none and terms.policy.max_delete is none { return Holds() }

  var screen = Screen.new(candidates)
  while screen.run_round(mailbox, latest, terms) is :order_may_change {}
  screen.holds
}

// Every index here is into `candidates`, which leaves out some of the run's arrivals. There may be
// a round for each snapshot that's held, so a round only compares numbers, and nothing is counted
// twice.
type Screen {
  candidates: [Arrival],
  remaining: List<Waiting>,
  first_copies: List<Size>,  // For each candidate, the first that has the same snapshot.
  second_reading: SecondReading,
  parsed: Map<Size, Snapshot> = Map(),
  counted: Map<(Size?, Size), Deletions> = Map(),
  holds: Holds = Holds(),
}

fn Screen.new(candidates: [Arrival]) -> Screen {
  var first_by_id = Map<Id, Size>(), remaining = List<Waiting>(), first_copies = List<Size>()
  for candidate_index, arrival in candidates {
    remaining.push(Waiting { serial: arrival.id.serial, index: candidate_index })
    first_copies.push(first_by_id.get_or_insert(arrival.id, candidate_index))
  }

  second_reading = SecondReading.new(first_by_id.map((_, first) => candidates[first]))
  Screen { candidates, remaining, first_copies, second_reading }
}

fn Screen.put_in_order(self, latest: Serial?) -> Queue {
  var queue = Queue.new(latest), is_queued = List.filled(@candidates.size, false)
  for waiting in @remaining {
    first_copy = @first_copies[waiting.index]
    if not is_queued[first_copy] { is_queued[first_copy] = queue.offer(waiting) is none }
  }

  queue
}

type Outcome = finished | order_may_change

fn Screen.run_round(edit self, mailbox: Mailbox, latest: Snapshot?, terms: Terms) -> Outcome {
  order = @put_in_order(latest?.serial).waiting
  var previous: Waiting? = none
  for place, waiting in order {
    if @excess(mailbox, latest, terms, previous, waiting) is some(reason) {
      @holds[@candidates[waiting.index].key] = reason
      @remaining.retain(other => other.index != waiting.index)
      if @may_have_affected_others(waiting, order[place + 1..]) { return :order_may_change }
    } else {
      previous = waiting
    }
  }

  :finished
}

// Each arrival is placed by its distance from the newest so far. So a snapshot that came after a
// newer one only matters to those with its own serial. Without this, mail in reverse order takes
// cubic time.
fn Screen.may_have_affected_others(self, held: Waiting, newer: [Waiting]) -> Bool {
  was_newest = newer.all(other => other.index > held.index)
  was_newest or @remaining.any(other => other.serial == held.serial)
}

// The reason to hold a snapshot that would be stored after `previous`, or else after `latest`.
fn Screen.excess(
  edit self,
  mailbox: Mailbox,
  latest: Snapshot?,
  terms: Terms,
  previous: Waiting?,
  waiting: Waiting,
) -> Text? {
  Waiting { serial, index: candidate_index } = waiting
  if terms.is_waived_for(@candidates[candidate_index].id) { return none }

  from = try (previous?.serial else latest?.serial)  // The base copy isn't measured.
  if not terms.policy.allows_jump(from, serial) {
    return "serial {serial} jumps {serial -% from} from {from}"
  }

  if terms.policy.max_delete is none { return none }
  deletions = @deletions(mailbox, latest, previous?.index, candidate_index)
  if terms.policy.allows_deletions(deletions) { return none }
  "serial {serial} deletes {deletions.gone} of {deletions.total} records"
}

fn Screen.deletions(
  edit self,
  mailbox: Mailbox,
  latest: Snapshot?,
  previous: Size?,
  candidate_index: Size,
) -> Deletions {
  before = previous.map(other => @first_copies[other])
  after = @first_copies[candidate_index]
  if @counted.get((before, after)) is some(deletions) { return deletions }

  // Snapshots are large, so just these two are kept. One of them is usually needed next.
  @parsed.retain((other, _) => other == before or other == after)
  if before is some(other) { @parse(mailbox, other) }
  @parse(mailbox, after)

  deletions = match before {
    some(other) => Deletions.between(@parsed[other], @parsed[after])
    none => Deletions.between(latest else panic("the base copy isn't measured"), @parsed[after])
  }

  @counted[(before, after)] = deletions
  deletions
}

fn Screen.parse(edit self, mailbox: Mailbox, candidate_index: Size) {
  if @parsed.has(candidate_index) { return }
  @parsed[candidate_index] = @second_reading.read(mailbox, @candidates[candidate_index])
    else fail MailboxChanged {}
}
