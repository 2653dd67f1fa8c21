data Outcome { order: List<Serial>, refusals: List<Refusal> = [] }

fn offer_all(stored: Serial?, arrivals: [Serial]) -> Outcome {
  var queue = Queue.new(stored), refusals = List<Refusal>()
  for index, serial in arrivals {
    if queue.offer(Waiting { serial, index }) is some(refusal) { refusals.push(refusal) }
  }

  Outcome { order: queue.waiting.map(waiting => waiting.serial), refusals }
}

test "mail that's out of order is sorted across the wrap" {
  expect offer_all(none, [1, 4_294_967_295, 2, 0, 4_294_967_294])
    == Outcome { order: [4_294_967_294, 4_294_967_295, 0, 1, 2] }
}

test "what's older than the stored snapshot is refused, and the rest carries on" {
  expect offer_all(2, [5, 4_294_967_295, 3])
    == Outcome { order: [3, 5], refusals: [:older_than(2)] }
}

test "the first of two snapshots with one serial wins" {
  expect offer_all(2, [2, 4, 5, 4])
    == Outcome { order: [4, 5], refusals: [:same_as(2), :same_as(4)] }
}

test "a serial that's half of the circle from the newest is refused" {
  expect offer_all(10, [2_147_483_658, 11])
    == Outcome { order: [11], refusals: [:ambiguous_with(10)] }
  expect offer_all(none, [10, 2_147_483_658])
    == Outcome { order: [10], refusals: [:ambiguous_with(10)] }
}

test "mail may go around the circle more than once" {
  laps: List<Serial> = [1_500_000_000, 3_000_000_000, 0, 1_500_000_000, 3_000_000_000, 5]
  expect offer_all(0, laps) == Outcome { order: laps }
}

test "a later jump doesn't make a stale snapshot new" {
  expect offer_all(100, [50, 2_147_483_708])
    == Outcome { order: [2_147_483_708], refusals: [:older_than(100)] }
}

// The model counts on a line that doesn't wrap, where an ordinary sort works.
test "matches a model that unwraps the serials" (start: Serial, steps: List<(u8, Bool)>) {
  circle = 1 << 32
  var arrivals = List<Serial>(), kept = List<Int>(), newest = Int(start)
  for (sixteenths, is_off_by_one) in steps {
    jump = (Int(sixteenths) % 16 - 8) * (circle / 16) + if is_off_by_one { 1 } else { 0 }
    position = newest + jump
    arrivals.push(u32(position.floor_mod(circle)))
    if jump != -circle / 2 and position > start and not kept.has(position) {
      kept.push(position)
      newest = max(newest, position)
    }
  }

  outcome = offer_all(start, arrivals)
  expect outcome.order == kept.sorted().map(position => u32(position.floor_mod(circle)))
  expect outcome.refusals.size == arrivals.size - kept.size
}
