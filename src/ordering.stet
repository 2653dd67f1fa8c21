// Decides which of the arriving snapshots to store, and in what order.
import ./serials { Serial, are_opposite, is_newer }

// Each case holds the serial that the refused one was compared with.
pub type Refusal = older_than(Serial) | ambiguous_with(Serial) | same_as(Serial)

// `index` says where the snapshot is in the caller's own list.
pub data Waiting { serial: Serial, index: Size }

// The snapshots to store, in order, after the one that has the serial `stored`.
pub type Queue { pub readonly stored: Serial?, pub readonly waiting: List<Waiting> }
  claim if @stored is some(latest) and @waiting.size > 0 { is_newer(@waiting[0].serial, latest) }
  claim every i in 1..@waiting.size { is_newer(@waiting[i].serial, @waiting[i - 1].serial) }

pub fn Queue.new(stored: Serial?) -> Queue { Queue { stored, waiting: [] } }

spec fn Queue.newest(self) -> Serial? { @waiting.last()?.serial else @stored }

spec fn follows(serial: Serial, before: Serial?) -> Bool {
  if before is some(other) { is_newer(serial, other) } else { true }
}

spec fn all_newer(waiting: [Waiting], serial: Serial) -> Bool {
  every later in waiting { is_newer(later.serial, serial) }
}

// Whether a stored or waiting snapshot has this serial, and all those after it are still newer.
spec fn has_on_this_lap(queue: Queue, serial: Serial) -> Bool {
  (queue.stored == serial and all_newer(queue.waiting, serial)) or any at in 0..queue.waiting.size {
    queue.waiting[at].serial == serial and all_newer(queue.waiting[at + 1..], serial)
  }
}

// The serial that would come just before a snapshot that was inserted at `place`.
fn Queue.serial_before(self, place: Size) -> Serial? {
  require place <= @waiting.size

  if place == 0 { @stored } else { @waiting[place - 1].serial }
}

// Inserts a snapshot in its place, or says why it has none. Call it in the order of arrival.
//
// Wraparound comparison only orders serials that are near each other. So the search begins at the
// newest and goes back a step at a time, which works even if the mail spans the whole circle.
pub fn Queue.offer(edit self, arrival: Waiting) -> Refusal? {
  claim @stored == old @stored
  claim if result is none {
    is_permutation(@waiting, old @waiting + [arrival])
  } else {
    @waiting == old @waiting
  }

  // Mail that arrives in order is always accepted, and stays in order.
  claim if (old self).newest() is some(newest) {
    if is_newer(arrival.serial, newest) { result is none and @waiting == old @waiting + [arrival] }
  } else {
    result is none
  }

  // What isn't newer than the stored snapshot gets in only if one that's waiting leads up to it.
  claim if result is none and @stored is some(latest) and not is_newer(arrival.serial, latest) {
    any earlier in old @waiting { is_newer(arrival.serial, earlier.serial) }
  }

  // A refusal names a snapshot that's stored or waiting, and that really is in the way.
  claim match result {
    none => true
    some(:older_than(other)) => {
      @stored == other and is_newer(other, arrival.serial) and all_newer(@waiting, arrival.serial)
    }
    some(:ambiguous_with(other)) => @newest() == other and are_opposite(arrival.serial, other)
    some(:same_as(other)) => arrival.serial == other and has_on_this_lap(self, other)
  }

  // A serial that's half of the circle from the newest is always refused, and so is a repeat.
  claim if (old self).newest() is some(newest) and are_opposite(arrival.serial, newest) {
    result == :ambiguous_with(newest)
  }

  claim if has_on_this_lap(old self, arrival.serial) { result == :same_as(arrival.serial) }

  // Late mail is never refused if it fits between the stored snapshot and the waiting ones.
  claim if all_newer(old @waiting, arrival.serial) and follows(arrival.serial, @stored) {
    result is none and @waiting == [arrival] + old @waiting
  }

  // The others keep their order, and it only goes ahead of those that are newer than it.
  claim if result is none {
    any at in 0..@waiting.size {
      @waiting[at] == arrival
        and @waiting.without(at) == old @waiting
        and all_newer(@waiting[at + 1..], arrival.serial)
    }
  }

  var place: Size = @waiting.size
  while @serial_before(place) is some(other) {
    // The snapshots that were passed are newer, so they can follow this one.
    invariant every i in place..@waiting.size { is_newer(@waiting[i].serial, arrival.serial) }

    match serials.compare(arrival.serial, other) {
      :newer => break
      :same => return :same_as(other)
      :ambiguous => return :ambiguous_with(other)
      :older if place == 0 => return :older_than(other)
      :older => place -= 1
    }
  }

  @waiting.insert(place, arrival)
  none
}

// The waiting snapshot that `offer` has just refused another for, or none if it was the stored one.
pub fn Queue.rival(self, refusal: Refusal) -> Waiting? {
  match refusal {
    :older_than(_) => none
    :ambiguous_with(_) => @waiting.last()
    :same_as(serial) => @waiting.last_where(waiting => waiting.serial == serial)
  }
}
