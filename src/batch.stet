// Cuts a large group into batches, which are called in turn.

import ./cabin { Seat }
import ./party { Party }

pub const max_size = 999

pub type BatchSize = Int where 1 <= it <= max_size

// Whether one seat is further back than another, or further left in the same row.
spec fn is_counted_before(seat: Seat, other: Seat) -> Bool {
  if seat.row != other.row { return seat.row > other.row }
  if seat.block.number != other.block.number { return seat.block.number < other.block.number }
  seat.place < other.place
}

spec fn passengers_in(group: [Party]) -> [Seat] { group.flat_map(party => party.seats) }

// The batch that a passenger's own seat falls in. A group's batches are numbered from 0.
spec fn number_of_seat(group: [Party], size: BatchSize, seat: Seat) -> Int {
  passengers_in(group).count(other => is_counted_before(other, seat)) / size
}

// The earliest batch of any of these seats.
spec fn earliest(group: [Party], size: BatchSize, seats: [Seat]) -> Int {
  claim every seat in seats { result <= number_of_seat(group, size, seat) }
  claim seats.size == 0 or any seat in seats { result == number_of_seat(group, size, seat) }

  if seats.size == 0 { return 0 }
  first = number_of_seat(group, size, seats[0])
  if seats.size == 1 { first } else { min(first, earliest(group, size, seats[1..])) }
}

pub spec fn number_of(group: [Party], size: BatchSize, party: Party) -> Int {
  claim result >= 0
  claim if group.has(party) { result < count_in(group, size) }

  earliest(group, size, party.seats)
}

pub spec fn count_in(group: [Party], size: BatchSize) -> Int {
  claim result >= 1

  max(passengers_in(group).size.ceil_div(size), 1)
}

// Whether each batch has the parties whose number it is, and no others.
pub spec fn are_cut_from(batches: [List<Party>], group: [Party], size: BatchSize) -> Bool {
  batches.size == count_in(group, size) and every number, batch in batches {
    batch == group.filter(party => number_of(group, size, party) == number)
  }
}

type SortKey = (Int, Int, Int)

// Sorts seats from the back row to the front, and from left to right within a row.
fn calling_key(seat: Seat) -> SortKey { (-seat.row, seat.block.number, seat.place) }

fn count_below(order: [SortKey], limit: SortKey) -> Int {
  proved require order.is_sorted()
  claim result == order.count(key => key < limit)

  below = order.partition_point(key => key < limit)
  prove order[..below].count(key => key < limit) == below
  below
}

// Returns the parties in each of the group's batches. There is a cut after every `size` passengers,
// and a party that one would split takes the earliest batch of its members. So a batch may have
// more than `size` passengers, or none.
pub fn cut(group: [Party], size: BatchSize) -> List<List<Party>> {
  claim are_cut_from(result, group, size)

  // A group that fits in one batch stays as it is.
  claim if group.sum(party => party.seats.size) <= size { result.size == 1 and result[0] == group }

  order = group.flat_map(party => party.seats).map(calling_key).sorted()
  prove order.size == passengers_in(group).size
  prove order.size == group.sum(party => party.seats.size)
  var batches = List.filled(max(order.size.ceil_div(size), 1), List<Party>())
  for at, party in group {
    invariant batches.size == count_in(group, size)
    invariant every number, batch in batches {
      batch == group[..at].filter(other => number_of(group, size, other) == number)
    }

    first = party.seats.min_by(calling_key) else panic("an empty party")
    ahead = count_below(order, calling_key(first))
    prove ahead == passengers_in(group).map(calling_key).count(key => key < calling_key(first))
    prove ahead == passengers_in(group).count(other => is_counted_before(other, first))
    proof first_seat_decides(group, size, party, first)
    prove ahead / size == number_of(group, size, party)
    batches[ahead / size].push(party)
  }

  batches
}

proof fn first_seat_decides(group: [Party], size: BatchSize, party: Party, first: Seat) {
  require party.seats.has(first), every seat in party.seats { not is_counted_before(seat, first) }
  claim number_of(group, size, party) == number_of_seat(group, size, first)
}
