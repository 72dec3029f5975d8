// Cuts a large group into batches, which are called in turn.

import ./cabin { Seat }
import ./party { Party }

pub type BatchSize = Int where 1 <= it <= 999

// Sorts seats from the back row to the front, and from left to right within a row.
fn calling_key(seat: Seat) -> (Int, Int, Int) { (-seat.row, seat.block.number, seat.place) }

// Returns the parties in each of the group's batches. There is a cut after every `size` passengers,
// and a party that one would split takes the earliest batch of its members. So a batch may have
// more than `size` passengers, or none.
pub fn cut(group: [Party], size: BatchSize) -> List<List<Party>> {
  order = group.flat_map(party => party.seats).map(calling_key).sorted()
  var batches = List.filled(max(order.size.ceil_div(size), 1), List<Party>())
  for party in group {
    first = party.seats.map(calling_key).min() else panic("an empty party")
    batches[order.partition_point(key => key < first) / size].push(party)
  }

  batches
}
