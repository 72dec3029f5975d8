// Counts the orders of some parties without listing them.
//
// A party is *open* while its place in line still matters, because some of its conflicts haven't
// been counted. Orders that put the open parties in the same places are counted together. The rest
// of the parties are *closed*, and are only known to fill the other places.

import big { Nat }
import ./counts { Counts, SlotBits }
import ./fraction { nat }

// If party `seated` boards before party `arriving`, this many of its members get up.
pub data Conflict { seated: Int, arriving: Int, disturbances: Size }

// A place in line for each open party, starting at 0.
type Places = List<Int>

// `open` is sorted, and `size` counts the closed parties too.
pub type Tally { open: List<Int>, size: Size, by_places: Map<Places, Counts> }

// Returns the one way to line up nobody. The slots have to hold n!, for the largest size n that the
// tally will reach.
pub fn Tally.new(slot_bits: SlotBits) -> Tally {
  Tally { open: [], size: 0, by_places: Map.of_pairs([([], Counts.one(slot_bits))]) }
}

fn Tally.index_of(self, party: Int) -> Int { @open.find(party) else panic("the party isn't open") }

fn add_orders(edit by_places: Map<Places, Counts>, take places: Places, take counts: Counts) {
  if edit by_places.get(places) is some(known) {
    known.add(counts)
  } else {
    by_places[places] = counts
  }
}

// Lets each of these parties that isn't open yet into the line, at every possible place.
pub fn Tally.admit(edit self, parties: [Int]) {
  for party in parties {
    if @open.has(party) { continue }

    index = @open.count(other => other < party)
    var longer = Map<Places, Counts>()
    for places, counts in @by_places {
      for place in 0..=@size {
        var moved = places.map(other => if other >= place { other + 1 } else { other })
        moved.insert(index, place)
        longer[moved] = counts
      }
    }

    @open.insert(index, party)
    @size += 1
    @by_places = longer
  }
}

// Counts a conflict between two open parties.
pub fn Tally.charge(edit self, conflict: Conflict) {
  (seated, arriving) = (@index_of(conflict.seated), @index_of(conflict.arriving))
  for places, edit counts in @by_places {
    if places[seated] < places[arriving] { counts.disturb(conflict.disturbances) }
  }
}

// Forgets where a party stands.
pub fn Tally.close(edit self, party: Int) {
  index = @index_of(party)
  var merged = Map<Places, Counts>()
  for places, counts in @by_places {
    add_orders(edit merged, places[..index] + places[index + 1..], counts)
  }

  _ = @open.remove(index)
  @by_places = merged
}

// How many open parties are ahead of each open party, and how many closed ones stand in each gap
// before, between and after them.
data Spacing { ranks: List<Int>, gaps: List<Int> }

fn spacing(places: Places, size: Size) -> Spacing {
  bounds = [-1] + places.sorted() + [size]
  Spacing {
    ranks: places.map(place => places.count(other => other < place)),
    gaps: List.filled_by(places.size + 1, gap => bounds[gap + 1] - bounds[gap] - 1),
  }
}

// Item [a][b] is the number of ways to merge a line of a parties with a line of b, keeping the
// order within each.
fn merge_table(most_a: Size, most_b: Size) -> List<List<Nat>> {
  var ways = List.filled(most_a + 1, List.filled(most_b + 1, nat(1)))
  for a in 1..=most_a {
    for b in 1..=most_b { ways[a][b] = ways[a - 1][b].add(ways[a][b - 1]) }
  }

  ways
}

// Merges two tallies, where a party that is closed in one isn't in the other. Once both have the
// same open parties, two lines fit together if those are in the same order, and then the closed
// parties in each gap can be merged in any way.
pub fn Tally.join(take self, take other: Tally) -> Tally {
  @admit(other.open)
  other.admit(@open)

  var by_ranks = Map<List<Int>, List<(Places, Spacing)>>()
  for places, _ in other.by_places {
    theirs = spacing(places, other.size)
    by_ranks.get_or_insert(theirs.ranks, []).push((places, theirs))
  }

  merges = merge_table(@size - @open.size, other.size - @open.size)
  var joined = Map<Places, Counts>()
  for our_places, our_counts in @by_places {
    ours = spacing(our_places, @size)
    for (their_places, theirs) in by_ranks[ours.ranks] {
      var ways = nat(1)
      for gap, closed in ours.gaps { ways = ways.mul(merges[closed][theirs.gaps[gap]]) }

      // Both places count the open parties that are ahead, so take those off once.
      places = List.filled_by(@open.size, at => our_places[at] + their_places[at] - ours.ranks[at])
      add_orders(
        edit joined,
        places,
        our_counts.paired_with(other.by_places[their_places].times(ways)),
      )
    }
  }

  Tally { open: @open, size: @size + other.size - @open.size, by_places: joined }
}

// Returns how many orders give each number of disturbances, once every party is closed.
pub fn Tally.finish(self) -> List<Nat> {
  require @open.is_empty()

  @by_places[Places()].unpack()
}
