// People who travel together, and what one party does to another as it boards.

import ./cabin { Seat, Walk }

// Someone who travels alone is a party of one. A party boards as a unit and sorts out its own
// order, so its members neither disturb nor block each other.
//
// `walks` has each member's aisle. It's kept because every two parties are compared.
pub type Party { pub readonly seats: List<Seat>, walks: List<Walk>, pub needs_early_boarding: Bool }
  where seats.size > 0
  claim are_walks_to(@walks, @seats)

// Whether one of the seats is at this place in the same row and block as `seat`.
spec fn has_place(seats: [Seat], seat: Seat, place: Int) -> Bool {
  any other in seats {
    other.row == seat.row and other.block == seat.block and other.place == place
  }
}

// A run is the members of a party who sit side by side in one row of a block. This is the place at
// which the run of `seat` ends, going left from `place`.
spec fn run_start(seats: [Seat], seat: Seat, place: Int) -> Int {
  decreases max(place, 0)

  if place > 0 and has_place(seats, seat, place - 1) {
    run_start(seats, seat, place - 1)
  } else {
    place
  }
}

// The same, going right.
spec fn run_end(seats: [Seat], seat: Seat, place: Int) -> Int {
  decreases max(seat.block.size - place, 0)

  if place < seat.block.size and has_place(seats, seat, place + 1) {
    run_end(seats, seat, place + 1)
  } else {
    place
  }
}

// The aisle by which the member in `seat` goes in, if the party has these seats.
pub spec fn aisle_of(seats: [Seat], seat: Seat) -> Int {
  seat.block.nearest_aisle(run_start(seats, seat, seat.place), run_end(seats, seat, seat.place))
}

spec fn are_walks_to(walks: [Walk], seats: [Seat]) -> Bool {
  walks.size == seats.size and every at, walk in walks {
    walk.seat == seats[at] and walk.aisle == aisle_of(seats, walk.seat)
  }
}

// Returns the walk to each of a party's seats.
fn walks_to(seats: [Seat]) -> List<Walk> {
  claim are_walks_to(result, seats)

  taken = Set.of(seats.map(seat => (seat.row, seat.block, Int(seat.place))))
  var walks = List<Walk>()
  for done, seat in seats {
    invariant walks.size == done and every at, walk in walks {
      walk.seat == seats[at] and walk.aisle == aisle_of(seats, walk.seat)
    }

    prove every place: Int {
      taken.has((seat.row, seat.block, place)) == has_place(seats, seat, place)
    }

    var first = seat.place, last = seat.place
    while first > 0 and taken.has((seat.row, seat.block, first - 1)) {
      invariant run_start(seats, seat, first) == run_start(seats, seat, seat.place)

      first -= 1
    }

    while last < seat.block.size and taken.has((seat.row, seat.block, last + 1)) {
      invariant run_end(seats, seat, last) == run_end(seats, seat, seat.place)

      last += 1
    }

    walks.push(Walk { seat, aisle: seat.block.aisle_to(first, last) })
  }

  walks
}

pub fn Party.new(take seats: List<Seat>, needs_early_boarding: Bool = false) -> Party {
  claim result.seats == seats and result.needs_early_boarding == needs_early_boarding

  walks = walks_to(seats)
  Party { seats, walks, needs_early_boarding }
}

// The members of `seated` who sit between a seat of `arriving` and the aisle that its run uses.
pub spec fn in_the_way(seated: Party, arriving: Party) -> Int {
  claim 0 <= result <= seated.seats.size

  seated.seats.count(seat => {
    arriving.seats.any(target => seat.lies_before(target, aisle_of(arriving.seats, target)))
  })
}

// Returns how many members of `seated` get up if `arriving` boards after them. Each gets up once,
// however many of the newcomers go past.
pub fn disturbances(seated: Party, arriving: Party) -> Int {
  claim 0 <= result <= seated.seats.size
  claim result == in_the_way(seated, arriving)

  // Nobody is disturbed by passengers who are all across an aisle, or in other rows.
  claim result <= seated.seats.count(seat => {
    arriving.seats.any(other => other.row == seat.row and other.block.number == seat.block.number)
  })

  seated.seats.count(seat => arriving.walks.any(walk => seat.is_in_way_of(walk)))
}

// Whether nobody is in the way of anyone in their own group or a later one.
pub spec fn are_out_of_the_way(groups: [List<Party>]) -> Bool {
  every later in 0..groups.size {
    every earlier in 0..later + 1 { is_clear_for(groups[earlier], groups[later]) }
  }
}

pub spec fn is_clear_for(earlier: [Party], later: [Party]) -> Bool {
  every seated in earlier {
    every arriving in later { in_the_way(seated, arriving) == 0 }
  }
}

// Whether `ahead` stands in an aisle at or before a row that `next` needs that aisle to reach.
pub spec fn holds_up(ahead: Party, next: Party) -> Bool {
  any target in next.seats {
    any stop in ahead.seats {
      aisle_of(ahead.seats, stop) == aisle_of(next.seats, target) and stop.row <= target.row
    }
  }
}

// Returns true if `ahead`, while it stands at its rows, holds up the party that is next in line.
// The door is at the front, so that happens when someone needs to reach or pass one of those rows
// by the same aisle.
pub fn blocks(ahead: Party, next: Party) -> Bool {
  claim result == holds_up(ahead, next)

  ahead.walks.any(stop => {
    next.walks.any(walk => walk.aisle == stop.aisle and walk.seat.row >= stop.seat.row)
  })
}

// Companions who sit side by side never split up.
pub proof fn companions_go_in_together(party: Party, left: Walk, right: Walk) {
  require party.walks.has(left), party.walks.has(right)
  require left.seat.row == right.seat.row, left.seat.block == right.seat.block
  require left.seat.place + 1 == right.seat.place
  claim left.aisle == right.aisle
}

// A passenger with no companion beside them takes the aisle that is nearest to their own seat.
pub proof fn others_take_the_nearest_aisle(party: Party, seat: Seat) {
  require not has_place(party.seats, seat, seat.place - 1)
  require not has_place(party.seats, seat, seat.place + 1)
  claim aisle_of(party.seats, seat) == seat.nearest_aisle()
}
