// People who travel together, and what one party does to another as it boards.

import ./cabin { Seat }

// Someone who travels alone is a party of one. A party boards as a unit and sorts out its own
// order, so its members neither disturb nor block each other.
pub data Party { seats: List<Seat>, needs_early_boarding: Bool = false } where seats.size > 0

// Whether one of the seats is at this place in the same row and block as `seat`.
spec fn has_place(seats: [Seat], seat: Seat, place: Int) -> Bool {
  any other in seats {
    other.row == seat.row and other.block == seat.block and other.place == place
  }
}

// A run is the members of a party who sit side by side in one row of a block. This is the place at
// which the run of `seat` ends, going left from `place`.
spec fn run_start(seats: [Seat], seat: Seat, place: Int) -> Int {
  decreases max(place, 0)

  if place > 0 and has_place(seats, seat, place - 1) {
    run_start(seats, seat, place - 1)
  } else {
    place
  }
}

// The same, going right.
spec fn run_end(seats: [Seat], seat: Seat, place: Int) -> Int {
  decreases max(seat.block.size - place, 0)

  if place < seat.block.size and has_place(seats, seat, place + 1) {
    run_end(seats, seat, place + 1)
  } else {
    place
  }
}

// The aisle by which the member in `seat` goes in, if the party has these seats.
pub spec fn aisle_of(seats: [Seat], seat: Seat) -> Int {
  seat.block.nearest_aisle(run_start(seats, seat, seat.place), run_end(seats, seat, seat.place))
}

// The members of `seated` who sit between a seat of `arriving` and the aisle that its run uses.
pub spec fn in_the_way(seated: Party, arriving: Party) -> Int {
  claim 0 <= result <= seated.seats.size

  seated.seats.count(seat => {
    arriving.seats.any(target => seat.lies_before(target, aisle_of(arriving.seats, target)))
  })
}

// Returns how many members of `seated` get up if `arriving` boards after them. Each gets up once,
// however many of the newcomers go past.
pub fn disturbances(seated: Party, arriving: Party) -> Int {
  claim 0 <= result <= seated.seats.size
  claim result == in_the_way(seated, arriving)

  // Nobody is disturbed by passengers who are all across an aisle, or in other rows.
  claim result <= seated.seats.count(seat => {
    arriving.seats.any(other => other.row == seat.row and other.block.number == seat.block.number)
  })

  seated.seats.count(seat => arriving.seats.any(target => seat.is_in_way_of(target)))
}

// Whether nobody is in the way of anyone in their own group or a later one.
pub spec fn are_out_of_the_way(groups: [List<Party>]) -> Bool {
  every later in 0..groups.size {
    every earlier in 0..later + 1 { is_clear_for(groups[earlier], groups[later]) }
  }
}

pub spec fn is_clear_for(earlier: [Party], later: [Party]) -> Bool {
  every seated in earlier {
    every arriving in later { in_the_way(seated, arriving) == 0 }
  }
}

// Whether `ahead` stands in an aisle at or before a row that `next` needs that aisle to reach.
pub spec fn holds_up(ahead: Party, next: Party) -> Bool {
  any target in next.seats {
    any stop in ahead.seats {
      aisle_of(ahead.seats, stop) == aisle_of(next.seats, target) and stop.row <= target.row
    }
  }
}

// Returns true if `ahead`, while it stands at its rows, holds up the party that is next in line.
// The door is at the front, so that happens when someone needs to reach or pass one of those rows
// by the same aisle.
pub fn blocks(ahead: Party, next: Party) -> Bool {
  claim result == holds_up(ahead, next)

  ahead.seats.any(stop => {
    next.seats.any(target => target.aisle() == stop.aisle() and target.row >= stop.row)
  })
}
