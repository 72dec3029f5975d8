// Estimates what a tally costs before it's made.
//
// No known method counts every seating quickly, and a cabin full of scattered parties would use up
// any machine's memory. The estimates only decide whether to start, so they can be rough. They use
// floats, which become infinite where an Int would overflow.

// A multiple of the default allowance for one cluster.
pub type Effort = Int where it >= 1

const default_nanoseconds = 60.0e9
const default_bytes = 2.0e9

// What a tally will look like. `most_disturbances` is an upper bound.
pub data Outline { open: Set<Int> = Set(), closed: Int = 0, most_disturbances: Int = 0 }

// Returns how many ways there are to place `open` parties among `closed` others.
fn placings(open: Int, closed: Int) -> F64 {
  var ways = 1.0
  for count in 1..=open { ways *= F64(closed + count) }
  ways
}

// The time that a plan takes in all, and the most memory that one of its steps needs.
pub type Cost { slot_bits: Int, nanoseconds: F64 = 0.0, bytes: F64 = 0.0 }

pub fn Cost.new(slot_bits: Int) -> Cost { Cost { slot_bits } }

// Returns how many 64-bit words the counts for one placing take.
fn Cost.words(self, outline: Outline) -> F64 {
  F64(outline.most_disturbances + 1) * F64(@slot_bits) / 64.0
}

// Adds the cost of making a tally, and of going over it a few times.
pub fn Cost.add_tally(edit self, outline: Outline) {
  entries = placings(outline.open.size, outline.closed)
  @nanoseconds += entries * (1000.0 + 10.0 * @words(outline))
  @bytes = @bytes.max_ignoring_nan(entries * (300.0 + 12.0 * @words(outline)))
}

// Adds the cost of joining two tallies, and returns the result's outline.
pub fn Cost.add_join(edit self, take left: Outline, right: Outline) -> Outline {
  joined = Outline {
    open: left.open.union(right.open),
    closed: left.closed + right.closed,
    most_disturbances: left.most_disturbances + right.most_disturbances,
  }

  // Each placing on the left meets those on the right that have the open parties in the same order.
  var pairs = placings(joined.open.size, left.closed)
  for count in 1..=joined.open.size { pairs *= F64(right.closed + count) / F64(count) }
  @nanoseconds += pairs * (500.0 + @words(left) * @words(right))
  @add_tally(joined)
  joined
}

pub fn Cost.is_within(self, effort: Effort) -> Bool {
  @nanoseconds <= default_nanoseconds * F64(effort) and @bytes <= default_bytes * F64(effort)
}
