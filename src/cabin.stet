// The cabin's geometry: where each seat is, and who sits in whose way.

// A boarding pass has room for three digits and a letter.
pub type Row = Int where 1 <= it <= 999
pub type Letter = u8 where it is 'A'..='Z'

type Count = Int where 0 <= it <= 26

// The seats of one row that have no aisle between them. Blocks and aisles are numbered from the
// left, starting at 0, so block n lies between aisles n - 1 and n.
pub data Block { number: Size, size: Count, wall: Wall } where size <= wall.most_seats

// Where a block touches the side of the cabin. Nobody may be more than two seats from an aisle, or
// there would be two middles in one passenger's way, and no order of the three positions could
// keep them apart.
pub table Wall | most_seats: Int {
  left         | 3
  right        | 3
  neither      | 6
}

// `place` counts from the left of the block, starting at 0.
pub data Seat { row: Row, letter: Letter, block: Block, place: Count } where place < block.size

pub type Position = window | middle | aisle

pub fn Seat.name(self) -> Text { "{@row}{Char(@letter)}" }

// Returns the number of the aisle that leads to the places from `first` to `last`.
pub fn Block.aisle_to(self, first: Count, last: Count) -> Int {
  claim result == @nearest_aisle(first, last)

  is_entered_from_left = match @wall {
    :left => false
    :right => true
    :neither => first + last < @size
  }

  if is_entered_from_left { @number - 1 } else { @number }
}

// Returns how many seats lie between this one and an aisle beside its block.
fn Seat.depth_from(self, aisle: Int) -> Int {
  if aisle < @block.number { @place } else { @block.size - 1 - @place }
}

// Returns how many seats lie between this one and its nearest aisle.
fn Seat.depth(self) -> Int {
  claim 0 <= result <= 2

  @depth_from(@block.aisle_to(@place, @place))
}

// A seat that is behind a middle counts as a window even in a center block, so that it boards
// first.
pub fn Seat.position(self) -> Position {
  is_by_wall = @block.wall is not :neither and @depth() == @block.size - 1
  if is_by_wall or @depth() == 2 { :window } else if @depth() == 1 { :middle } else { :aisle }
}

// The aisle that has fewer seats between it and the places from `first` to `last`, or the left one
// if both have as many. A block by a wall has only one aisle.
pub spec fn Block.nearest_aisle(self, first: Int, last: Int) -> Int {
  (on_left, on_right) = (first, @size - 1 - last)
  match @wall {
    :left => @number
    :right => @number - 1
    :neither => if on_left <= on_right { @number - 1 } else { @number }
  }
}

pub spec fn Seat.nearest_aisle(self) -> Int { @block.nearest_aisle(@place, @place) }

// Whether this seat lies between `target` and an aisle beside its block. It's worked out from the
// places alone, and not from the helpers that the code uses.
pub spec fn Seat.lies_before(self, target: Seat, aisle: Int) -> Bool {
  @row == target.row
    and @block == target.block
    and ((aisle == @block.number - 1 and @place < target.place)
      or (aisle == @block.number and @place > target.place))
}

// A passenger's way to their seat, from one of the aisles beside its block.
pub data Walk { seat: Seat, aisle: Int } where seat.block.number - 1 <= aisle <= seat.block.number

// Returns true if someone in this seat has to get up to let a passenger take this walk.
pub fn Seat.is_in_way_of(self, walk: Walk) -> Bool {
  // Nobody is in the way of a seat in another row, or across an aisle.
  claim if result {
    @row == walk.seat.row and @block.number == walk.seat.block.number
  }

  // Those in the way are exactly those between the seat and the aisle.
  claim result == @lies_before(walk.seat, walk.aisle)

  // From the nearest aisle, only an aisle is in the way of a middle, and nothing is in the way of
  // an aisle.
  claim if result and walk.aisle == walk.seat.nearest_aisle() {
    Int(walk.seat.position()) < Int(@position())
  }

  @row == walk.seat.row
    and @block == walk.seat.block
    and @depth_from(walk.aisle) < walk.seat.depth_from(walk.aisle)
}

pub table LayoutError | message: Str {
  no_aisle            | "a row needs an aisle, written as in ABC|DEF"
  not_a_letter        | "a row is written with capital letters, and | for an aisle"
  repeated_letter     | "a letter is used twice in the row"
  too_far_from_aisle  | "no seat may be more than two seats from an aisle"
}

pub spec fn has_no_repeats(seats: [Seat]) -> Bool {
  every seat: Seat { seats.count_of(seat) <= 1 }
}

spec fn Seat.is_drawn_in(self, blocks: [[u8]]) -> Bool {
  number = @block.number
  number < blocks.size
    and blocks[number].size == @block.size
    and blocks[number][@place] == @letter
    and (@block.wall is :left) == (number == 0)
    and (@block.wall is :right) == (number == blocks.size - 1)
}

// Returns the seats of a row from left to right, given a layout such as "ABC|DEF".
pub fn seats_in_row(row: Row, layout: Str) -> List<Seat> {
  // A seat's block and place are where its letter stands among the layout's aisles.
  claim if succeeds {
    every seat in result {
      seat.row == row and seat.is_drawn_in(layout.bytes.parts('|'))
    }
  }

  claim if succeeds { has_no_repeats(result) }

  blocks = layout.split('|').list()
  if blocks.size < 2 { fail LayoutError.no_aisle }

  var seats = List<Seat>()
  for number, letters in blocks {
    wall: Wall = if number == 0 {
      :left
    } else if number == blocks.size - 1 {
      :right
    } else {
      :neither
    }

    if not letters.bytes.all(byte => byte is 'A'..='Z') { fail LayoutError.not_a_letter }
    if letters.size > wall.most_seats { fail LayoutError.too_far_from_aisle }

    block = Block { number, size: letters.size, wall }
    for place, letter in letters.bytes {
      if seats.any(seat => seat.letter == letter) { fail LayoutError.repeated_letter }
      seats.push(Seat { row, letter, block, place })
    }
  }

  seats
}
