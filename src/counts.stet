// How many orders give each number of disturbances.

import big { Nat }
import ./fraction { nat }

// The count for n disturbances is in the nth slot of `packed`, and each slot is `slot_bits` wide.
// One operation on the packed number then does the work of a loop over all of them. In particular,
// multiplying two of them pairs every count of one with every count of the other, and adds their
// disturbances. The caller has to choose slots that no count outgrows.
pub type Counts { packed: Nat, slot_bits: SlotBits }

pub type SlotBits = Size where it > 0

// Returns one order, with no disturbances.
pub fn Counts.one(slot_bits: SlotBits) -> Counts { Counts { packed: nat(1), slot_bits } }

// Adds the orders of `other` to these.
pub fn Counts.add(edit self, other: Counts) {
  require other.slot_bits == @slot_bits

  @packed = @packed.add(other.packed)
}

// Gives every order this many more disturbances.
pub fn Counts.disturb(edit self, disturbances: Size) {
  @packed = @packed.shl(disturbances * @slot_bits)
}

// Counts every order this many times.
pub fn Counts.times(self, factor: Nat) -> Counts {
  Counts { packed: @packed.mul(factor), slot_bits: @slot_bits }
}

// Counts the ways to pick one of these orders and one of `other`'s, by their total disturbances.
pub fn Counts.paired_with(self, other: Counts) -> Counts {
  require other.slot_bits == @slot_bits

  @times(other.packed)
}

// Returns the counts by number of disturbances, up to the last that isn't 0.
pub fn Counts.unpack(self) -> List<Nat> {
  slots = @packed.bit_length().ceil_div(@slot_bits)
  List.filled_by(slots, slot => @packed.shr(slot * @slot_bits).low_bits(@slot_bits))
}
