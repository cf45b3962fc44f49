// How long a sip lasts, and how much it may take. drink.stet says which liquid it takes.
import ./drink { Amount }
import ./tally { milliliter }

pub const ticks = 100

// The astronaut leans in before each sip, and drinks during these ticks of it.
pub const drinking_from = 20
pub const drinking_to = 80

pub const most_milliliters = 30
const mouthful = most_milliliters * milliliter

// Her mouth is full when it has less room than this, since the last few units can't be shared
// evenly among the cells.
pub const least_room = milliliter / 100

// `age` is how many ticks ago it began. It keeps its own count of what it has taken, since mopping
// clears the amount drunk.
pub type Sip { pub readonly age: Int = 0, pub readonly taken: Amount = 0 }
  claim @taken <= 30 * milliliter

pub fn Sip.new() -> Sip {
  claim result.age == 0 and result.taken == 0

  Sip {}
}

pub fn Sip.room_left(self) -> Amount { mouthful - @taken }

pub fn Sip.is_leaning_in(self) -> Bool { @age < drinking_to }

pub fn Sip.is_drinking(self) -> Bool { drinking_from <= @age < drinking_to }

pub fn Sip.is_mouth_full(self) -> Bool { @room_left() < least_room }

// The sip a tick later, once it has taken this much more, or none if its time is up.
pub fn Sip.next(self, swallowed: Amount) -> Sip? {
  proved require swallowed <= @room_left()

  later = Sip { age: @age + 1, taken: @taken + swallowed }
  if later.age < ticks { later } else { none }
}
