// The values of n that a question is about.
import big { Integer }
import ./divisibility { Whole }

// How far it is from one n in a range to the next.
pub type Stride = Int where 1 <= it <= 2

// How many other n come before one in a range. No list of values is nearly long enough to reach the
// limit, which lets the distance from the first n be an exponent.
pub type Position = Int where 0 <= it <= 1 << 55

pub table Parity | stride: Stride {
  either         | 1
  odd            | 2
  even           | 2
}

pub spec fn Parity.has(self, n: Int) -> Bool {
  match self {
    :either => true
    :odd => n % 2 != 0
    :even => n % 2 == 0
  }
}

// `start` is the first n in the range. There's no last one.
pub type Range { pub readonly start: Integer, pub readonly parity: Parity }
  claim @parity.has(@start.value())

pub spec fn Range.has(self, n: Int) -> Bool { n >= @start.value() and @parity.has(n) }

// The numbers of this parity from `least` on. If `least` isn't one, they start just after it.
pub fn Range.new(least: Integer, parity: Parity = :either) -> Range {
  claim result.parity == parity
  claim every n: Whole {
    result.has(n.value) == (n.value >= least.value() and parity.has(n.value))
  }

  is_first = parity is :either or least.magnitude.is_odd() == (parity is :odd)
  Range { start: if is_first { least } else { least.add_int(1) }, parity }
}

pub fn Range.stride(self) -> Stride { @parity.stride }

// The n that has `position` others before it.
pub spec fn Range.at(self, position: Int) -> Int { @start.value() + @stride() * position }

// Counting positions misses no n in the range.
pub spec fn Range.position_of(self, n: Int) -> Int {
  claim if @has(n) { result >= 0 and @at(result) == n }

  (n - @start.value()) / @stride()
}

pub fn Range.nth(self, position: Position) -> Integer {
  claim result.value() == @at(position)

  @start.add_int(@distance_to(position))
}

// How far the n at this position is from the first one.
pub fn Range.distance_to(self, position: Position) -> Size { @stride() * position }
