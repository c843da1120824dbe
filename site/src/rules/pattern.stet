// Patterns as jugglers write them, such as 441: a few throws that are repeated over and over.
import ./timing { Balls, Height }

pub const max_pattern_size = 12

// The heights from 10 to 15 are written as the letters a to f.
pub fn symbol(height: Height) -> Text { height.hex(1) }

pub fn spell(throws: [Height]) -> Text { throws.map(symbol).join("") }

// Spaces and commas are ignored. It's none if there's anything else that isn't a throw.
pub fn read_throws(text: Str) -> List<Height>? {
  var throws = List<Height>()
  for char in text.chars {
    if char.is_space() or char == ',' { continue }
    throws.push(try Height.of(try char.to_digit(16)))
  }

  throws
}

// The place that each throw lands on, in a pattern of this size that's repeated.
fn landings(throws: [Height], size: Int) -> List<Int> {
  List.filled_by(throws.size, place => (place + throws[place]) % size)
}

// The places of two throws that land together.
fn find_collision(throws: [Height]) -> (Int, Int)? {
  places = landings(throws, throws.size)
  for second, landing in places {
    if places[..second].find(landing) is some(first) { return (first, second) }
  }

  none
}

// A pattern's throws average out to its number of balls.
pub fn is_pattern(balls: Balls, throws: [Height]) -> Bool {
  not throws.is_empty() and throws.sum() == balls * throws.size and find_collision(throws) is none
}

pub type Mistake =
  | blank
  | not_throws
  | too_long
  | uneven(total: Int, count: Int)
  | other_balls(Int)
  | collides(first: Height, second: Height, reordered: List<Height>)

pub fn read_pattern(balls: Balls, text: Str) -> List<Height> {
  claim if succeeds { is_pattern(balls, result) }

  throws = read_throws(text) else fail Mistake.not_throws
  if throws.is_empty() { fail Mistake.blank }
  if throws.size > max_pattern_size { fail Mistake.too_long }
  total = throws.sum()
  if total % throws.size != 0 { fail Mistake.uneven(total, throws.size) }
  if total != balls * throws.size { fail Mistake.other_balls(total / throws.size) }
  if find_collision(throws) is some((first, second)) {
    fail Mistake.collides(throws[first], throws[second], reorder(throws))
  }

  throws
}

// Throws whose average is whole can always be put in an order that works, by a theorem of Marshall
// Hall's. This finds one that keeps as much as it can of how they begin.
fn reorder(throws: [Height]) -> List<Height> {
  var order = List<Height>()
  if not complete(edit order, throws) { panic("no order of {spell(throws)} works") }
  order
}

// Adds the rest of the throws so that none collides, or else leaves the order as it was.
fn complete(edit order: List<Height>, rest: [Height]) -> Bool {
  size = order.size + rest.size
  for at, height in rest {
    if landings(order, size).has((order.size + height) % size) or rest[..at].has(height) {
      continue
    }

    order.push(height)
    if complete(edit order, rest[..at] + rest[at + 1..]) { return true }
    _ = order.pop()
  }

  rest.is_empty()
}

// The throws, one time after another.
pub fn repeated(throws: [Height], times: Int) -> List<Height> {
  claim result.size == throws.size * max(times, 0)
  claim every beat, height in result { height == throws[beat % throws.size] }

  var all = List<Height>()
  for _ in 0..times { all.extend(throws) }
  all
}
