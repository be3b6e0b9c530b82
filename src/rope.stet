// A rope is its fibers. Lengths and positions are whole micrometers, and positions count from the
// end of the rope that goes into the rollers first.
import ./mill { RopeCount }

pub const mm = 1000
pub const meter = 1000 * mm

pub data Fiber {
  head: Int,  // where its leading end lies, so that it reaches from `head` to `head + length`
  length: Int,
  millitex: u16,           // its weight, in micrograms to the meter
  stretch_per_mille: u16,  // how far it stretches before it breaks
}

pub spec fn length_of(fibers: [Fiber]) -> Int { fibers.sum(fiber => fiber.length) }

// Every head is from 0 up to `length`, though tails may hang out beyond that. The fibers are in no
// particular order.
pub data Rope { length: Int, fibers: List<Fiber> }

// Divides a rope into `count` equal ones, and lays them side by side. No fiber is cut: each goes
// with the part that holds its head.
pub fn combine(take rope: Rope, count: RopeCount) -> Rope {
  require rope.length > 0
  claim result.fibers.size == old rope.fibers.size

  length = rope.length.ceil_div(count)
  for edit fiber in rope.fibers { fiber.head %= length }
  Rope { length, fibers: take rope.fibers }
}
