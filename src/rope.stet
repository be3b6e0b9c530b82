// A rope is its fibers. Lengths and positions are whole micrometers, and positions count from the
// end of the rope that goes into the rollers first.
import ./mill { RopeCount }
import ./weights { Picograms }

pub const mm = 1000
pub const meter = 1000 * mm

pub data Fiber {
  head: Int,  // where its leading end lies, so that it reaches from `head` to `head + length`
  length: Int,
  millitex: u16,           // its weight, in micrograms to the meter
  stretch_per_mille: u16,  // how far it stretches before it breaks
}

pub fn Fiber.weight(self) -> Picograms { @length * @millitex }

pub spec fn length_of(fibers: [Fiber]) -> Int { fibers.sum(fiber => fiber.length) }

// The fibers are in no particular order.
pub data Rope { length: Int, fibers: List<Fiber> }

pub fn Rope.longest_fiber(self) -> Int { @fibers.max_by(fiber => fiber.length)?.length else 0 }

// Every head is on the rope, though tails may hang out beyond its end.
pub spec fn Rope.holds_its_fibers(self) -> Bool {
  every fiber in @fibers { 0 <= fiber.head < @length }
}

// Divides a rope into `count` equal ones, and lays them side by side. No fiber is cut: each goes
// with the part that holds its head.
pub fn combine(take rope: Rope, count: RopeCount) -> Rope {
  require rope.length > 0
  proved require rope.holds_its_fibers()
  claim result.fibers.size == old rope.fibers.size and result.holds_its_fibers()

  // The ropes are as short as they can be for `count` of them to make up the whole.
  claim old rope.length <= result.length * count < old rope.length + count

  // Each fiber is from one of those `count` ropes, and keeps its place in it.
  claim every index, was in old rope.fibers {
    part = was.head / result.length
    now = result.fibers[index]
    0 <= part < count
      and was.head == part * result.length + now.head
      and now == Fiber { ..was, head: now.head }
  }

  length = rope.length.ceil_div(count)
  for edit fiber in rope.fibers { fiber.head %= length }
  Rope { length, fibers: take rope.fibers }
}
