// How much slow and fast fiber lies along the gap, so that a floating fiber can tell what it is
// rubbing against. Positions are those of the rope that is being fed. A slow fiber doesn't move in
// them, so it's recorded just once, and the gap is a window that slides along the rope.
import ./rope { Fiber, Rope, mm }

const cell_length = 2 * mm

// The length of fiber in all of the window's cells before this one.
type Totals { all: Int = 0, fast: Int = 0 }

// An edge is how many more fibers cover a cell than the one before it.
pub type Crowd {
  slow_edges: List<i32>,  // for the whole rope
  first_cell: Int = 0,    // where the window starts
  fast_edges: List<i32>,
  totals: List<Totals>,
}

// Starts with every fiber of the rope slow.
pub fn Crowd.new(rope: Rope, gap: Int) -> Crowd {
  window_cells = gap / cell_length + 2
  var crowd = Crowd {
    slow_edges: List.filled(rope.length / cell_length + window_cells, 0),
    fast_edges: List.filled(window_cells, 0),
    totals: List.filled(window_cells, Totals {}),
  }

  for fiber in rope.fibers { crowd.count_slow(fiber, 1) }
  crowd
}

fn Crowd.count_slow(edit self, fiber: Fiber, change: i32) {
  @slow_edges[fiber.head / cell_length] += change

  // A tail may hang out beyond anything that the window reaches.
  if edit @slow_edges.get((fiber.head + fiber.length) / cell_length) is some(edge) {
    edge -= change
  }
}

pub fn Crowd.remove_slow(edit self, fiber: Fiber) { @count_slow(fiber, -1) }

// The part of a fiber that is outside the window touches nothing in it.
fn Crowd.cell_at(self, position: Int) -> Int {
  (position / cell_length - @first_cell).clamp(0, @totals.size - 1)
}

// Moves the window to start at `from`, which no slow fiber may be ahead of. `shift` turns the fast
// fibers' positions into the fed rope's.
pub fn Crowd.survey(edit self, from: Int, fast: [Fiber], shift: Int) {
  @first_cell = from / cell_length
  @fast_edges.fill(0)
  for fiber in fast {
    @fast_edges[@cell_at(fiber.head + shift)] += 1
    @fast_edges[@cell_at(fiber.head + fiber.length + shift)] -= 1
  }

  var slow_cover = 0, fast_cover = 0, before = Totals {}
  for cell, edit totals in @totals {
    totals = before
    slow_cover += @slow_edges[@first_cell + cell]
    fast_cover += @fast_edges[cell]
    before = Totals { all: before.all + slow_cover + fast_cover, fast: before.fast + fast_cover }
  }
}

// Of all the fiber that lies alongside this one, which is in the window, the share that is fast.
pub fn Crowd.fast_share(self, fiber: Fiber) -> F64 {
  from = @totals[fiber.head / cell_length - @first_cell]
  to = @totals[(fiber.head + fiber.length) / cell_length - @first_cell]
  if to.all == from.all { 0.0 } else { F64(to.fast - from.fast) / F64(to.all - from.all) }
}
