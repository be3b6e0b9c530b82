// How much slow and fast fiber lies along the gap at one moment, so that a floating fiber can tell
// what it is rubbing against. Positions are measured from the slow pair.
import ./rope { mm }

const cell_length = 2 * mm

// While fibers are being added, a cell holds how many more of them cover it than the cell before.
// After `settle`, it holds the total length of fiber in all the cells before it.
type Cell { slow: Int = 0, fast: Int = 0 }

pub type Crowd { gap: Int, cells: List<Cell> }

pub fn Crowd.new(gap: Int) -> Crowd {
  Crowd { gap, cells: List.filled(gap / cell_length + 1, Cell {}) }
}

pub fn Crowd.clear(edit self) { @cells.fill(Cell {}) }

// The part of a fiber that is outside the gap touches nothing in it.
fn Crowd.cell_at(self, position: Int) -> Int { position.clamp(0, @gap) / cell_length }

pub fn Crowd.add_slow(edit self, tail: Int, head: Int) {
  @cells[@cell_at(tail)].slow += 1
  @cells[@cell_at(head)].slow -= 1
}

pub fn Crowd.add_fast(edit self, tail: Int, head: Int) {
  @cells[@cell_at(tail)].fast += 1
  @cells[@cell_at(head)].fast -= 1
}

// Call this after the fibers have been added, and before `fast_share`.
pub fn Crowd.settle(edit self) {
  var covering = Cell {}, before = Cell {}
  for edit cell in @cells {
    covering = Cell { slow: covering.slow + cell.slow, fast: covering.fast + cell.fast }
    cell = before
    before = Cell { slow: before.slow + covering.slow, fast: before.fast + covering.fast }
  }
}

// Of all the fiber between these two positions, the share that is moving fast.
pub fn Crowd.fast_share(self, tail: Int, head: Int) -> F64 {
  from = @cells[@cell_at(tail)]
  to = @cells[@cell_at(head)]
  fast = to.fast - from.fast
  if fast == 0 { 0.0 } else { F64(fast) / F64(fast + to.slow - from.slow) }
}
