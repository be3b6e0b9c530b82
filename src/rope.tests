fn fiber_at(head: Int) -> Fiber {
  Fiber { head, length: 70 * mm, millitex: 600, stretch_per_mille: 350 }
}

test "three ropes lie side by side in a third of the length" {
  rope = Rope { length: 900, fibers: [0, 299, 300, 650, 899].map(head => fiber_at(head)) }
  expect combine(rope, 3)
    == Rope { length: 300, fibers: [0, 299, 0, 50, 299].map(head => fiber_at(head)) }
  expect combine(rope, 1) == rope
}

test "a length that doesn't divide evenly makes no extra rope" (count: RopeCount, last: u16) {
  rope = Rope { length: Int(last) + 1, fibers: [fiber_at(last)] }
  combined = combine(rope, count)
  expect rope.length <= combined.length * count < rope.length + count
  expect 0 <= combined.fibers[0].head < combined.length
}
