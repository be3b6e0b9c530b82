import ./carding
import ./evenness
import ./mill { CardedRope, GapMm, HoldMm, LengthMm, Lot, Machine }

fn pass_with(gap_mm: GapMm, ratio: Ratio) -> Pass {
  machine = Machine { name: "test", capacity: 8, min_gap_mm: 20, max_gap_mm: 1000, max_ratio: 200 }
  Pass { gap_mm, ratio, ropes: 1, machine }
}

fn fiber_mm(head: Int, length: Int) -> Fiber {
  Fiber { head: head * mm, length: length * mm, millitex: 600, stretch_per_mille: 350 }
}

fn draw_a_meter(fibers: [Fiber], pass: Pass, seed: Int = 1) -> Drawn {
  var rng = random.new(seed)
  draw(Rope { length: 1000 * mm, fibers: copy fibers }, pass, edit rng)
}

test "fibers that wait for the fast pair are spread out by the ratio" {
  drawn = draw_a_meter([fiber_mm(501, 80), fiber_mm(300, 60)], pass_with(100, 6))
  expect drawn.rope == Rope { length: 4800 * mm, fibers: [fiber_mm(1200, 60), fiber_mm(2406, 80)] }
}

test "each fiber is counted where it ended up" {
  fibers = [(99, 80), (100, 80), (400, 11), (600, 12), (899, 80), (900, 80), (999, 80)]
  expect draw_a_meter(
    fibers.map(((head, length)) => fiber_mm(head, length)),
    pass_with(100, 6),
  ).ledger
    == Ledger { entered: 7, breaks: 0, delivered: 3, inside: 2, short_waste: 1, start_up_waste: 1 }
}

test "a fiber breaks only if the pairs stretch it further than it can go" {
  // At a ratio of 6, the 7 mm beyond a 100 mm gap stretch it by 35%.
  expect draw_a_meter([fiber_mm(300, 107)], pass_with(100, 6)).ledger.breaks == 0
  expect draw_a_meter([fiber_mm(300, 108)], pass_with(100, 6)).ledger.breaks == 1
  expect draw_a_meter([fiber_mm(300, 400)], pass_with(100, 1)).ledger.breaks == 0
}

test "the pieces of a broken fiber lie end to end where it did" {
  expect snap(fiber_mm(300, 120), 45 * mm) == (fiber_mm(300, 45), fiber_mm(345, 75))
}

test "a very long fiber breaks until its pieces fit, and none of its length is lost" (seed: Int) {
  drawn = draw_a_meter([fiber_mm(200, 500)], pass_with(100, 6), seed)
  pieces = drawn.rope.fibers
  expect pieces.size + drawn.ledger.short_waste == 1 + drawn.ledger.breaks
  expect pieces.all(piece => piece.length <= 107 * mm)
  dropped = 500 * mm - pieces.sum(piece => piece.length)
  expect drawn.ledger.short_waste <= dropped <= drawn.ledger.short_waste * 12 * mm
}

test "whatever is fed, the account balances and the drawn rope holds its fibers" (
  spans: List<(u8, u8)>,
  gap_mm: GapMm,
  ratio: Ratio,
) {
  fibers = spans.map(((head, length)) => fiber_mm(Int(head) * 20, Int(length) * 2 + 1))
  var rng = random.new(1)
  drawn = draw(Rope { length: 5101 * mm, fibers }, pass_with(gap_mm, ratio), edit rng)
  ledger = drawn.ledger
  expect spans.size + ledger.breaks
    == drawn.rope.fibers.size + ledger.inside + ledger.short_waste + ledger.start_up_waste
  expect drawn.rope.fibers.all(fiber => 0 <= fiber.head < drawn.rope.length)
}

test "a floating fiber can be carried off early, but not before the slow pair lets go" (seed: Int) {
  // The long fibers go fast at 400 mm. By then the short one is floating, and the other is held.
  fibers = List.filled(50, fiber_mm(300, 99)) + [fiber_mm(350, 40), fiber_mm(350, 98)]
  var pass = pass_with(100, 6)
  pass.machine.hold_mm = 1
  drawn = draw_a_meter(fibers, pass, seed).rope.fibers
  short = drawn.first_where(fiber => fiber.length == 40 * mm) else panic("it's delivered")
  held = drawn.first_where(fiber => fiber.length == 98 * mm) else panic("it's delivered")
  expect 1200 * mm < short.head < 1300 * mm
  expect held.head == 1500 * mm
}

// How many times less even than random a rope is, after one pass.
fn clumping(lengths_mm: [LengthMm], gap_mm: GapMm, hold_mm: HoldMm = 40) -> F64 {
  var rng = random.new(1), pass = pass_with(gap_mm, 8)
  pass.machine.hold_mm = hold_mm
  lot = Lot { name: "white", share_percent: 100, microns: 25, lengths_mm: copy lengths_mm }
  carded = CardedRope { grams_per_m: 0.3, unevenness_percent: 0, sample_m: 8 }
  drawn = draw(carding.card(carded, [lot], edit rng), pass, edit rng)
  found = evenness.measure(drawn.rope) else panic("fibers are delivered")
  found.cv_percent / found.random_cv_percent
}

test "fibers that barely float stay as even as random" {
  expect (clumping([95, 100], 102) - 1.0).abs() < 0.1
}

test "short fibers and wide gaps make clumps, and a firm hold prevents them" {
  expect clumping([30, 40, 100], 102) > 1.2
  expect clumping([95, 100], 220) > 1.5
  expect (clumping([95, 100], 220, hold_mm: 10_000) - 1.0).abs() < 0.1
}
