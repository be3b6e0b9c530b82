import ./carding
import ./evenness
import ./mill { CardedRope, GapMm, HoldMm, Hundredths, LengthMm, Lot, Machine }

fn pass_with(gap_mm: GapMm, ratio: Ratio) -> Pass {
  machine = Machine { name: "test", capacity: 8, min_gap_mm: 20, max_gap_mm: 1000, max_ratio: 200 }
  Pass { gap_mm, ratio, ropes: 1, machine }
}

fn fiber_mm(head: Int, length: Int) -> Fiber {
  Fiber { head: head * mm, length: length * mm, millitex: 600, stretch_per_mille: 350 }
}

fn draw_a_meter(fibers: [Fiber], pass: Pass, seed: Int = 1) -> Drawn {
  var rng = random.new(seed)
  draw(Rope { length: 1000 * mm, fibers: copy fibers }, pass, edit rng)
}

test "fibers that wait for the fast pair are spread out by the ratio" {
  drawn = draw_a_meter([fiber_mm(501, 80), fiber_mm(300, 60)], pass_with(100, 6))
  expect drawn.rope == Rope { length: 4800 * mm, fibers: [fiber_mm(1200, 60), fiber_mm(2406, 80)] }
}

test "each fiber is counted where it ended up" {
  fibers = [(99, 80), (100, 80), (400, 11), (600, 12), (899, 80), (900, 80), (999, 80)]
  expect draw_a_meter(
    fibers.map(((head, length)) => fiber_mm(head, length)),
    pass_with(100, 6),
  ).ledger
    == Ledger { entered: 7, breaks: 0, delivered: 3, inside: 2, short_waste: 1, start_up_waste: 1 }
}

test "a fiber breaks only if the pairs stretch it further than it can go" {
  // At a ratio of 6, the 7 mm beyond a 100 mm gap stretch it by 35%.
  expect draw_a_meter([fiber_mm(300, 107)], pass_with(100, 6)).ledger.breaks == 0
  expect draw_a_meter([fiber_mm(300, 108)], pass_with(100, 6)).ledger.breaks == 1
  expect draw_a_meter([fiber_mm(300, 400)], pass_with(100, 1)).ledger.breaks == 0
}

test "a fiber that only reaches the fast pair as the machine stops isn't broken" {
  pass = pass_with(100, each(2, 6, 7, 40))
  expect draw_a_meter([fiber_mm(899, 200)], pass).ledger.breaks > 0
  expect draw_a_meter([fiber_mm(900, 200)], pass).ledger.breaks == 0
}

test "the start-up is only longer than two gaps if a long fiber does break" {
  expect draw_a_meter([fiber_mm(899, 200)], pass_with(100, 6)).rope.length == 6 * 712 * mm
  expect draw_a_meter([fiber_mm(900, 200)], pass_with(100, 6)).rope.length == 6 * 800 * mm
  expect draw_a_meter([fiber_mm(300, 200)], pass_with(100, 1)).rope.length == 800 * mm
}

test "the unbroken length is what the passes deliver if no fiber breaks" {
  passes = [Pass { ..pass_with(100, 6.25), ropes: 3 }, Pass { ..pass_with(73, 1.01), ropes: 2 }]
  var fed = Rope { length: 1000 * mm, fibers: [fiber_mm(150, 50)] }, rng = random.new(1)
  for index, pass in passes {
    fed = draw(rope.combine(fed, pass.ropes), pass, edit rng).rope
    expect unbroken_length(1000 * mm, passes[..index + 1]) == fed.length
  }
}

test "the pieces of a broken fiber lie end to end where it did" {
  expect snap(fiber_mm(300, 120), 45 * mm) == (fiber_mm(300, 45), fiber_mm(345, 75))
}

test "a very long fiber breaks until its pieces fit, and none of its length is lost" (seed: Int) {
  var rng = random.new(seed)
  drawn =
    draw(Rope { length: 2000 * mm, fibers: [fiber_mm(600, 500)] }, pass_with(100, 6), edit rng)
  pieces = drawn.rope.fibers
  expect pieces.size + drawn.ledger.short_waste == 1 + drawn.ledger.breaks
  expect pieces.all(piece => piece.length <= 107 * mm)
  dropped = 500 * mm - pieces.sum(piece => piece.length)
  expect drawn.ledger.short_waste <= dropped <= drawn.ledger.short_waste * 12 * mm
}

test "whatever is fed, the account balances and the drawn rope holds its fibers" (
  spans: List<(u8, u8)>,
  gap_mm: GapMm,
  ratio: Ratio,
) {
  fibers = spans.map(((head, length)) => fiber_mm(Int(head) * 20, Int(length) * 2 + 1))
  var rng = random.new(1)
  drawn = draw(Rope { length: 5101 * mm, fibers }, pass_with(gap_mm, ratio), edit rng)
  ledger = drawn.ledger
  expect spans.size + ledger.breaks
    == drawn.rope.fibers.size + ledger.inside + ledger.short_waste + ledger.start_up_waste
  expect drawn.rope.fibers.all(fiber => 0 <= fiber.head < drawn.rope.length)
}

test "a floating fiber can be carried off early, but not before the slow pair lets go" (seed: Int) {
  // The long fibers go fast at 400 mm. By then the short one is floating, and the other is held.
  fibers = List.filled(50, fiber_mm(300, 99)) + [fiber_mm(350, 40), fiber_mm(350, 98)]
  var pass = pass_with(100, 6)
  pass.machine.hold_mm = 1
  drawn = draw_a_meter(fibers, pass, seed).rope.fibers
  short = drawn.first_where(fiber => fiber.length == 40 * mm) else panic("it's delivered")
  held = drawn.first_where(fiber => fiber.length == 98 * mm) else panic("it's delivered")
  expect 1200 * mm < short.head < 1300 * mm
  expect held.head == 1500 * mm
}

// The yarn is weighed by the centimeter, so a clump mustn't be spread out by that much just because
// the rollers are followed in steps.
test "a loosely held fiber stays beside those that carry it off, whatever their speed and timing" (
  ratio: Ratio,
  offset: u16,
) {
  // The long fibers reach the fast pair when the short one is floating, 40 mm behind their heads.
  long = Fiber { ..fiber_mm(0, 99), head: 300 * mm + offset }
  short = Fiber { ..fiber_mm(0, 15), head: long.head + 40 * mm }
  var pass = pass_with(100, ratio)
  pass.machine.hold_mm = 1
  drawn = draw_a_meter(List.filled(50, long) + [short], pass).rope.fibers
  [first, .., last] = in_order(drawn) else panic("they're all delivered")
  expect last.length == short.length
  expect 0 <= last.head - first.head - 40 * mm < evenness.cut_length
}

// How many times less even than random a rope is, after one pass.
fn clumping(lengths_mm: [LengthMm], gap_mm: GapMm, hold_mm: HoldMm = 40, ratio: Ratio = 8) -> F64 {
  var rng = random.new(1), pass = pass_with(gap_mm, ratio)
  pass.machine.hold_mm = hold_mm
  lot = Lot { name: "white", share_percent: 100, microns: 25, lengths_mm: copy lengths_mm }

  // The rope is heavier for a higher ratio, so that what comes out always weighs the same.
  grams_per_m = Hundredths.units(30 * ratio.units / 800)
  carded = CardedRope { grams_per_m, unevenness_percent: 0, sample_m: 8 }
  drawn = draw(carding.card(carded, [lot], edit rng), pass, edit rng)
  found = evenness.measure(drawn.rope) else panic("fibers are delivered")
  found.cv_percent / found.random_cv_percent
}

test "fibers that barely float stay as even as random" {
  expect (clumping([95, 100], 102) - 1.0).abs() < 0.1
}

test "short fibers and wide gaps make clumps, and a firm hold prevents them" {
  expect clumping([30, 40, 100], 102) > 1.2
  expect clumping([95, 100], 220) > 1.5
  expect (clumping([95, 100], 220, hold_mm: 10_000) - 1.0).abs() < 0.1
}

test "the same yarn is less even if it's drawn at a higher ratio" {
  clumps = [8, 20, 40].map(ratio => clumping([40, 70, 100], 140, ratio: Ratio(ratio)))
  expect clumps[0] < clumps[1] < clumps[2]
}

// A plain version of a pass, which follows every fiber at every step and compares it with every
// other. Like the real one, it rounds the ends of a fiber down to 2 mm when it looks for neighbors.
data PlainFiber { fiber: Fiber, grip: F64? = none }

fn alongside(fiber: Fiber, other: Fiber, shift: Int) -> Int {
  from = max(fiber.head, other.head + shift)
  to = min(fiber.head + fiber.length, other.head + other.length + shift)
  max(to.floor_div(2000) - from.floor_div(2000), 0)
}

fn plain_fast_share(fiber: Fiber, slow: [PlainFiber], fast: [Fiber], shift: Int) -> F64 {
  pulling = fast.sum(other => alongside(fiber, other, shift))
  holding = slow.sum(other => alongside(fiber, other.fiber, 0))
  if pulling == 0 { 0.0 } else { F64(pulling) / F64(pulling + holding) }
}

// Returns the fibers that took the fast speed, and how many never did.
fn plain_pass(rope: Rope, pass: Pass, edit rng: Rng) -> (List<Fiber>, Size) {
  gap = pass.gap_mm * 1000
  percent = pass.ratio.units
  var fast = List<Fiber>()
  var slow = rope.fibers
    .sorted_by(fiber => fiber.head + min(fiber.length, gap))
    .map(fiber => PlainFiber { fiber })
  full_step = min(2000, 500_000 / percent)
  for fed in 0..rope.length by full_step {
    step = min(full_step, rope.length - fed)

    // Luck has to be drawn in the same order, so a fiber gets its grip just before it matters.
    for edit held in slow {
      if held.grip is none and held.fiber.head + min(held.fiber.length, gap) < fed + step {
        held.grip = F64(-pass.machine.hold_mm * 1000) * (1.0 - rng.float()).ln()
      }
    }

    shift = fed - gap - fed * percent / 100
    shares = slow.map(held => plain_fast_share(held.fiber, slow, fast, shift))
    var staying = List<PlainFiber>()
    for index, held in slow {
      var fiber = held.fiber, grip = held.grip, moment = fiber.head + gap
      if fiber.head + fiber.length <= fed and grip is some(left) {
        wear = F64(step * (percent - 100) / 100) * shares[index]
        grip = left - wear
        if wear > left {
          moment = min(moment, fed + (F64(step) * left / wear).floor().to_int_clamped(0, step))
        }
      }

      while moment < fed + step and plain_breaks(fiber, gap, percent) {
        at = rng.between(1, gap - 1)
        fast.push(Fiber { ..fiber, head: moment * percent / 100, length: at })
        fiber = Fiber { ..fiber, head: fiber.head + at, length: fiber.length - at }
        moment += at
      }

      if moment < fed + step {
        fast.push(Fiber { ..fiber, head: moment * percent / 100 + fiber.head + gap - moment })
      } else {
        staying.push(PlainFiber { fiber, grip })
      }
    }

    slow = staying
  }

  (fast, slow.size)
}

fn plain_breaks(fiber: Fiber, gap: Int, percent: Int) -> Bool {
  (fiber.length - gap) * (percent - 100) / 100 > gap * fiber.stretch_per_mille / 1000
}

fn in_order(fibers: [Fiber]) -> List<Fiber> {
  fibers.sorted_by(f => (f.head, f.length, f.millitex))
}

fn weight_of(fibers: [Fiber]) -> Int { fibers.sum(fiber => fiber.length * fiber.millitex) }

// The plain version is slow, and its rope is a few gaps long.
type ShortGap = Int where 20 <= it <= 60

test "a pass moves, breaks and counts fibers as the plain version does" (
  seed: Int,
  gap_mm: ShortGap,
  ratio: Ratio,
  hold_mm: HoldMm,
  is_whole_mm: Bool,  // so that fibers often end right on a step, or on the edge of a heading
) {
  var pass = pass_with(gap_mm, ratio), rng = random.new(seed)
  pass.machine.hold_mm = hold_mm
  gap = gap_mm * mm
  grain = if is_whole_mm { mm } else { 1 }
  length = 4 * gap + rng.below(gap) / grain * grain

  // Just one fiber can break, since the order in which several would draw their luck is arbitrary.
  var fibers = List<Fiber>()
  for longest in [3 * gap] + List.filled(60, gap) {
    head = rng.below(length) / grain * grain
    fibers.push(Fiber { ..fiber_mm(0, 0), head, length: rng.between(mm, longest) / grain * grain })
  }

  for index, edit fiber in fibers { fiber.millitex += u16(index) }

  var same_rng = copy rng
  drawn = draw(Rope { length, fibers }, pass, edit rng)
  (fast, still_slow) = plain_pass(Rope { length, fibers }, pass, edit same_rng)

  // If the long fiber broke, the taper lasts until its last 12 mm would have got to the fast pair,
  // had it been the very first.
  has_broken = fast.size + still_slow > 61
  taper = if has_broken { fibers[0].length - 12 * mm + gap } else { 0 }
  start = max(2 * gap, taper) * ratio.units / 100
  end = length * ratio.units / 100
  through = fast.filter(fiber => fiber.head < end)
  whole = through.filter(fiber => fiber.length >= 12 * mm)
  kept = whole.filter(fiber => fiber.head >= start)
  expect drawn.rope.length == end - start
  expect in_order(drawn.rope.fibers) == in_order(kept.map(f => Fiber { ..f, head: f.head - start }))
  expect drawn.ledger == Ledger {
    entered: 61,
    breaks: fast.size + still_slow - 61,
    delivered: kept.size,
    inside: still_slow + fast.size - through.size,
    short_waste: through.size - whole.size,
    start_up_waste: whole.size - kept.size,
  }

  expect drawn.weights == Weights {
    delivered: weight_of(kept),
    inside: weight_of(fibers) - weight_of(through),
    short_waste: weight_of(through) - weight_of(whole),
    start_up_waste: weight_of(whole) - weight_of(kept),
  }
}
