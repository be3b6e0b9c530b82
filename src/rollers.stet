// One pass through the rollers. The slow pair grips the rope at 0, and the fast pair grips it one
// gap further on. Time is measured by how much rope the slow pair has fed.
//
// A fiber that is shorter than the gap floats for a while, held by neither pair, and the fast
// fibers that slide past may carry it off early. It then helps to carry off others. That is what
// makes clumps, and each clump leaves a thin place behind it.
import random { Rng }
import ./crowd { Crowd }
import ./ledger { Ledger, is_balanced }
import ./mill { Pass, Ratio }
import ./rope { Fiber, Rope, length_of, mm }
import ./weights { Weights }

// The most that each pair turns in one step. A fiber that speeds up only drags on its neighbors
// from the next step, so a longer one spreads clumps out, and makes the yarn look more even than it
// is.
const slow_step = 2 * mm
const fast_step = 5 * mm

// It takes one gap of rope to reach the fast pair, and another for the flow to settle.
const gaps_to_settle = 2

// A piece that is shorter than this drops out between the rollers.
pub const shortest_kept = 12 * mm

type Rollers { gap: Int, ratio: Ratio, hold: Int }

fn Rollers.new(pass: Pass) -> Rollers {
  Rollers { gap: pass.gap_mm * mm, ratio: pass.ratio, hold: pass.machine.hold_mm * mm }
}

// How far the fast pair has turned when the slow pair has fed this much.
fn Rollers.drawn(self, fed: Int) -> Int { fed * @ratio.units / 100 }

// The moment at which the step from `fed` ends, if the machine stops at `stop`.
fn Rollers.step_end(self, fed: Int, stop: Int) -> Int {
  min(fed + min(slow_step, fast_step * 100 / @ratio.units), stop)
}

// How much rope is fed before what comes out is kept. That's longer if a fiber breaks, since it
// gets to the fast pair a piece at a time, and the drawn rope is tapered until a last piece can
// have got there. That taper is wasted here, since each later pass would draw it out further. The
// rope that is kept still tapers for one fiber's length, as any rope does, and `evenness.measure`
// skips that.
fn Rollers.start_up(self, rope: Rope) -> Int {
  var settled = gaps_to_settle * @gap
  for fiber in rope.fibers {
    if fiber.head + @gap < rope.length and @breaks(fiber) {
      settled = max(settled, @gap + fiber.length - shortest_kept)
    }
  }

  settled
}

// How much rope these passes deliver from this much carded rope, if no fiber breaks.
pub fn unbroken_length(carded_length: Int, passes: [Pass]) -> Int {
  var length = carded_length
  for pass in passes {
    rollers = Rollers(pass)
    length =
      rollers.drawn(length.ceil_div(pass.ropes)) - rollers.drawn(gaps_to_settle * rollers.gap)
  }

  length
}

// Nothing can happen to a fiber until its tail is let go or its head reaches the fast pair, so it
// isn't followed before then.
fn Rollers.quiet_until(self, fiber: Fiber) -> Int { fiber.head + min(fiber.length, @gap) }

// Returns the fiber as it will lie in the drawn rope, if it takes the fast speed at this moment.
// The earlier that is, the further it gets ahead of its neighbors.
fn Rollers.speed_up(self, fiber: Fiber, moment: Int) -> Fiber {
  left_to_go = @gap - (moment - fiber.head)
  Fiber { ..fiber, head: @drawn(moment) + left_to_go }
}

// A fiber that is longer than the gap is stretched between the pairs until its tail is let go. For
// each millimeter that the slow pair still has to feed, the fast pair gains the ratio less one.
spec fn is_overstretched(fiber: Fiber, gap: Int, ratio: Ratio) -> Bool {
  gained = max(fiber.length - gap, 0) * (ratio.units - 100) / 100
  fiber.length > gap and gained * 1000 > gap * fiber.stretch_per_mille
}

spec fn Rollers.spares(self, fibers: [Fiber]) -> Bool {
  every fiber in fibers { not is_overstretched(fiber, @gap, @ratio) }
}

fn Rollers.breaks(self, fiber: Fiber) -> Bool {
  claim result == is_overstretched(fiber, @gap, @ratio)

  stretched_by = @drawn(fiber.length - @gap) - (fiber.length - @gap)
  fiber.length > @gap and stretched_by * 1000 > @gap * fiber.stretch_per_mille
}

// Returns the front and back pieces of a fiber that breaks `at` this far behind its head.
fn snap(fiber: Fiber, at: Int) -> (Fiber, Fiber) {
  proved require 0 < at < fiber.length
  claim result.0.length > 0 and result.1.length > 0
  claim result.0.length + result.1.length == fiber.length

  // The pieces lie end to end where the fiber did, and are as heavy and as strong as it was.
  claim result.0.head == fiber.head and result.1.head == result.0.head + result.0.length
  claim result.0.length == at
  claim every piece in [result.0, result.1] {
    piece.millitex == fiber.millitex and piece.stretch_per_mille == fiber.stretch_per_mille
  }

  (
    Fiber { ..fiber, length: at },
    Fiber { ..fiber, head: fiber.head + at, length: fiber.length - at },
  )
}

// Sorts out the fibers that have taken the fast speed. It keeps the drawn rope from `start`, where
// the machine has settled, to `end`, where it stops.
type Delivery {
  start: Int,
  end: Int,
  kept: List<Fiber> = [],
  too_short: Size = 0,
  too_early: Size = 0,
  too_late: Size = 0,
  weights: Weights = Weights {},
  not_kept: ProofOnly<List<Fiber>> = proof_only([]),
}
  claim every fiber in @kept { 0 <= fiber.head < @end - @start }
  claim @not_kept.size == @too_short + @too_early + @too_late

spec fn Delivery.received(self) -> Int { @kept.size + @too_short + @too_early + @too_late }

spec fn Delivery.received_length(self) -> Int { length_of(@kept) + length_of(@not_kept) }

fn Delivery.receive(edit self, fiber: Fiber) {
  claim @received() == (old self).received() + 1
  claim @received_length() == (old self).received_length() + fiber.length

  if fiber.head >= @end {
    @too_late += 1
    @weights.inside += fiber.weight()
  } else if fiber.length < shortest_kept {
    @too_short += 1
    @weights.short_waste += fiber.weight()
  } else if fiber.head < @start {
    @too_early += 1
    @weights.start_up_waste += fiber.weight()
  } else {
    @kept.push(Fiber { ..fiber, head: fiber.head - @start })
    @weights.delivered += fiber.weight()
    return
  }

  @not_kept = proof_only(@not_kept + [fiber])
}

// A fiber at the slow speed. `grip` is how much further fast fibers can slide along all of its
// surface before it goes with them.
type SlowFiber { fiber: Fiber, grip: F64 }

spec fn length_of_slow(fibers: [SlowFiber]) -> Int { fibers.sum(slow => slow.fiber.length) }

// The space between the two pairs.
type Zone {
  rollers: Rollers,
  crowd: Crowd,
  slow: List<SlowFiber> = [],
  fast: List<Fiber> = [],  // already handed to `delivery`, but still dragging on their neighbors
  delivery: Delivery,
  entered: Size = 0,
  breaks: Size = 0,
}
  claim @entered + @breaks == @slow.size + @delivery.received()
  claim @rollers.spares(@delivery.kept)

// Nothing has broken, and nothing that has entered is going to.
spec fn Zone.is_unharmed(self) -> Bool {
  @breaks == 0 and every slow in @slow {
    not is_overstretched(slow.fiber, @rollers.gap, @rollers.ratio)
  }
}

// The length of all the fibers and pieces that have entered, wherever they are now.
spec fn Zone.length(self) -> Int { length_of_slow(@slow) + @delivery.received_length() }

// What is known of a zone once these fibers have entered it.
spec fn Zone.has_taken(self, fibers: [Fiber]) -> Bool {
  @length() == length_of(fibers) and (@is_unharmed() or not @rollers.spares(fibers))
}

fn Zone.admit(edit self, fiber: Fiber, edit rng: Rng) {
  claim @entered == old @entered + 1
  claim @length() == (old self).length() + fiber.length

  @slow.push(SlowFiber { fiber, grip: -F64(@rollers.hold) * (1.0 - rng.float()).ln() })
  @entered += 1
}

// Records in `crowd` where the fast fibers lie at the moment `fed`, or returns false if there are
// none.
fn Zone.survey(edit self, fed: Int) -> Bool {
  claim @entered == old @entered and @length() == (old self).length()

  // These are the places on the two ropes that are at the fast pair now.
  on_fed = fed - @rollers.gap
  on_drawn = @rollers.drawn(fed)
  @fast.retain(fiber => fiber.head + fiber.length > on_drawn)
  if @fast.is_empty() { return false }
  @crowd.survey(max(on_fed, 0), @fast, on_fed - on_drawn)
  true
}

// Wears down a floating fiber's grip for one step. If it lets go, this returns the moment.
fn SlowFiber.drag(edit self, crowd: Crowd, fed: Int, step: Int, slip: F64) -> Int? {
  if @fiber.head + @fiber.length > fed { return none }  // The slow pair still holds it.

  wear = slip * crowd.fast_share(@fiber)
  if wear <= @grip {
    @grip -= wear
    return none
  }

  fed + ((F64(step) * @grip / wear).floor().to_int() else panic("it's within the step"))
}

// Turns the rollers by one step, from the moment `fed` to `until`.
fn Zone.advance(edit self, fed: Int, until: Int, edit rng: Rng) {
  claim @entered == old @entered and @length() == (old self).length()
  claim if (old self).is_unharmed() { @is_unharmed() }

  has_fast = @survey(fed)
  step = until - fed
  slip = F64(@rollers.drawn(step) - step)
  var index = 0
  while index < @slow.size {
    invariant @length() == (old self).length()

    carried_at = if has_fast { @slow[index].drag(@crowd, fed, step, slip) } else { none }
    var fiber = @slow[index].fiber
    gripped_at = fiber.head + @rollers.gap
    moment = min(carried_at else gripped_at, gripped_at)
    if moment >= until {
      index += 1
      continue
    }

    if @rollers.breaks(fiber) {
      // The back piece stays at this index, since it may reach the fast pair in this step too.
      (front, back) = snap(fiber, rng.between(1, @rollers.gap - 1))
      fiber = front
      @slow[index].fiber = back
      @breaks += 1
    } else {
      @slow.swap_remove(index)
    }

    // What leaves is a fiber that held or a front piece, and it's all that is missing from the
    // zone.
    prove not is_overstretched(fiber, @rollers.gap, @rollers.ratio)
    prove length_of_slow(@slow) + @delivery.received_length() + fiber.length == (old self).length()

    @crowd.remove_slow(fiber)
    fast = @rollers.speed_up(fiber, moment)
    @fast.push(fast)
    @delivery.receive(fast)
  }
}

// `left_out` has the fibers that are still inside or waste.
pub data Drawn { rope: Rope, ledger: Ledger, weights: Weights, left_out: ProofOnly<List<Fiber>> }

// Runs a rope through the rollers, and stops them when the last of it has been fed.
pub fn draw(take rope: Rope, pass: Pass, edit rng: Rng) -> Drawn {
  claim is_balanced(result.ledger)
  claim result.ledger.entered == old rope.fibers.size
  claim result.ledger.delivered == result.rope.fibers.size
  claim result.rope.holds_its_fibers()

  // No fiber that should have broken is delivered whole, and none breaks without cause.
  claim every fiber in result.rope.fibers {
    not is_overstretched(fiber, pass.gap_mm * mm, pass.ratio)
  }

  claim if result.ledger.breaks > 0 {
    any fiber in old rope.fibers { is_overstretched(fiber, pass.gap_mm * mm, pass.ratio) }
  }

  // However often fibers break, no length is lost or made.
  claim result.left_out.size
    == result.ledger.inside + result.ledger.short_waste + result.ledger.start_up_waste
  claim length_of(result.rope.fibers) + length_of(result.left_out) == length_of(old rope.fibers)

  rollers = Rollers(pass)
  start = rollers.drawn(rollers.start_up(rope))
  delivery = Delivery { start, end: rollers.drawn(rope.length) }
  var zone = Zone { rollers, crowd: Crowd(rope, rollers.gap), delivery }, fed = 0
  rope.fibers.sort_by_int(fiber => rollers.quiet_until(fiber))
  for index, fiber in rope.fibers {
    invariant zone.has_taken(rope.fibers[..index])

    while fed < rope.length and rollers.step_end(fed, rope.length) <= rollers.quiet_until(fiber) {
      invariant zone.has_taken(rope.fibers[..index])

      until = rollers.step_end(fed, rope.length)
      zone.advance(fed, until, edit rng)
      fed = until
    }

    zone.admit(fiber, edit rng)
  }

  while fed < rope.length {
    invariant zone.has_taken(rope.fibers)

    until = rollers.step_end(fed, rope.length)
    zone.advance(fed, until, edit rng)
    fed = until
  }

  ledger = Ledger {
    entered: zone.entered,
    breaks: zone.breaks,
    delivered: zone.delivery.kept.size,
    inside: zone.slow.size + zone.delivery.too_late,
    short_waste: zone.delivery.too_short,
    start_up_waste: zone.delivery.too_early,
  }

  var weighed = zone.delivery.weights
  weighed.inside += zone.slow.sum(slow => slow.fiber.weight())

  length = zone.delivery.end - zone.delivery.start
  spec left_out = zone.delivery.not_kept + zone.slow.map(slow => slow.fiber)
  Drawn {
    rope: Rope { length, fibers: zone.delivery.kept },
    ledger,
    weights: weighed,
    left_out: proof_only(left_out),
  }
}
