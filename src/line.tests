import ./helpers { FramePass, pass_of, small_mill }
import ./mill { CardedRope }

test "the line's account balances, and each pass is fed what the last delivered" {
  sample = Sample(small_mill())
  result = run(sample, [pass_of(each(45, 90), 4, 2), pass_of(40, 3, each(1, 3))])
  [first, second] = result.stages else panic("there are two passes")
  total = result.ledger
  expect second.ledger.entered == first.ledger.delivered
  expect total.breaks == first.ledger.breaks + second.ledger.breaks
  expect total.breaks > 0 and total.inside > 0 and total.short_waste > 0
  expect sample.rope.fibers.size + total.breaks
    == second.ledger.delivered + total.inside + total.short_waste + total.start_up_waste
}

test "all of the sample's weight is in the yarn, still inside or waste" {
  sample = Sample(small_mill())
  total = run(sample, [pass_of(each(45, 90), 4, 2), pass_of(40, 3, each(1, 3))]).weights()
  expect total.inside > 0 and total.short_waste > 0 and total.start_up_waste > 0
  entered = total.delivered + total.inside + total.short_waste + total.start_up_waste
  expect entered == sample.rope.fibers.sum(fiber => fiber.weight())

  // It's 4 m of a rope that weighs 0.05 g to the meter.
  expect (F64(entered) / F64(weights.kilogram) / 0.0002 - 1.0).abs() < 0.01
}

test "the share that is kept goes by weight, however much of the sample the start-up takes" {
  var mill = small_mill()
  mill.rope = CardedRope { grams_per_m: 0.1, unevenness_percent: 0, sample_m: 2 }
  mill.passes[0].ropes = 4
  mill.lots[1].lengths_mm = [10]
  expect (run(Sample(mill), mill.passes).kept_share() - 0.7).abs() < 0.015
  mill.lots[1].lengths_mm = [12]
  expect run(Sample(mill), mill.passes).kept_share() == 1.0
}

test "the yarn weighs the rope times the ropes, over the ratios" {
  var mill = small_mill()
  mill.lots[1].lengths_mm = [30]
  mill.rope.unevenness_percent = 0
  yarn_tex = run(Sample(mill), [pass_of(90, 4, 2), pass_of(90, 7.5, 3)]).yarn().evenness.mean_tex
  expect (yarn_tex / (50.0 * 2.0 / 4.0 * 3.0 / 7.5) - 1.0).abs() < 0.02
}

test "combining four ropes halves their unevenness" {
  var mill = small_mill()
  mill.rope.sample_m = 60
  sample = Sample(mill)
  alone = run(sample, [pass_of(90, 1, 1)]).yarn().evenness.cv_percent
  combined = run(sample, [pass_of(90, 1, 4)]).yarn().evenness.cv_percent
  expect 1.8 < alone / combined < 2.2
}

test "a sample repeats exactly, and the next sample differs" {
  mill = small_mill()
  first = run(Sample(mill), mill.passes)
  expect run(Sample(mill), mill.passes) == first
  expect run(Sample(mill, 1), mill.passes) != first
}

// One fiber may be in two samples by chance, but two in a row won't be.
fn pairs_drawn(seed: Int, number: Int) -> Set<(rope.Fiber, rope.Fiber)> {
  var mill = small_mill()
  mill.rope.sample_m = 1
  mill.seed = seed
  fibers = Sample(mill, number).rope.fibers
  Set.of(List.filled_by(fibers.size - 1, index => (fibers[index], fibers[index + 1])))
}

test "the second sample repeats no stretch of the first, or of a nearby seed's" (seed: i32) {
  second = pairs_drawn(seed, 1)
  for other in Int(seed) - 1..=Int(seed) + 1 { expect not pairs_drawn(other, 0).has_any(second) }
}

// These two have one fiber in common.
expect not pairs_drawn(638358187, 0).has_any(pairs_drawn(638358187, 1))

test "each rope has to be four times as long as the gap, and as its longest fiber" {
  var mill = small_mill()
  mill.rope.sample_m = 1
  mill.lots[0].lengths_mm = [50]
  var pass = pass_of(100, 1, 2)
  pass.machine.max_gap_mm = 126
  pass.gap_mm = 125
  expect run(Sample(mill), [pass]) succeeds
  pass.gap_mm = 126
  expect run(Sample(mill), [pass]) fails Stop.too_short(1, 1000 * mm, 1008 * mm)

  mill.lots[0].lengths_mm = [50, 125]
  expect run(Sample(mill), [pass_of(40, 1, 2)]) succeeds
  mill.lots[0].lengths_mm = [50, 125.01]
  expect run(Sample(mill), [pass_of(40, 1, 2)]) fails Stop.too_short(1, 1000 * mm, 1_000_080)
}

test "the longer start-up of a pass that breaks fibers doesn't leave the next one short of rope" {
  var mill = small_mill()
  mill.rope.sample_m = 1
  mill.lots[0].lengths_mm = [90]
  var passes: List<Pass> = [pass_of(40, 2, 1), pass_of(100, 1, 4)]
  passes[1].machine.max_gap_mm = 116
  passes[1].gap_mm = 115
  expect run(Sample(mill), passes).stages[0].ledger.breaks > 0
  passes[1].gap_mm = 116
  expect run(Sample(mill), passes) fails Stop.too_short(2, 1840 * mm, 1856 * mm)
}

test "a sample that can't be followed to the end says why" {
  var mill = small_mill()
  expect run(Sample(mill), [pass_of(90, 1, 4), pass_of(90, 4, 4)]) fails Stop.too_short(
    2,
    820 * mm,
    1440 * mm,
  )

  mill.rope = CardedRope { grams_per_m: 0.01, sample_m: 600 }
  var fast = pass_of(90, 8, 1)
  fast.machine.max_ratio = 200
  fast.ratio = 200
  expect run(Sample(mill), [fast]) fails Stop.too_long(1)

  mill = small_mill()
  for edit lot in mill.lots { lot.lengths_mm = [11] }
  expect run(Sample(mill), mill.passes) fails Stop.nothing_left(1)
}

type AnyLength = Int where 12 <= it <= 600

// The taper is where fibers from before the start of the rope would have ended up, if there were
// any. So the first few are made very heavy, to show how far along that is.
test "the very first fibers never reach a centimeter that is measured, in any pass" (
  seed: Int,
  length_mm: AnyLength,
  first: FramePass,
  second: FramePass?,
) {
  light = rope.Fiber { head: 0, length: length_mm * mm, millitex: 1, stretch_per_mille: 350 }
  fibers = List.filled(20, rope.Fiber { ..light, millitex: 60_000 })
    + List.filled_by(1400, index => rope.Fiber { ..light, head: index * 30 * mm })
  sample = Sample { rope: Rope { length: 42 * meter, fibers }, rng: random.new(seed) }
  passes = [first, second]
    .filter_map(given => given)
    .map(given => pass_of(given.gap_mm, given.ratio, given.ropes))

  for stage in run(sample, passes).stages { expect stage.evenness.cuts.all(tex => tex < 0.5) }
}
