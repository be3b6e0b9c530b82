import ./helpers {
  FramePass, fixed_pass, is_exactly_nearest, notched, pass_of, plain_mill, samples_of, small_mill,
}
import ./mill { CardedRope, Percent, Ratio }
import ./scoring { cv_of }

fn run_for(mill: Mill, target: Tex) -> Run { plan(mill, samples_of(mill), target).trial.run }

// How even the yarn is.

test "the plan comes close to the best of all a machine's settings" {
  set_time_limit(120s)
  var mill = small_mill()
  mill.rope.sample_m = 12
  mill.lots[1].lengths_mm = [20, 25, 30]
  mill.max_breaks_percent = 0
  mill.passes = [pass_of(100, 8, 1)]
  found = run_for(mill, 31.25)
  sample = Sample(mill)
  for gap_mm in 40..=100 by 3 {
    for ropes in 1..=4 {
      run = line.run(sample, [pass_of(gap_mm, Ratio.units(160 * ropes), ropes)])
      expect run.ledger.breaks > 0 or cv_of(found) < cv_of(run) * 1.05
    }
  }
}

test "the drawing moves to the machine that holds its fibers" {
  var mill = plain_mill()
  mill.passes = [fixed_pass(200, 8), fixed_pass(200, 8)]
  firm = each(0, 1)
  mill.passes[firm].machine.hold_mm = 10_000
  mill.passes[1 - firm].machine.hold_mm = 5
  mill.passes[1 - firm].ratio = 3.33
  expect run_for(mill, 30).stages[firm].pass.ratio > 2.8
}

test "more ropes are found for a pass whose next notch is too far off to draw them" {
  var mill = plain_mill()
  mill.max_breaks_percent = 0
  mill.rope = CardedRope { grams_per_m: 0.1, unevenness_percent: 30, sample_m: 12 }
  mill.passes = [fixed_pass(90, 8), notched(pass_of(60, 1, 1), 60, 500, 400)]
  mill.passes[1].machine.hold_mm = 5
  last = run_for(mill, 60).yarn().pass
  expect last.gap_mm == 60 and last.ropes >= 3
}

// Only one of the two passes has a gap in which it can draw these fibers.
test "wherever the drawing has to be done, no ropes are far more even than those on the card" {
  set_time_limit(120s)
  var mill = plain_mill()
  mill.max_breaks_percent = 0
  mill.rope = CardedRope { grams_per_m: 0.05, unevenness_percent: 25, sample_m: 16 }
  mill.lots[0].stretch_percent = 0
  mill.passes = [fixed_pass(50, 12), fixed_pass(50, 12)]
  drawer = each(0, 1)
  mill.passes[drawer] = fixed_pass(90, 12)
  capacities = each([4, 1], [1, 4], [3, 2], [2, 3])
  for index, edit pass in mill.passes { pass.machine.capacity = capacities[index] }

  target: Tex = each(30, 50)
  samples = samples_of(mill)
  found = plan(mill, samples, target).trial
  for first in 1..=capacities[0] {
    for second in 1..=capacities[1] {
      var passes: Passes = copy mill.passes
      passes[0].ropes = first
      passes[1].ropes = second
      passes[drawer].ratio = Ratio.units(5000_00 * first * second / target.units)
      cvs = samples.map(sample => cv_of(line.run(sample, passes)))
      expect cv_of(found.run) < 1.05 * cvs[0] or cv_of(found.check) < 1.05 * cvs[1]
    }
  }
}

// Keeping to the limit and the weight.

type AnyTex = Tex where 28 <= it <= 150

test "a plan keeps to the limit and the weight on both samples, with the nearest ratios" (
  seed: Int,
  limit: Percent,
  target: AnyTex,
) {
  set_time_limit(120s)
  var mill = plain_mill()
  mill.seed = seed
  mill.max_breaks_percent = limit
  mill.rope.grams_per_m = 0.04
  mill.rope.sample_m = 2
  mill.passes[0].machine.min_gap_mm = 80
  found = run_for(mill, target) catch Refusal.off_weight(_, tex) {
    expect tex.any(one => (one / F64(target) - 1.0).abs() > 0.02)
    return
  }

  expect found.ledger.short_waste > 0 or is_exactly_nearest(0.04, found.passes(), target)
  for sample in samples_of(mill) {
    run = line.run(sample, found.passes())
    expect run.ledger.breaks * 100_00 <= limit.units * (run.ledger.entered - run.ledger.inside)
    expect 0.98 <= run.yarn().evenness.mean_tex / F64(target) <= 1.02
  }
}

test "the only way to share the drawing that keeps to the limit is found" {
  var mill = plain_mill()
  mill.max_breaks_percent = 0
  mill.lots[0].lengths_mm = [110]
  mill.passes = [fixed_pass(80, 8), fixed_pass(100, 8)]  // They're safe up to 1.46 and 2.75.
  expect run_for(mill, 26).ledger.breaks == 0
}

test "if even the gentlest start breaks too much, a gentler setting is looked for" {
  var mill = plain_mill()

  // The start goes by the few long fibers, and so gives the narrow gap too much to do.
  mill.max_breaks_percent = 8
  mill.lots[0].lengths_mm = List.filled(49, 100) + [200]
  mill.passes = [fixed_pass(70, 8), fixed_pass(100, 8)]
  expect run_for(mill, 26).stages[0].pass.ratio < 1.5
}

type TouchyRatio = Ratio where 1.15 <= it <= 1.4
type HundredthsOff = Int where -20 <= it <= 20

// The limit is just what the present setting breaks, and any more drawing in the narrow gap breaks
// more. The other pass breaks nothing, and is at its highest ratio.
test "an order that the present setting fills, with the nearest ratios, is filled" (
  seed: Int,
  ratio: TouchyRatio,
  off: HundredthsOff,
  is_narrow_first: Bool,
) {
  set_time_limit(120s)
  var mill = plain_mill()
  mill.seed = seed
  mill.passes = [Pass { ..fixed_pass(90, 1.5), ratio: 1.5 }, Pass { ..fixed_pass(50, 3), ratio }]
  if is_narrow_first { mill.passes.reverse() }
  samples = samples_of(mill)
  now = samples.map(sample => line.run(sample, mill.passes))
  mill.max_breaks_percent = max(now[0].breaks_percent(), now[1].breaks_percent())

  fed_tex = fed_tex_of(mill, now[0].kept_share())
  hundredths = (100.0 * aim.yarn_tex(fed_tex, mill.passes)).to_int() else panic("it's small")
  target = Tex.units(hundredths + off)
  if not aim.is_nearest(fed_tex, mill.passes, target) { return }
  if now.any(run => (run.yarn().evenness.mean_tex / F64(target) - 1.0).abs() > 0.0199) { return }
  expect plan(mill, samples, target) succeeds
}

// Samples that are too short for some settings.

test "a sample isn't refused over a heavy rope between the passes that nothing calls for" {
  var mill = plain_mill()
  mill.rope.unevenness_percent = 15
  mill.rope.sample_m = 5
  mill.passes = [pass_of(100, 4, 4), pass_of(100, 4, 4)]
  for edit pass in mill.passes {
    pass.machine.min_gap_mm = 100
    pass.machine.max_ratio = 40
  }

  var undrawn: Passes = copy mill.passes
  undrawn[0].ratio = 1
  expect line.run(Sample(mill), undrawn) fails line.Stop.too_short(2, _, _)
  expect run_for(mill, each(50, 100, 200)) succeeds
}

type FarNotch = Int where 0 <= it <= 3

// The sample is long enough for any ropes at the first notch, and for few or none at the others.
test "whatever the present setting, an order that the machines can make is filled" (
  first: FramePass,
  second: FramePass?,
  notches: [FarNotch; 2],
) {
  set_time_limit(120s)
  var mill = plain_mill()
  mill.rope.sample_m = 3
  mill.passes = [first, second]
    .filter_map(given => given)
    .map(given => { notched(pass_of(90, given.ratio, given.ropes), 90, 990, 300) })

  for index, edit pass in mill.passes { pass.gap_mm += 300 * notches[index] }
  expect run_for(mill, 50) succeeds
}

test "a sample is long enough for an order if it suits only a narrow gap, or early drawing" {
  var mill = plain_mill()
  mill.max_breaks_percent = 100
  mill.passes =
    each([notched(fixed_pass(1000, 8), 80, 1000, 920)], [fixed_pass(90, 8), fixed_pass(1000, 8)])

  mill.rope = CardedRope { grams_per_m: 0.2, unevenness_percent: 0, sample_m: 2 }
  expect run_for(mill, 80) succeeds
}

test "an order isn't refused for breakage if the sample is too short for the gap that cures it" {
  var mill = plain_mill()
  mill.passes = [notched(fixed_pass(40, 8), 40, 1000, 960)]
  mill.rope.sample_m = 3
  expect run_for(mill, 50) fails line.Stop.too_short(1, _, _)
  mill.rope.sample_m = 20
  expect run_for(mill, 50).passes()[0].gap_mm == 1000
}

// The reach, and refusals.

test "the reach allows for short fibers" {
  var mill = plain_mill()
  mill.lots[0].lengths_mm = [10, 10, 80]
  mill.passes = [fixed_pass(100, 2)]
  expect run_for(mill, 42) succeeds
  _ = run_for(mill, each(39, 82)) catch Refusal.out_of_reach(_, reach) {
    expect (reach.lightest - 40.0).abs() < 0.5 and (reach.heaviest - 80.0).abs() < 1.0
    return
  }

  panic("it's out of reach")
}

test "the reach allows for the pieces of fibers that can't help breaking" {
  var mill = plain_mill()
  mill.max_breaks_percent = 100
  mill.lots[0].lengths_mm = [20, 30]
  mill.passes = [fixed_pass(20, 3)]
  expect run_for(mill, 30) succeeds
  expect run_for(mill, 20) fails Refusal.out_of_reach(_, _)
}

test "the reach goes by the widest notch, and not by a wider gap that can't be set" {
  var mill = plain_mill()
  mill.max_breaks_percent = 100
  mill.lots[0].lengths_mm = [20, 30]
  mill.passes = [notched(fixed_pass(20, 3), 20, 40, 21)]
  expect run_for(mill, 30) succeeds
  mill.passes[0].machine.notch_mm = 20
  expect run_for(mill, 30) fails Refusal.out_of_reach(_, _)
}

test "of the reasons for a refusal, the first that applies is given" {
  var mill = plain_mill()
  mill.lots[0].lengths_mm = [150]
  mill.passes = [fixed_pass(100, 5)]
  expect run_for(mill, 19.5) fails Refusal.out_of_reach(_, _)  // even with the lost pieces
  expect run_for(mill, each(20, 25.71)) fails Refusal.too_fine(_)
  expect run_for(mill, 30) fails Refusal.too_many_breaks(_, _)
}

fn tried_with(breaks_percent: [Hundredths; 2], tex: [F64; 2], fibers_across: F64) -> Tried {
  Tried { passes: [fixed_pass(100, 5)], kept_share: 1.0, breaks_percent, tex, fibers_across }
}

test "a refusal has the figures of the settings that came closest" {
  rough = [tried_with([2.01, 1], [26.0, 26.0], 40.0), tried_with([1.5, 3], [26.0, 26.0], 39.0)]
  expect refusal(rough, 2, 26) == :too_many_breaks(2, [1.5, 1])
  expect refusal(rough[1..], 2, 26) == :too_fine(39.0)
  expect refusal(rough + [tried_with([2, 2], [26.0, 25.5], 39.5)], 2, 26) == :too_fine(39.5)

  gentle = [tried_with([0, 0], [26.0, 28.0], 41.0), tried_with([2, 2], [27.0, 26.5], 41.0)]
  expect refusal(rough[..] + gentle, 2, 26) == :off_weight(26, [27.0, 26.5])
}
