import ./helpers { FrameGap, FrameRopes, fixed_pass, notched, pass_of, samples_of, small_mill }
import ./line { Run }
import ./mill { CardedRope, Machine, NotchMm, Percent }

fn search_in(mill: Mill) -> Search {
  samples = samples_of(mill)
  search(mill, samples[0], samples[1])
}

fn best_for(mill: Mill) -> Advice {
  search_in(mill).best else panic("some setting is gentle enough")
}

type Verdict = no_gain | slight_gain | only_on_first | clear_gain

// `now` and `new` are a setting's CV on each sample.
fn verdict_on(now: [F64], new: [F64]) -> Verdict {
  if new[0] >= now[0] { return :no_gain }
  if (now[0] - new[0]) * 200.0 <= now[0] { return :slight_gain }
  if new[1] >= now[1] { :only_on_first } else { :clear_gain }
}

// How even the yarn is.

test "the search comes close to the best of all a machine's settings" {
  set_time_limit(120s)
  var mill = small_mill()
  mill.rope.sample_m = 12
  mill.passes = [pass_of(100, 8, 4)]
  sample = Sample(mill)
  var runs = List<Run>()
  for gap_mm in 40..=100 {
    for ropes in 1..=4 {
      runs.push(line.run(sample, [pass_of(gap_mm, Hundredths(2 * ropes), ropes)]))
    }
  }

  for limit in [0, 10, 30] {
    mill.max_breaks_percent = Hundredths(limit)
    found = best_for(mill).run
    expect found.breaks_percent() <= mill.max_breaks_percent
    expect found.stages[0].pass.gap_mm < 90
    expect runs.all(run => {
      run.breaks_percent() > mill.max_breaks_percent or cv_of(found) < cv_of(run) * 1.05
    })
  }
}

// At a low ratio every gap makes much the same yarn, and at a wide gap more ropes make clumps.
test "whatever the present gap and ratio, no setting is far more even than the one recommended" {
  set_time_limit(120s)
  var mill = small_mill()
  mill.rope = CardedRope { grams_per_m: 0.1, unevenness_percent: 15, sample_m: 10 }
  mill.lots[1].lengths_mm = [30]
  pass = notched(pass_of(40, each(1, 1.25), 1), 40, 400, each(1, 40))
  mill.passes = [Pass { ..pass, gap_mm: each(200, 400) }]
  mill.passes[0].machine.hold_mm = each(10, 40)
  found = best_for(mill)
  samples = samples_of(mill)
  for gap_mm in [40, 80, 120, 200, 400] {
    for ropes in 1..=4 {
      other =
        advice.approve(mill, samples, [Pass { ..mill.passes[0], gap_mm, ropes }]) else continue
      expect cv_of(found.run) < 1.1 * cv_of(other.run)
        or cv_of(found.check) < 1.1 * cv_of(other.check)
    }
  }
}

test "the best notch is found from a wide gap, where the next ones are no better" {
  set_time_limit(120s)
  notch_mm: NotchMm = each(40, 60, 100, 490)
  var mill = small_mill()
  mill.rope = CardedRope { grams_per_m: 0.05, sample_m: 8 }
  mill.passes = [notched(Pass { ..fixed_pass(20, 2), ratio: 2 }, 20, 1000, notch_mm)]
  mill.passes[0].gap_mm = mill.passes[0].machine.widest_notch()
  found = best_for(mill)
  for gap_mm in 20..=1000 by notch_mm {
    other =
      advice.approve(mill, samples_of(mill), [Pass { ..mill.passes[0], gap_mm }]) else continue
    expect verdict_on(
      [cv_of(found.run), cv_of(found.check)],
      [cv_of(other.run), cv_of(other.check)],
    ) != :clear_gain
  }
}

test "more ropes are found even if they need a wider gap too" {
  var mill = small_mill()
  mill.max_breaks_percent = 0
  mill.rope.unevenness_percent = 40
  mill.rope.sample_m = 12

  // Any more ropes break the longest fibers at this gap, and a wider one alone is no more even.
  mill.passes = [pass_of(62, 2, 1)]
  expect best_for(mill).run.stages[0].pass.ropes >= 3
}

test "an uneven rope calls for more ropes, and the yarn keeps its weight" {
  var mill = small_mill()
  mill.rope.unevenness_percent = 40
  mill.rope.sample_m = 12
  mill.passes = [pass_of(80, 2, 1)]
  found = best_for(mill).run.yarn()
  expect found.pass.ropes >= 3
  now = line.run(Sample(mill), mill.passes).yarn()
  expect (found.evenness.mean_tex / now.evenness.mean_tex - 1.0).abs() < 0.05
}

test "the search stops only when no nearby gap or other rope count is clearly better" {
  mill = small_mill()
  best = best_for(mill)
  found = best.run.passes()
  var settings = List<List<Pass>>()
  for index, pass in found {
    nearby = [-4, -2, -1, 1, 2, 4].map(change => (pass.gap_mm + change, Int(pass.ropes)))
    for (gap_mm, ropes) in nearby + [1, 2, 3, 4].map(ropes => (Int(pass.gap_mm), ropes)) {
      adjusted = advice.adjust(mill.passes[index], gap_mm, ropes) else continue
      settings.push(found)
      settings[settings.size - 1][index] = adjusted
    }
  }

  samples = samples_of(mill)
  others = settings.filter_map(setting => advice.approve(mill, samples, setting))
  expect others.size > 5
  for other in others {
    expect verdict_on([cv_of(best.run), cv_of(best.check)], [cv_of(other.run), cv_of(other.check)])
      != :clear_gain
  }
}

// Keeping to the limit.

test "what is recommended keeps to the limit, and is no worse than a present setting that does" (
  seed: Int,
  limit: Percent,
  gap_mm: FrameGap,
  ropes: FrameRopes,
) {
  set_time_limit(120s)
  var mill = small_mill()
  mill.seed = seed
  mill.max_breaks_percent = limit
  mill.rope = CardedRope { grams_per_m: 0.02, sample_m: 2 }
  mill.passes = [pass_of(gap_mm, 4, ropes)]
  best = best_for(mill)
  samples = samples_of(mill)
  present = samples.map(sample => line.run(sample, mill.passes))
  for number, sample in samples {
    new = line.run(sample, best.run.passes())
    expect new.ledger.breaks * 100_00 <= limit.units * (new.ledger.entered - new.ledger.inside)
    if present.all(run => run.is_within(limit)) { expect cv_of(new) <= cv_of(present[number]) }
  }
}

test "a setting that breaks too much is replaced, even by a less even one" {
  var mill = small_mill()
  mill.max_breaks_percent = 0
  mill.passes = [pass_of(40, 4, 2), pass_of(40, 4, 2)]
  expect line.run(Sample(mill), mill.passes).ledger.breaks > 0
  expect line.run(Sample(mill), best_for(mill).run.passes()).ledger.breaks == 0
}

test "fewer ropes are found if only a low ratio spares the longest fibers" {
  var mill = small_mill()
  mill.max_breaks_percent = 0
  mill.lots[0].lengths_mm = [50, 110]
  mill.passes = [pass_of(100, 8, 4)]
  expect best_for(mill).run.passes() == [pass_of(100, 2, 1)]
}

test "nothing is recommended if every setting breaks too much" {
  var mill = small_mill()
  mill.lots[0].lengths_mm = [200]
  result = search_in(mill)
  expect result.best is none
  gentle = line.run(Sample(mill), [pass_of(100, 2, 1), pass_of(100, 2, 1)]).breaks_percent()
  expect 5 < result.least_breaks()[0] <= gentle
}

// When a setting is given up.

test "a setting is given up just when another is clearly better, and better on both samples" {
  var mill = small_mill()
  mill.max_breaks_percent = 100
  mill.passes = [pass_of(90, 4, 1)]
  samples = samples_of(mill)
  cvs = Map.of([64, 65, 66, 67, 68, 69, 70, 71, 72, 73], gap_mm => {
    (gap_mm, samples.map(sample => cv_of(line.run(sample, [pass_of(gap_mm, 4, 1)]))))
  })

  var verdicts = Set<Verdict>()
  for now_mm, now in cvs {
    var settled = Search { mill, samples }
    expect settled.consider([[pass_of(now_mm, 4, 1)]])
    for new_mm, new in cvs {
      var state = copy settled
      is_better = verdict_on(now, new) == :clear_gain
      expect state.consider([[pass_of(new_mm, 4, 1)]]) == is_better
      expect state.best?.run.passes() == [pass_of(if is_better { new_mm } else { now_mm }, 4, 1)]
      verdicts.add(verdict_on(now, new))
    }
  }

  expect verdicts == Set.of(Verdict.all)
}

test "the present setting is kept, even if another is slightly more even" {
  var mill = small_mill()
  mill.max_breaks_percent = 100
  mill.passes = [pass_of(70, 4, 1)]
  mill.passes[0].machine.capacity = 1
  samples = samples_of(mill)

  // The machine is given just two gaps, and is set to the slightly worse one.
  var kept = 0
  for narrow in 64..76 {
    cvs = [narrow, narrow + 1].map(gap_mm => {
      samples.map(sample => cv_of(line.run(sample, [pass_of(gap_mm, 4, 1)])))
    })

    if verdict_on(cvs[1], cvs[0]) != :slight_gain { continue }
    machine = Machine { ..mill.passes[0].machine, min_gap_mm: narrow, max_gap_mm: narrow + 1 }
    mill.passes = [Pass { gap_mm: narrow + 1, ratio: 4, ropes: 1, machine }]
    expect best_for(mill).run.passes() == mill.passes
    kept += 1
  }

  expect kept > 0
}

// Which settings are tried.

test "the gentlest setting has the widest gap, and the fewest ropes that the ratio can follow" {
  expect gentlest(pass_of(60, 8, 4)) == pass_of(100, 2, 1)
  expect gentlest(pass_of(60, 1.5, 4)) == pass_of(100, 1.13, 3)
  expect gentlest(pass_of(60, 1, 4)) == pass_of(100, 1, 4)
  on_notches = notched(pass_of(92, 8, 4), 92, 125, 10)
  expect gentlest(on_notches) == Pass { ..on_notches, gap_mm: 122, ratio: 2, ropes: 1 }
}

test "the search starts from both ends of every machine's range, and moves each gap on its own" {
  var passes: List<Pass> = [pass_of(60, 4, 2), pass_of(90, 4, 2)]
  passes[1].machine.min_gap_mm = 70
  passes[1].machine.max_gap_mm = 180
  expect starts(passes).map(setting => (setting[0].gap_mm, setting[1].gap_mm)).first_items(8)
    == [(40, 70), (60, 70), (80, 80), (100, 100), (100, 120), (100, 140), (100, 160), (100, 180)]

  for (adjustment, gaps) in [
    (Adjustment.gap(0), (64, 90)),
    (:gap(1), (60, 70)),
    (:all_gaps, (59, 89)),
  ] {
    expect neighbors(passes, passes, adjustment, 70.0)
      .any(setting => (setting[0].gap_mm, setting[1].gap_mm) == gaps)
  }
}

test "a setting that the sample is too short for is passed over, unless it's a start" {
  var mill = small_mill()
  mill.max_breaks_percent = 0
  mill.rope.sample_m = 3
  mill.passes = [Pass { ..notched(pass_of(40, 2, 1), 40, 400, 360), gap_mm: 400 }]
  found = search_in(mill)
  expect found.best?.run.passes() == mill.passes and found.passed_over.size == 3

  mill.passes = [notched(pass_of(40, 2, 2), 40, 400, 360)]
  expect search_in(mill) fails line.Stop.too_short(1, _, _)
}
