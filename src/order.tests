import ./helpers { either_way, pass_of, plain_mill, samples_of }

// The lightest target that is at least this heavy.
fn at_least(tex: F64) -> Tex {
  Tex.units((tex * 100.0).ceil().to_int() else panic("it's small"))
}

test "the yarn has to be within 2% of the ordered weight on both samples" {
  mill = plain_mill()
  trial = run_on_both(either_way(mill), [pass_of(90, 2, 1)])
  [light, heavy] = [trial.run, trial.check].map(run => run.yarn().evenness.mean_tex).sorted()
    else panic("there are two")
  lowest = at_least(heavy / 1.02)
  highest = at_least(light / 0.98) - 0.01
  expect approve(mill, lowest, trial) is not none and approve(mill, highest, trial) is not none
  expect approve(mill, lowest - 0.01, trial) is none
    and approve(mill, highest + 0.01, trial) is none
}

test "a setting has to keep to the limit on both samples, and be on the mill's own machines" {
  var mill = plain_mill()
  trial = run_on_both(either_way(mill), [pass_of(72, 2, 1)])
  expect trial.run.breaks_percent() != trial.check.breaks_percent()
  mill.max_breaks_percent = max(trial.run.breaks_percent(), trial.check.breaks_percent())
  expect approve(mill, 50, trial) is not none

  var other = copy mill
  other.passes[0].machine.min_gap_mm = 80
  expect approve(other, 50, trial) is none
  mill.max_breaks_percent -= 0.01
  expect approve(mill, 50, trial) is none
}

test "the yarn has to be 40 fibers across" {
  mill = plain_mill()
  expect approve(mill, 26, run_on_both(samples_of(mill), [pass_of(90, 3.85, 1)])) is not none
  expect approve(mill, 25.5, run_on_both(samples_of(mill), [pass_of(90, 3.92, 1)])) is none
}

test "the ratios make up for short fibers, and only if there are any" {
  var mill = plain_mill()
  expect try_aimed(mill, samples_of(mill), mill.passes, 50).run.passes() == [pass_of(100, 2, 1)]
  mill.lots[0].lengths_mm = [10, 10, 80]
  expect try_aimed(mill, samples_of(mill), mill.passes, 64).run.passes() == [pass_of(100, 1.25, 1)]
}

test "the ratios make up for broken pieces, even if a little more drawing breaks many more" {
  var mill = plain_mill()
  mill.lots[0].lengths_mm = [30]
  mill.lots[0].stretch_percent = each(5, 35)
  target: Tex = each(82, 55)
  run = try_aimed(mill, samples_of(mill), [helpers.fixed_pass(20, 8)], target).run

  // Only the strong fibers can stand the lower ratio.
  expect (run.kept_share() < 0.95) == (mill.lots[0].stretch_percent == 5 or target == 55)
  expect (run.yarn().evenness.mean_tex / F64(target) - 1.0).abs() < 0.015
}
