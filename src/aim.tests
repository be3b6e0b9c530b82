import ./helpers { AnyPass, is_exactly_nearest, pass_of }
import ./mill { GramsPerM }

fn ratios_for(wanted: [F64], target: Tex) -> List<Ratio> {
  share_out(1000.0, wanted.map(_ => pass_of(90, 1, 1)), wanted, target).map(pass => pass.ratio)
}

test "one pass gets the nearest ratio" {
  expect ratios_for([4.0], 160) == [6.25]
  expect ratios_for([4.0], 750.25) == [1.33]
  expect ratios_for([1.0], 125) == [8]
  expect ratios_for([8.0], 1000) == [1]
}

test "the drawing is shared as was wanted, until a machine can do no more" {
  expect ratios_for([2.0, 2.0], 40) == [5, 5]
  expect ratios_for([3.0, 1.5], 100) == [5, 2]
  expect ratios_for([2.0, 1.0], 200) == [5, 1]
  expect ratios_for([2.0, 1.0], 25) == [8, 5]
  expect ratios_for([0.5, 4.0], 500) == [1, 2]
}

test "ratios are corrected for short waste, and otherwise left alone" {
  expect correct(800.0, [pass_of(90, 5, 2)], 400) == [pass_of(90, 4, 2)]
  passes = [pass_of(90, 2.5, 2), pass_of(80, 2, 1)]
  expect correct(1000.0, passes, 400.01) == passes
}

test "in exact arithmetic, moving a ratio by a hundredth brings the weight no nearer" (
  grams_per_m: GramsPerM,
  first: AnyPass,
  others: [AnyPass?; 2],
  max_ratios: [Ratio; 3],
  anywhere: Tex,
) {
  given = [first] + others.filter_map(other => other)
  var passes: Passes = given.map(one => one.pass())
  for index, edit pass in passes {
    pass.ratio = min(pass.ratio, max_ratios[index])
    pass.machine.max_ratio = max_ratios[index]
  }

  // Most targets are beyond what the ratios can do, so one that's likely within it is tried too.
  fed_tex = F64(grams_per_m.units * 10)
  nearby = Tex.units((130.0 * yarn_tex(fed_tex, passes)).to_int_clamped(100, 100_000_00))
  for target in [anywhere, nearby] {
    aimed = share_out(fed_tex, passes, given.map(one => F64(one.ratio)), target)
    expect is_exactly_nearest(grams_per_m, aimed, target)
  }
}
