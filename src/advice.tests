import ./helpers { either_way, notched, pass_of, samples_of, small_mill }

fn with_ropes(pass: Pass, ropes: Int) -> Pass? { adjust(pass, 50, ropes) }

test "the ratio follows the ropes, as far as the machine allows" {
  expect with_ropes(pass_of(90, 4, 3), 2) == pass_of(50, 2.67, 2)
  expect with_ropes(pass_of(90, 4, 2), 4) == pass_of(50, 8, 4)
  expect with_ropes(pass_of(90, 2, 2), 1) == pass_of(50, 1, 1)
  expect with_ropes(pass_of(90, 4.01, 2), 4) is none  // too fast
  expect with_ropes(pass_of(90, 1.9, 2), 1) is none   // slower than the slow pair
  expect with_ropes(pass_of(90, 1, 1), each(-1, 0, 5)) is none
  expect adjust(pass_of(90, 4, 2), each(39, 101), 2) is none
}

test "a gap between notches, or past the last, isn't taken" {
  pass = notched(pass_of(92, 4, 2), 92, 125, 10)
  gap_mm = each(80..140)
  expect (adjust(pass, gap_mm, 2) is not none) == [92, 102, 112, 122].has(gap_mm)
}

const narrow: Passes = [pass_of(60, 4, 2), pass_of(60, 4, 2)]

test "a setting has to keep to the limit on both samples, and may be right on it" {
  var mill = small_mill()
  samples = either_way(mill)
  breaks = samples.map(sample => line.run(sample, narrow).breaks_percent()).sorted()
  expect breaks[0] < breaks[1]

  mill.max_breaks_percent = breaks[1]
  expect approve(mill, samples, narrow)?.run == line.run(samples[0], narrow)
  mill.max_breaks_percent = breaks[1] - 0.01
  expect approve(mill, samples, narrow) is none
}

test "whatever ratio is proposed, the one that is approved follows the ropes" {
  mill = small_mill()
  found = approve(mill, samples_of(mill), [pass_of(90, 7, 1), pass_of(80, 1, 3)])
  expect found?.run.passes() == [pass_of(90, 2, 1), pass_of(80, 6, 3)]
}

test "a setting that makes no yarn isn't approved" {
  var mill = small_mill()
  for edit lot in mill.lots { lot.lengths_mm = [11] }
  expect approve(mill, samples_of(mill), narrow) is none
}
