import ./helpers { pass_of, small_mill }

fn search_in(mill: Mill) -> Search { search(mill, Sample(mill, 0), Sample(mill, 1)) }

fn best_for(mill: Mill) -> Advice {
  search_in(mill).best else panic("some setting is gentle enough")
}

test "the search comes close to the best of all a machine's settings" {
  set_time_limit(120s)
  var mill = small_mill()
  mill.rope.sample_m = 12
  mill.passes = [pass_of(100, 8, 4)]
  sample = Sample(mill)
  var runs = List<Run>()
  for gap_mm in 40..=100 {
    for ropes in 1..=4 {
      runs.push(line.run(sample, [pass_of(gap_mm, Hundredths(2 * ropes), ropes)]))
    }
  }

  for limit in [0, 10, 30] {
    mill.max_breaks_percent = Hundredths(limit)
    found = best_for(mill).run
    expect found.breaks_percent() <= mill.max_breaks_percent
    expect found.stages[0].pass.gap_mm < 90
    expect runs.all(run => {
      run.breaks_percent() > mill.max_breaks_percent or cv_of(found) < cv_of(run) * 1.05
    })
  }
}

test "more ropes are found even if they need a wider gap too" {
  var mill = small_mill()
  mill.max_breaks_percent = 0
  mill.rope.unevenness_percent = 40
  mill.rope.sample_m = 12

  // Any more ropes break the longest fibers at this gap, and a wider one alone is no more even.
  mill.passes = [pass_of(62, 2, 1)]
  expect best_for(mill).run.stages[0].pass.ropes >= 3
}

test "an uneven rope calls for more ropes, and the yarn keeps its weight" {
  var mill = small_mill()
  mill.rope.unevenness_percent = 40
  mill.rope.sample_m = 12
  mill.passes = [pass_of(80, 2, 1)]
  found = best_for(mill).run.yarn()
  expect found.pass.ropes >= 3
  now = line.run(Sample(mill), mill.passes).yarn()
  expect (found.evenness.mean_tex / now.evenness.mean_tex - 1.0).abs() < 0.05
}

test "a setting that breaks too much is replaced, even by a less even one" {
  var mill = small_mill()
  mill.max_breaks_percent = 0
  mill.passes = [pass_of(40, 4, 2), pass_of(40, 4, 2)]
  expect line.run(Sample(mill), mill.passes).ledger.breaks > 0
  expect line.run(Sample(mill), best_for(mill).run.passes()).ledger.breaks == 0
}

test "fewer ropes are found if only a low ratio spares the longest fibers" {
  var mill = small_mill()
  mill.max_breaks_percent = 0
  mill.lots[0].lengths_mm = [50, 110]
  mill.passes = [pass_of(100, 8, 4)]
  expect best_for(mill).run.passes() == [pass_of(100, 2, 1)]
}

test "the gentlest setting has the widest gap, and the fewest ropes that the ratio can follow" {
  expect gentlest(pass_of(60, 8, 4)) == Setting { gap_mm: 100, ropes: 1 }
  expect gentlest(pass_of(60, 1.5, 4)) == Setting { gap_mm: 100, ropes: 3 }
  expect gentlest(pass_of(60, 1, 4)) == Setting { gap_mm: 100, ropes: 4 }
}

test "nothing is recommended if every setting breaks too much" {
  var mill = small_mill()
  mill.lots[0].lengths_mm = [200]
  result = search_in(mill)
  expect result.best is none
  expect result.least_breaks() is some(least) and least > 5
}
