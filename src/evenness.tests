import random
import ./carding
import ./mill { CardedRope, Lot, Unevenness }

fn one_tex(head: Int, length: Int) -> Fiber {
  Fiber { head, length, millitex: 1000, stretch_per_mille: 350 }
}

test "each cut weighs what the fibers that cross it do" (spans: List<(u16, u16)>) {
  fibers = spans.map(((head, length)) => one_tex(head, length))
  cuts = weigh_cuts(Rope { length: 75 * mm, fibers })
  expect cuts.size == 7
  for cut, tex in cuts {
    from = cut * 10_000
    overlap = fibers.sum(f => max(0, min(f.head + f.length, from + 10_000) - max(f.head, from)))
    expect (tex - F64(overlap) / 10_000.0).abs() < 1e-9
  }
}

test "a rope of known cuts has the figures that were worked out by hand" {
  // The first cut is the taper. The mean of the rest is 4, and their variance is 34 / 16.
  var fibers = List<Fiber>()
  for cut, count in [9, 4, 2, 2, 4, 6, 4, 6, 4, 2, 6, 4, 4, 3, 5, 2, 6] {
    fibers.grow_by(count, one_tex(cut * cut_length, cut_length))
  }

  found = measure(Rope { length: 17 * cut_length, fibers }) else panic("it has fibers")
  expect found.cuts.size == 16 and found.mean_tex == 4.0
  expect (found.cv_percent - 100.0 * F64.sqrt(34.0 / 16.0) / 4.0).abs() < 1e-9
  expect (found.thin_places, found.thick_places) == (3, 4)
}

test "a place at either end of the yarn is counted" {
  cuts = [140.0, 100.0, 60.0, 140.0, 150.0, 60.0]
  expect (count_places(cuts, 100.0, :thick), count_places(cuts, 100.0, :thin)) == (2, 2)
}

test "the random CV is what adding up every place that a fiber could lie gives" {
  // The rope is one fiber to the meter, which is tried at every 10 micrometers along one cut.
  length = each(4, 10, 75) * mm
  var weight = 0.0, squares = 0.0
  for head in -length..cut_length by 10 {
    overlap = F64(min(head + length, cut_length) - max(head, 0))
    weight += overlap / 100_000.0
    squares += overlap * overlap / 100_000.0
  }

  found = random_cv_percent(Rope { length: 1000 * mm, fibers: [one_tex(0, length)] })
  expect (found / (100.0 * squares.sqrt() / weight) - 1.0).abs() < 1e-4
}

test "a place that is exactly 30% off is not a fault" {
  expect [69.9, 70.0, 130.0, 130.1].map(tex => fault_at(tex, 100.0)) == [:thin, none, none, :thick]
}

test "a rope with nothing to weigh has no evenness" {
  expect measure(Rope { length: 900 * mm, fibers: [] }) is none
  expect measure(Rope { length: 900 * mm, fibers: [one_tex(0, 50 * mm)] }) is none
  expect measure(Rope { length: 30 * mm, fibers: [one_tex(0, 50 * mm)] }) is none
}

fn measure_carded(unevenness_percent: Unevenness) -> Evenness {
  var rng = random.new(1)
  lot = Lot { name: "white", share_percent: 100, microns: 25, lengths_mm: [20, 60] }
  carded = CardedRope { grams_per_m: 0.07, unevenness_percent, sample_m: 100 }
  measure(carding.card(carded, [lot], edit rng)) else panic("it has fibers")
}

test "fibers that lie at random are as even as Martindale's limit says" {
  found = measure_carded(0)
  expect (found.mean_tex - 70.0).abs() < 0.2
  expect (found.fibers_across - 70.0 / 0.643).abs() < 0.5
  expect (found.cv_percent / found.random_cv_percent - 1.0).abs() < 0.04
}

test "a carded rope has the unevenness that was asked for, on top of that" {
  found = measure_carded(20)
  expect ((found.cv_percent.powi(2) - found.random_cv_percent.powi(2)).sqrt() - 20.0).abs() < 1.5
}
