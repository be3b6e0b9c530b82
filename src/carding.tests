fn fine_and_coarse() -> List<Lot> {
  [
    Lot { name: "fine", share_percent: 80, microns: 20, lengths_mm: [90, 110.5] },
    Lot { name: "coarse", share_percent: 20, microns: 30, lengths_mm: [40] },
  ]
}

fn carded_with(seed: Int) -> Rope {
  var rng = random.new(seed)
  card(CardedRope { grams_per_m: 0.5, sample_m: 2 }, fine_and_coarse(), edit rng)
}

fn grams(fibers: [Fiber]) -> F64 { fibers.sum(f => F64(f.length) * F64(f.millitex)) * 1e-12 }

// 20 microns across is 314 square microns, so a meter is 0.000314 cm³ and weighs 412 micrograms.
expect fine_and_coarse().map(lot => Int(millitex(lot))) == [412, 926]

test "the rope has the weight and the blend that were asked for" {
  fibers = carded_with(1).fibers
  expect (grams(fibers) - 1.0).abs() < 0.005
  expect (grams(fibers.filter(fiber => fiber.millitex == 926)) - 0.2).abs() < 0.001
}

test "every fiber has a measured length, and starts on the rope" {
  carded = carded_with(1)
  expect Set.of(carded.fibers.map(fiber => fiber.length)) == Set.of([40_000, 90_000, 110_500])
  expect carded.fibers.all(fiber => 0 <= fiber.head < 2 * meter)
}

test "each measured length is as likely as the next" {
  fine = carded_with(1).fibers.filter(fiber => fiber.millitex == 412)
  expect (F64(fine.count(fiber => fiber.length == 90 * mm)) / F64(fine.size) - 0.5).abs() < 0.02
}

test "a fiber stretches from half as far as its own lot's average to half as far again" {
  var rng = random.new(1), lots = fine_and_coarse()
  lots[1].stretch_percent = 10
  fibers = card(CardedRope { grams_per_m: 0.5, sample_m: 2 }, lots, edit rng).fibers
  for (weight, weakest, strongest) in [(412, 175, 525), (926, 50, 150)] {
    stretches = fibers.filter(f => f.millitex == weight).map(f => Int(f.stretch_per_mille))
    expect Set.of(stretches) == Set.of(List.filled_by(strongest - weakest + 1, n => weakest + n))
  }
}

test "the seed decides the fibers" {
  expect carded_with(7) == carded_with(7)
  expect carded_with(7) != carded_with(8)
}

test "a sample that wouldn't fit in memory is refused" {
  var rng = random.new(1)
  expect card(
    CardedRope { grams_per_m: 1000, sample_m: 10_000 },
    fine_and_coarse(),
    edit rng,
  ) fails TooManyFibers {}
}
