const gram = kilogram / 1000

fn blend(shares: [Percent]) -> List<Lot> {
  shares.map(share_percent => Lot { name: "a", share_percent, microns: 25, lengths_mm: [80] })
}

test "with no losses the fleece is the order, and the least loss rounds it up" {
  expect weigh_out(50, blend([100]), Weights { delivered: gram }) == [50]
  expect weigh_out(50, blend([100]), Weights { delivered: gram, inside: 1 }) == [50.1]
  expect weigh_out(0.01, blend([100]), Weights { delivered: gram }) == [0.1]
}

test "short waste grows with the order, and the other losses happen once" {
  sample = Weights {
    delivered: 800 * gram,
    short_waste: 200 * gram,
    start_up_waste: 300 * gram,
    inside: 400 * gram,
  }

  expect weigh_out(8, blend([100]), sample) == [10.7]
  expect weigh_out(8000, blend([100]), sample) == [10_000.7]
}

test "each lot is rounded up on its own" {
  expect weigh_out(10, blend([33.33, 0, 66.66, 0.01]), Weights { delivered: gram })
    == [3.4, 0, 6.7, 0.1]
}

test "the largest order can be worked out from the heaviest sample" {
  sample = Weights { delivered: 232 * gram, short_waste: 232 * kilogram }
  expect weigh_out(100_000, blend([100]), sample) == [100_100_000]
}
