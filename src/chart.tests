fn yarn_of(cuts: [F64]) -> Evenness {
  Evenness {
    cuts: copy cuts,
    mean_tex: 100.0,
    cv_percent: 0.0,
    random_cv_percent: 0.0,
    fibers_across: 0.0,
    thin_places: 0,
    thick_places: 0,
  }
}

test "a clump and the thin place behind it" {
  yarn = yarn_of([101.0, 112.0, 128.0, 141.0, 118.0, 89.0, 68.0, 82.0, 99.0])
  expect draw(yarn, whole(yarn)).lines() == [
    " thick     ▲",
    "  +40% ┤   ▀",
    "  +30% ┤··▄······",
    "  +20% ┤    ▄",
    "  +10% ┤ ▀",
    "  mean ┤▀───────▄",
    "  -10% ┤     ▄",
    "  -20% ┤       ▀",
    "  -30% ┤······▄··",
    "  thin        ▼",
    "        0.00 m 0.09 m",
  ]
}

test "a column of several cuts shows their middle half, and shades out to their extremes" {
  cuts = [101.0, 158.0, 88.0, 113.0, 104.0, 38.0, 94.0, 122.0]
  yarn = yarn_of(List.filled_by(70 * 8, cut => if cut < 8 { cuts[cut] } else { 101.0 }))
  lines = draw(yarn, whole(yarn)).lines()
  expect lines.map(line => line.char_list().first_items(10).map(c => "{c}").join("")) == [
    " thick  ▲",
    "  +60% ┤░",
    "  +50% ┤░",
    "  +40% ┤░",
    "  +30% ┤░·",
    "  +20% ┤░",
    "  +10% ┤█",
    "  mean ┤█▀",
    "  -10% ┤▀",
    "  -20% ┤░",
    "  -30% ┤░·",
    "  -40% ┤░",
    "  -50% ┤░",
    "  -60% ┤░",
    "  thin  ▼",
    "        0.",
  ]
  expect lines.last() == "        0.00 m" + "5.60 m".pad_start(64)
}

test "the scale widens when the yarn wouldn't fit in fifteen rows" {
  (thickest, top_label) = each((214.0, " +110% ┤"), (216.0, " +120% ┤"), (300.0, " +210% ┤"))
  yarn = yarn_of([100.0, thickest])
  lines = draw(yarn, whole(yarn)).lines()
  expect lines[1].starts_with(top_label) and lines.size <= 15 + 3
}

test "the worst place is the furthest from the mean, whether it's thick or thin" {
  expect worst_cut(yarn_of([120.0, 79.0, 100.0])) == 1
  expect worst_cut(yarn_of([100.0, 80.0, 121.0])) == 2
}

test "one bad centimeter shows in a chart of any length, which fits a terminal" (
  before: u16,
  after: u8,
  is_thick: Bool,
) {
  bad = if is_thick { 9000.0 } else { 0.0 }
  yarn = yarn_of(List.filled(before, 100.0) + [bad] + List.filled(after, 100.0))
  expect worst_cut(yarn) == before
  for window in [whole(yarn), around(yarn, before)] {
    text = draw(yarn, window)
    expect (text.count("▲"), text.count("▼")) == if is_thick { (1, 0) } else { (0, 1) }
    expect text.lines().size <= 18 and text.lines().all(line => line.char_count() <= 80)
  }
}
