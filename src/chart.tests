fn yarn_of(cuts: [F64]) -> Evenness {
  Evenness {
    cuts: copy cuts,
    mean_tex: 100.0,
    cv_percent: 0.0,
    random_cv_percent: 0.0,
    fibers_across: 0.0,
    thin_places: 0,
    thick_places: 0,
  }
}

test "a clump and the thin place behind it" {
  yarn = yarn_of([101.0, 112.0, 128.0, 141.0, 118.0, 89.0, 68.0, 82.0, 99.0])
  expect draw(yarn, whole(yarn)).lines() == [
    " thick     ▲",
    "  +40% ┤   ▀",
    "  +30% ┤··▄······",
    "  +20% ┤    ▄",
    "  +10% ┤ ▀",
    "  mean ┤▀───────▄",
    "  -10% ┤     ▄",
    "  -20% ┤       ▀",
    "  -30% ┤······▄··",
    "  thin        ▼",
    "        0.00 m 0.09 m",
  ]
}

test "one bad centimeter shows in a chart of any length, which fits a terminal" (
  before: u16,
  after: u8,
  is_thick: Bool,
) {
  bad = if is_thick { 9000.0 } else { 0.0 }
  yarn = yarn_of(List.filled(before, 100.0) + [bad] + List.filled(after, 100.0))
  expect worst_cut(yarn) == before
  for window in [whole(yarn), around(yarn, before)] {
    text = draw(yarn, window)
    expect (text.count("▲"), text.count("▼")) == if is_thick { (1, 0) } else { (0, 1) }
    expect text.lines().size <= 18 and text.lines().all(line => line.char_count() <= 80)
  }
}
