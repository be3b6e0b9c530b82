// Reads each printed figure back from under its heading. The figures in a test all differ, so that
// none can stand in for another.
import ./helpers { pass_of, samples_of, small_mill }
import ./line { Sample }
import ./mill { Mill }

fn cells_of(row: Str) -> List<Text> {
  row.split_text("  ").map(cell => "{cell.trim()}").filter(cell => not cell.is_empty())
}

// The rows of the table whose headings include `heading`, from those headings down.
fn table_with(text: Str, heading: Str) -> List<List<Text>> {
  rows = text.lines().map(row => cells_of(row))
  top = rows.find_where(row => row.has(heading)) else panic("no table has {heading}")
  end = rows[top..].find_where(row => row.is_empty()) else rows.size - top
  copy rows[top..top + end]
}

fn are_distinct(cells: [Text]) -> Bool { Set.of(cells).size == cells.size }

fn two_machines() -> Mill {
  var mill = small_mill()
  mill.seed = 2
  mill.max_breaks_percent = 40.5
  mill.passes = [pass_of(60, 4.5, 3), pass_of(50, 5, 2)]
  mill.passes[1].machine.name = "spinner"
  mill
}

fn run_of(mill: Mill) -> Run { line.run(Sample(mill), mill.passes) }

fn check_of(mill: Mill) -> Run { line.run(Sample(mill, 1), mill.passes) }

fn places_in_100_m(places: Int, yarn: Evenness) -> Text {
  (F64(places) * 10_000.0 / F64(yarn.cuts.size)).to_fixed(1)
}

test "each pass's setting and results are under their own headings" {
  run = run_of(two_machines())
  rows = table_with(simulation(run, 5), "Random CV %")
  expect rows.map(row => row[..4].join("|"))
    == ["Pass|Ropes|Gap mm|Ratio", "1 frame|3|60|4.5", "2 spinner|2|50|5"]

  expect rows[0][4..] == ["Tex", "CV %", "Random CV %", "Breaks %"]
  for index, stage in run.stages {
    figures: List<Text> = [
      stage.evenness.mean_tex.to_fixed(1),
      stage.evenness.cv_percent.to_fixed(1),
      stage.evenness.random_cv_percent.to_fixed(1),
      "{stage.breaks_percent}",
    ]
    expect are_distinct(figures) and rows[index + 1][4..] == figures
  }
}

test "fibers are printed under the heading that they were counted under" {
  run = run_of(two_machines())
  text = simulation(run, 5)
  rows = table_with(text, "Start-up")
  expect rows[0] == ["Still", "Short", "Start-up"]
  expect rows[1]
    == ["Fibers", "Entered", "+ Breaks", "= Delivered", "+ inside", "+ waste", "+ waste"]

  expect rows[2..].map(row => row[0]) == ["1 frame", "2 spinner", "Whole line"]
  for index, ledger in [run.stages[0].ledger, run.stages[1].ledger, run.ledger] {
    counts = [
      ledger.entered,
      ledger.breaks,
      ledger.delivered,
      ledger.inside,
      ledger.short_waste,
      ledger.start_up_waste,
    ].map(count => count.with_commas())
    expect are_distinct(counts) and rows[index + 2][1..] == counts
  }

  // The upper headings end where their columns do.
  [upper, lower, ..] = text.lines().last_items(5) else panic("the table has five rows")
  expect upper.size == lower.size
}

test "the summary describes the last pass's yarn, and the breakage of all the passes" {
  run = run_of(two_machines())
  [first, last] = run.stages else panic("there are two passes")
  yarn = last.evenness
  thick = places_in_100_m(yarn.thick_places, yarn)
  thin = places_in_100_m(yarn.thin_places, yarn)
  expect thick != thin and first.breaks_percent > 0 and last.breaks_percent > 0

  length = (F64(yarn.cuts.size) / 100.0).to_fixed(1)
  expect simulation(run, 40.5).lines()[4..7] == [
    "Yarn: {length} m of {yarn.mean_tex.to_fixed(1)} tex, about {yarn.fibers_across.to_fixed(0)} fibers across.",
    "In 100 m: {thick} thick and {thin} thin places (over 30% off the mean).",
    "Breakage: {first.breaks_percent + last.breaks_percent}%, which is within the limit of 40.5%.",
  ]
}

test "a run is called over the limit only once it is above it" {
  run = run_of(two_machines())
  expect simulation(run, run.breaks_percent()).contains("which is within the limit")
  expect simulation(run, run.breaks_percent() - 0.01).contains("which is OVER the limit")
}

test "the charts are of the whole yarn, and of its worst place or the one that was asked for" {
  run = run_of(two_machines())
  yarn = run.stages[1].evenness
  worst = chart.worst_cut(yarn)
  expect simulation(run, 5).contains("its extremes\n{chart.draw(yarn, chart.whole(yarn))}")
  expect simulation(run, 5).contains(
    "around {chart.position_m(worst)} m, the worst place\n{chart.draw(yarn, chart.around(yarn, worst))}"
  )

  expect simulation(run, 5, 300)
    .contains("around 3.00 m\n{chart.draw(yarn, chart.Window { from: 195, to: 405 })}")
}

fn advice_for(mill: Mill) -> Advice {
  proposed = [pass_of(57, 3, 2), pass_of(50, 5, 2)]
  advice.approve(mill, samples_of(mill), proposed) else panic("it's gentle enough")
}

test "a recommendation goes from the present setting to the one that was approved" {
  mill = two_machines()
  found = advice_for(mill)
  text = recommendation(run_of(mill), check_of(mill), found, 7)
  expect text.starts_with("Recommended setting (7 settings tried, with a breakage limit of 40.5%)")
  expect table_with(text, "Gap mm").map(row => row.join("|")) == [
    "Pass|Gap mm|Ropes|Ratio",
    "1 frame|60 → 57|3 → 2|4.5 → 3",
    "2 spinner|keep 50|keep 2|keep 5",
  ]
  expect text.ends_with("With the recommended setting:\n\n{simulation(found.run, 40.5)}")
}

test "each row of the comparison is from its own run" {
  mill = two_machines()
  now = run_of(mill)
  found = advice_for(mill)
  rows = table_with(recommendation(now, check_of(mill), found, 7), "Thin/100 m")
  expect rows[0] == ["Tex", "CV %", "Thick/100 m", "Thin/100 m", "Breaks %"]
  expect rows[1..].map(row => row[0])
    == ["Now", "on fresh fibers", "Recommended", "on fresh fibers"]
  expect are_distinct(rows[1..].map(row => row[1..].join("|")))
  for index, run in [now, check_of(mill), found.run, found.check] {
    yarn = run.stages[1].evenness
    figures: List<Text> = [
      yarn.mean_tex.to_fixed(1),
      yarn.cv_percent.to_fixed(1),
      places_in_100_m(yarn.thick_places, yarn),
      places_in_100_m(yarn.thin_places, yarn),
      "{run.stages[0].breaks_percent + run.stages[1].breaks_percent}",
    ]
    expect are_distinct(figures) and rows[index + 1][1..] == figures
  }
}

test "the present setting is called over the limit just when it is, on either sample" {
  var mill = two_machines()
  mill.passes = [pass_of(50, 4.5, 3), pass_of(45, 5, 2)]
  runs = [run_of(mill), check_of(mill)].sorted_by(run => run.breaks_percent())
  [low, high] = runs.map(run => run.breaks_percent()) else panic("there are two")
  (limit, now, now_check, reason) = each(
    (high, runs[0], runs[1], ""),
    (high - 0.01, runs[0], runs[1], "it breaks {high}% on fresh fibers, which is OVER the limit."),
    (high - 0.01, runs[1], runs[0], "it breaks {high}%, which is OVER the limit."),
    (low - 0.01, runs[0], runs[1], "it breaks {low}%, which is OVER the limit."),
  )
  mill.max_breaks_percent = limit
  text = recommendation(now, now_check, advice_for(mill), 7)
  expect text.lines()
      .filter_map(row => row.strip_prefix("The present setting can't be kept: "))
      .join("")
    == reason
}

test "the profile has each centimeter's place, weight and fault" {
  yarn = Evenness {
    ..run_of(small_mill()).yarn().evenness,
    cuts: [10.0, 13.25, 6.5],
    mean_tex: 10.0,
  }

  expect profile(yarn) == "position_m,tex,fault\n0.00,10.00,\n0.01,13.25,thick\n0.02,6.50,thin\n"
}
