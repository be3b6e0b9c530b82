// Puts a run into words and tables for the operator.
import unicode
import ./advice { Advice }
import ./chart
import ./evenness { Evenness, cut_length, fault_at, fault_percent }
import ./fleece { FleeceKg, Kg }
import ./ledger { Ledger }
import ./line { Run }
import ./mill { Hundredths, Pass, Percent }
import ./order { Approved }
import ./rope { meter }

// The first column is a label, and the rest are numbers.
fn table_of(rows: [List<Text>]) -> Text {
  var alignments = List.filled(rows[0].size, unicode.Align.right)
  alignments[0] = :left
  unicode.format_table(rows, alignments)
}

pub fn short(number: Hundredths) -> Text { "{number.text().without_trailing_zeros()}" }

pub fn meters(length: Int) -> Text { "{(F64(length) / F64(meter)).to_fixed(1)} m" }

fn label(index: Int, pass: Pass) -> Text { "{index + 1} {pass.machine.name}" }

fn passes_table(run: Run) -> Text {
  var rows: List<List<Text>> = [
    ["Pass", "Ropes", "Gap mm", "Ratio", "Tex", "CV %", "Random CV %", "Breaks %"],
  ]
  for index, stage in run.stages {
    rows.push([
      label(index, stage.pass),
      "{stage.pass.ropes}",
      "{stage.pass.gap_mm}",
      short(stage.pass.ratio),
      stage.evenness.mean_tex.to_fixed(1),
      stage.evenness.cv_percent.to_fixed(1),
      stage.evenness.random_cv_percent.to_fixed(1),
      "{stage.breaks_percent}",
    ])
  }

  table_of(rows)
}

fn per_100_m(places: Int, yarn: Evenness) -> Text {
  (F64(places) * F64(100 * meter) / F64(yarn.cuts.size * cut_length)).to_fixed(1)
}

fn yarn_summary(run: Run, limit: Percent) -> Text {
  yarn = run.yarn().evenness
  verdict = if run.is_within(limit) { "within" } else { "OVER" }
  """
    Yarn: {meters(yarn.cuts.size * cut_length)} of {yarn.mean_tex.to_fixed(1)} tex, about {yarn.fibers_across.to_fixed(0)} fibers across.
    In 100 m: {per_100_m(yarn.thick_places, yarn)} thick and {per_100_m(yarn.thin_places, yarn)} thin places (over {fault_percent}% off the mean).
    Breakage: {run.breaks_percent()}%, which is {verdict} the limit of {short(limit)}%.

    """
}

fn ledger_row(title: Str, ledger: Ledger) -> List<Text> {
  counts: List<Int> = [
    ledger.entered,
    ledger.breaks,
    ledger.delivered,
    ledger.inside,
    ledger.short_waste,
    ledger.start_up_waste,
  ]
  var row: List<Text> = [title]
  for count in counts { row.push(count.with_commas()) }
  row
}

fn ledger_table(run: Run) -> Text {
  var rows: List<List<Text>> = [
    ["", "", "", "", "Still", "Short", "Start-up"],
    ["Fibers", "Entered", "+ Breaks", "= Delivered", "+ inside", "+ waste", "+ waste"],
  ]
  for index, stage in run.stages {
    rows.push(ledger_row(label(index, stage.pass), stage.ledger))
  }

  rows.push(ledger_row("Whole line", run.ledger))
  table_of(rows)
}

fn charts(yarn: Evenness, close_up_at: Int?) -> Text {
  cut = close_up_at else chart.worst_cut(yarn)
  place = if close_up_at is none { ", the worst place" } else { "" }
  """
    Thickness along the yarn: █ the middle half of each stretch, ░ its extremes
    {chart.draw(yarn, chart.whole(yarn))}
    Close-up around {chart.position_m(cut)} m{place}
    {chart.draw(yarn, chart.around(yarn, cut))}
    """
}

// `close_up_at` is a cut of the yarn. Without it, the close-up is of the worst place.
pub fn simulation(run: Run, limit: Percent, close_up_at: Int? = none) -> Text {
  [
    passes_table(run),
    yarn_summary(run, limit),
    charts(run.yarn().evenness, close_up_at),
    ledger_table(run),
  ].join("\n")
}

fn change(now: Str, new: Str) -> Text {
  if now == new { "keep {now}" } else { "{now} → {new}" }
}

fn changes_table(found: Advice) -> Text {
  var rows: List<List<Text>> = [["Pass", "Gap mm", "Ropes", "Ratio"]]
  for index, new in found.run.passes() {
    now = found.current[index]
    rows.push([
      label(index, new),
      change("{now.gap_mm}", "{new.gap_mm}"),
      change("{now.ropes}", "{new.ropes}"),
      change(short(now.ratio), short(new.ratio)),
    ])
  }

  table_of(rows)
}

fn comparison_row(title: Str, run: Run) -> List<Text> {
  yarn = run.yarn().evenness
  [
    title,
    yarn.mean_tex.to_fixed(1),
    yarn.cv_percent.to_fixed(1),
    per_100_m(yarn.thick_places, yarn),
    per_100_m(yarn.thin_places, yarn),
    "{run.breaks_percent()}",
  ]
}

// A setting that is over the limit on either sample is given up, even for a less even one.
fn breakage_warning(now: Run, now_check: Run, limit: Percent) -> Text {
  if now.is_within(limit) and now_check.is_within(limit) { return "" }
  breaks = if now.is_within(limit) {
    "{now_check.breaks_percent()}% on fresh fibers"
  } else {
    "{now.breaks_percent()}%"
  }

  "\nThe present setting can't be kept: it breaks {breaks}, which is OVER the limit.\n"
}

pub fn recommendation(now: Run, now_check: Run, found: Advice, tried: Int) -> Text {
  scope =
    "{tried.with_noun("setting", "settings")} tried, with a breakage limit of {short(found.limit)}%"
  heading = if found.run.passes() == found.current {
    "Keep the present setting. None was clearly better ({scope}).\n"
  } else {
    "Recommended setting ({scope})\n"
  }

  comparison = table_of([
    ["", "Tex", "CV %", "Thick/100 m", "Thin/100 m", "Breaks %"],
    comparison_row("Now", now),
    comparison_row("  on fresh fibers", now_check),
    comparison_row("Recommended", found.run),
    comparison_row("  on fresh fibers", found.check),
  ])
  [
    heading,
    changes_table(found),
    comparison + breakage_warning(now, now_check, found.limit),
    "With the recommended setting:\n",
    simulation(found.run, found.limit),
  ].join("\n")
}

// `amounts` has the fleece for each of the mill's lots.
pub fn card(found: Approved, ordered: Kg, amounts: [FleeceKg]) -> Text {
  var text = "Order: {short(ordered)} kg of {short(found.target)} tex\n"
  for index, pass in found.trial.run.passes() {
    setting = "gap {pass.gap_mm} mm, ropes {pass.ropes}, ratio {short(pass.ratio)}"
    text.add("{label(index, pass)}: {setting}\n")
  }

  text.add("Weigh out {amounts.sum()} kg of carded fleece:\n")
  for index, lot in found.mill.lots { text.add("{lot.name}: {amounts[index]} kg\n") }
  text
}

// Each centimeter's weight, as CSV.
pub fn profile(yarn: Evenness) -> Text {
  var text = "position_m,tex,fault\n"
  for cut, tex in yarn.cuts {
    fault = fault_at(tex, yarn.mean_tex)?.name else ""
    text.add("{chart.position_m(cut)},{tex.to_fixed(2)},{fault}\n")
  }

  text
}
