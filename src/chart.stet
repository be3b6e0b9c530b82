// Draws thickness along the yarn in text.
import ./evenness { Evenness, cut_length, fault_at, fault_percent }
import ./rope { meter }

const max_columns = 70
const max_rows = 15
const margin = 8

// The part of the yarn that a chart shows, in cuts.
pub data Window { from: Size, to: Size } where from < to

pub fn whole(yarn: Evenness) -> Window { Window { from: 0, to: yarn.cuts.size } }

// Three cuts to a column is fine enough to show each clump.
const close_up_cuts = 3 * max_columns

// A close-up around this cut, or as near to that as the yarn's ends allow.
pub fn around(yarn: Evenness, cut: Int) -> Window {
  size = min(close_up_cuts, yarn.cuts.size)
  from = (cut - size / 2).clamp(0, yarn.cuts.size - size)
  Window { from, to: from + size }
}

// The cut that is furthest from the mean.
pub fn worst_cut(yarn: Evenness) -> Int {
  yarn.cuts.find_max_by(tex => (tex - yarn.mean_tex).abs()) else panic("a yarn has cuts")
}

pub fn position_m(cut: Int) -> Text { (F64(cut * cut_length) / F64(meter)).to_fixed(2) }

// Both ends are percentages off the mean.
type Band { low: F64, high: F64 }

fn Band.reaches(self, from: F64, to: F64) -> Bool { @high >= from and @low < to }

// A column shows the whole range of its cuts, since an average would hide the very places that the
// chart is for. With up to three cuts, the middle half is all of them.
type Column { all: Band, middle_half: Band, is_thin: Bool, is_thick: Bool }

fn column_of(cuts: [F64], mean_tex: F64) -> Column {
  sorted = cuts.sorted_by(tex => tex)
  percents = sorted.map(tex => 100.0 * (tex / mean_tex - 1.0))
  last = sorted.size - 1
  quarter = sorted.size / 4
  Column {
    all: Band { low: percents[0], high: percents[last] },
    middle_half: Band { low: percents[quarter], high: percents[last - quarter] },
    is_thin: fault_at(sorted[0], mean_tex) == :thin,
    is_thick: fault_at(sorted[last], mean_tex) == :thick,
  }
}

fn columns_of(yarn: Evenness, window: Window) -> List<Column> {
  cuts = yarn.cuts[window.from..window.to]
  count = min(max_columns, cuts.size)
  List.filled_by(count, index => {
    column_of(cuts[index * cuts.size / count..(index + 1) * cuts.size / count], yarn.mean_tex)
  })
}

// Row n is centered on n * `step` percent.
type Scale { step: Int, bottom: Int, top: Int }

fn row_of(percent: F64, step: Int) -> Int {
  (percent / F64(step) + 0.5).floor().to_int() else panic("a cut is a share of the whole yarn")
}

// The finest scale that holds every column and both fault lines.
fn scale_for(columns: [Column]) -> Scale {
  var low = -F64(fault_percent), high = F64(fault_percent)
  for column in columns {
    low = min(low, column.all.low)
    high = max(high, column.all.high)
  }

  var step = 10
  while row_of(high, step) - row_of(low, step) >= max_rows {
    step = if step == 10 { 15 } else { step * 2 }
  }

  Scale { step, bottom: row_of(low, step), top: row_of(high, step) }
}

fn cell(column: Column, percent: Int, step: Int) -> Str {
  middle = F64(percent)
  half = F64(step) / 2.0
  fills_upper = column.middle_half.reaches(middle, middle + half)
  fills_lower = column.middle_half.reaches(middle - half, middle)
  if fills_upper and fills_lower { return "█" }
  if fills_upper { return "▀" }
  if fills_lower { return "▄" }
  if column.all.reaches(middle - half, middle + half) { return "░" }
  if percent == 0 { "─" } else if percent.abs() == fault_percent { "·" } else { " " }
}

fn line_of(label: Str, cells: [Str]) -> Text {
  var text = label.pad_start(margin)
  for each_cell in cells { text.add(each_cell) }
  "{text.trim_end()}\n"
}

pub fn draw(yarn: Evenness, window: Window) -> Text {
  columns = columns_of(yarn, window)
  scale = scale_for(columns)
  var text = line_of("thick  ", columns.map(column => if column.is_thick { "▲" } else { " " }))
  for row in reverse scale.bottom..scale.top + 1 {
    percent = row * scale.step
    label = if percent > 0 { "+{percent}%" } else if percent < 0 { "{percent}%" } else { "mean" }
    text.add(line_of("{label} ┤", columns.map(column => cell(column, percent, scale.step))))
  }

  text.add(line_of("thin  ", columns.map(column => if column.is_thin { "▼" } else { " " })))
  start = "{position_m(window.from)} m "
  end = "{position_m(window.to)} m".pad_start(max(columns.size - start.size, 0))
  text + line_of("", [start, end])
}
