test "a shortage of rope is never made to look smaller than it is" (length: u32, short_by: u16) {
  needed = Int(length) + short_by + 1
  figures =
    explain_stop(:too_short(1, length, needed)).words().filter_map(word => Hundredths.read(word))
  [_, gets, needs] = figures.map(meters => meters.units * 10_000) else panic("there are three")
  expect Int(length) - 100_000 < gets <= length and needed <= needs < needed + 100_000
}
