import ./helpers { fixed_pass, notched, pass_of }
import ./mill { NotchMm }

test "every narrower notch is tried if they're far apart, and otherwise one within a stride" {
  notch_mm: NotchMm = each(32, 33, 100, 979)
  var pass = notched(fixed_pass(21, 4), 21, 1000, notch_mm)
  pass.gap_mm = pass.machine.widest_notch()
  passes = [pass, pass_of(100, 4, 2)]
  tried = each(one_moved(passes, 0), all_moved(passes)).map(setting => setting[0].gap_mm)
  for gap_mm in 21..pass.gap_mm by notch_mm { expect tried.has(gap_mm) }

  unnotched = one_moved(passes, 1).map(setting => setting[1].gap_mm)
  expect unnotched[12..] == [68, 40]
}

test "a gap moves to the next notch, however far off that is" {
  passes = [notched(pass_of(90, 4, 2), 20, 200, 70), notched(pass_of(92, 4, 2), 82, 125, 10)]
  expect Set.of(one_moved(passes, 0).map(setting => setting[0].gap_mm)) == Set.of([20, 160])
  expect Set.of(one_moved(passes, 1).map(setting => setting[1].gap_mm))
    == Set.of([82, 102, 112, 122])
}
