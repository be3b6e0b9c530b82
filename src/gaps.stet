// The gaps that are worth trying, in either search. Each is one of its machine's notches.
import ./mill { GapMm, Machine, Pass, Passes }

// Only used to propose gaps, each of which is then tried on the real fibers.
const weak_fiber_stretch = 0.3

const start_gap_count = 8
const gap_changes_mm = [-32, -16, -8, -4, -2, -1, 1, 2, 4, 8, 16, 32]
const stride_mm = 32

// A fiber breaks in the narrowest gap that it meets, so the best gaps tend to be alike. Starting
// with them alike also keeps one pass from using up the whole limit.
pub fn alike(passes: Passes) -> List<Passes> {
  low = passes.map(pass => Int(pass.machine.min_gap_mm)).min() else panic("there is a pass")
  high = passes.map(pass => Int(pass.machine.widest_notch())).max() else panic("there is a pass")
  List.filled_by(start_gap_count, rung => {
    gap_mm = low + (high - low) * rung / (start_gap_count - 1)
    passes.map(pass => Pass { ..pass, gap_mm: pass.machine.round_up(gap_mm) })
  })
}

// A change is rounded away from the present gap, so that it gets to the next notch however far off
// that is.
fn moved_gap(pass: Pass, change_mm: Int) -> GapMm {
  gap_mm = pass.gap_mm + change_mm
  if change_mm < 0 { pass.machine.round_down(gap_mm) } else { pass.machine.round_up(gap_mm) }
}

// The starts can miss the few gaps that suit the fibers, and the wider ones all make much the
// same yarn, so small changes don't lead there. These reach every narrower notch, or one within a
// stride.
fn strides_down(passes: [Pass]) -> List<Int> {
  room_mm = passes.map(pass => pass.gap_mm - pass.machine.min_gap_mm).max() else 0
  List.filled_by(room_mm.ceil_div(stride_mm), count => -(count + 1) * stride_mm)
}

fn moved(passes: Passes, from: Int, to: Int) -> List<Passes> {
  (gap_changes_mm[..] + strides_down(passes[from..to])).map(change => {
    var setting: Passes = copy passes
    for index in from..to { setting[index].gap_mm = moved_gap(passes[index], change) }
    setting
  })
}

pub fn one_moved(passes: Passes, index: Int) -> List<Passes> { moved(passes, index, index + 1) }

pub fn all_moved(passes: Passes) -> List<Passes> { moved(passes, 0, passes.size) }

fn notch_for(machine: Machine, gap_mm: F64) -> GapMm {
  machine.round_up(gap_mm.ceil().to_int_clamped(machine.min_gap_mm, machine.max_gap_mm))
}

// A higher ratio breaks more at the same gap. So at the limit, more ropes are of no use without a
// wider gap, and fewer allow a narrower one. This estimates the notch at which the same fibers
// break.
pub fn matching(pass: Pass, new_ratio: F64) -> GapMm {
  ratio = F64(pass.ratio)
  if new_ratio <= 1.0 { return pass.machine.min_gap_mm }
  if ratio == 1.0 { return pass.machine.widest_notch() }

  // The share of the longest unbroken fiber that the gap has to span.
  now = (ratio - 1.0) / (ratio - 1.0 + weak_fiber_stretch)
  new = (new_ratio - 1.0) / (new_ratio - 1.0 + weak_fiber_stretch)
  notch_for(pass.machine, F64(pass.gap_mm) * new / now)
}

// No fiber breaks in a gap that clears the longest, and a wider one only makes clumps. Those would
// hide what more ropes can do.
pub fn widest_useful(pass: Pass, longest_mm: F64) -> GapMm { notch_for(pass.machine, longest_mm) }
