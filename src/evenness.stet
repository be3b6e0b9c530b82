// Measures a rope as a mill's evenness tester does, by weighing it a centimeter at a time.
import ./rope { Fiber, Rope, mm }

pub const cut_length = 10 * mm

// A place is thin or thick if it is more than this far from the rope's mean weight.
pub const fault_percent = 30

pub type Fault = thin | thick

pub data Evenness {
  cuts: List<F64>,  // each centimeter's weight, in tex (grams to the kilometer)
  mean_tex: F64,
  cv_percent: F64,         // the cuts' standard deviation, as a share of their mean
  random_cv_percent: F64,  // what the same fibers would give if they lay at random
  fibers_across: F64,
  thin_places: Int,
  thick_places: Int,
}

// Returns the weight of each whole centimeter from the start of the rope, in tex.
fn weigh_cuts(rope: Rope) -> List<F64> {
  // A fiber's head adds its weight to the rest of the rope, and its tail takes that away again.
  // `in_cut` has the effect on the cut that the end lies in, and `beyond` on all the later ones.
  count = rope.length / cut_length
  var in_cut = List.filled(count, 0), beyond = List.filled(count, 0)
  for fiber in rope.fibers {
    weight = Int(fiber.millitex)
    for (end, change) in [(fiber.head, weight), (fiber.head + fiber.length, -weight)] {
      cut = end / cut_length
      if cut >= count { continue }
      in_cut[cut] += change * (cut_length - end % cut_length)
      beyond[cut] += change * cut_length
    }
  }

  var cuts = List<F64>(), running = 0
  for cut in 0..count {
    cuts.push(F64(running + in_cut[cut]) / F64(cut_length * 1000))
    running += beyond[cut]
  }

  cuts
}

pub fn fault_at(tex: F64, mean_tex: F64) -> Fault? {
  excess_percent = 100.0 * (tex - mean_tex) / mean_tex
  if excess_percent < -F64(fault_percent) { return :thin }
  if excess_percent > F64(fault_percent) { return :thick }
  none
}

// Neighboring cuts with the same fault are one place.
fn count_places(cuts: [F64], mean_tex: F64, fault: Fault) -> Int {
  var places = 0, was_faulty = false
  for tex in cuts {
    is_faulty = fault_at(tex, mean_tex) == fault
    if is_faulty and not was_faulty { places += 1 }
    was_faulty = is_faulty
  }

  places
}

// Martindale's limit, for cuts of a finite length. Each fiber adds to the variance by the square of
// its weight in a cut, summed over all the places where it could lie.
fn random_cv_percent(rope: Rope) -> F64 {
  var weight = 0.0, squares = 0.0
  for fiber in rope.fibers {
    short = F64(min(fiber.length, cut_length))
    long = F64(max(fiber.length, cut_length))
    weight += F64(fiber.millitex) * short * long
    squares += F64(fiber.millitex).powi(2) * short * short * (long - short / 3.0)
  }

  100.0 * (squares * F64(rope.length)).sqrt() / weight
}

// The rope tapers at its start, for as far as its longest fiber reaches, so that part is left out.
// The longer taper that broken fibers leave is already gone, as waste in `Rollers.start_up`.
// Returns none if there's nothing to weigh after it.
pub fn measure(rope: Rope) -> Evenness? {
  longest = try rope.fibers.max_by(fiber => fiber.length)
  all_cuts = weigh_cuts(rope)
  cuts = try all_cuts.slice(longest.length.ceil_div(cut_length), all_cuts.size)
  if cuts.all(tex => tex == 0.0) { return none }

  mean_tex = cuts.sum() / F64(cuts.size)
  variance = cuts.sum(tex => (tex - mean_tex).powi(2)) / F64(cuts.size)
  Evenness {
    cuts,
    mean_tex,
    cv_percent: 100.0 * variance.sqrt() / mean_tex,
    random_cv_percent: random_cv_percent(rope),
    fibers_across: F64(rope.fibers.sum(fiber => fiber.length)) / F64(rope.length),
    thin_places: count_places(cuts, mean_tex, :thin),
    thick_places: count_places(cuts, mean_tex, :thick),
  }
}
