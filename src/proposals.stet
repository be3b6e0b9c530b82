// The settings that are worth trying for an order. Each comes to the ordered weight by arithmetic.
import ./aim { Tex }
import ./gaps
import ./mill { Mill, Pass, Passes, RopeCount }
import ./reach { Reach }

// How a pass's part of the drawing is changed, from none of it to all that it can do.
const drawing_changes = [0.0, 0.5, 0.85, 1.2, 2.0, 1e9]

// A heavy rope between two passes is a short one, which the sample may be too short for. So such a
// rope is approached by this factor at a time, and only a leap goes further.
const most_thickening = 1.5

// `fed_tex` is what short waste is expected to leave of one carded rope, and `longest_mm` is that
// rope's longest fiber.
pub data Goal { target: Tex, reach: Reach, fed_tex: F64, longest_mm: F64 }

// A kind of change, to one pass by its index or to all of them. A leap changes two at once.
pub type Move = like_gaps | all_gaps | gap(Int) | ropes(Int) | ratio(Int) | leap

fn ratios_of(passes: [Pass]) -> List<F64> { passes.map(pass => F64(pass.ratio)) }

// Returns none if no ratios give the target with these ropes.
fn Goal.share_out(self, passes: Passes, wanted: [F64]) -> Passes? {
  if not @reach.allows(passes.map(pass => pass.ropes), @target) { return none }
  aim.share_out(@fed_tex, passes, wanted, @target)
}

// Whether a pass would deliver a rope that is much heavier than before, and than the carded one.
fn thickens(before: [Pass], new: [Pass]) -> Bool {
  for count in 1..new.size {
    was = max(aim.yarn_tex(1.0, before[..count]), 1.0)
    if aim.yarn_tex(1.0, new[..count]) > was * most_thickening { return true }
  }

  false
}

fn Goal.with_gentle_gaps(self, take passes: Passes, ropes: [RopeCount]) -> Passes {
  for index, edit pass in passes {
    pass = Pass { ..pass, gap_mm: gaps.widest_useful(pass, @longest_mm), ropes: ropes[index] }
  }

  passes
}

// Ratios at which each pass stretches the longest fiber as far as the others do. A pass whose gap
// clears that fiber gets all the drawing that it can do.
fn Goal.gentlest_ratios(self, passes: [Pass]) -> List<F64> {
  passes.map(pass => 1.0 + F64(pass.gap_mm) / max(@longest_mm - F64(pass.gap_mm), 0.001))
}

// Each pass changes the rope's weight by the same factor, as far as it can.
fn Goal.share_evenly(self, passes: Passes) -> Passes? {
  thinning = (@fed_tex / F64(@target)).pow(1.0 / F64(passes.size))
  @share_out(passes, passes.map(pass => F64(pass.ropes) * thinning))
}

// The gentlest setting comes first, and the present one, with its ratios corrected, last.
pub fn Goal.starts(self, mill: Mill, fewest_ropes: [RopeCount]) -> List<Passes> {
  fewest = @with_gentle_gaps(mill.passes, fewest_ropes)
  present = @with_gentle_gaps(mill.passes, mill.passes.map(pass => pass.ropes))
  with_present_ropes = [@share_evenly(present), @share_out(mill.passes, ratios_of(mill.passes))]
    .filter_map(start => start)
    .filter(start => not thickens(mill.passes, start))
  [@share_out(fewest, @gentlest_ratios(fewest)), @share_evenly(fewest)].filter_map(start => start)
    + with_present_ropes
}

// These ropes need least of the sample if they're drawn as early as can be, and in narrow gaps.
pub fn Goal.starts_for_a_short_sample(self, passes: Passes) -> List<Passes> {
  wanted = List.filled_by(passes.size, index => 1.0 + F64.pow(0.001, F64(index)))
  drawn_early = @share_out(passes, wanted) else return []
  @neighbors(drawn_early, :like_gaps)
}

// The new setting at the old gaps, and at the gaps where its ratios should break as much as before.
fn Goal.with_matching_gaps(self, before: [Pass], new: Passes?) -> List<Passes> {
  unmatched = new else return []
  var matched: Passes = copy unmatched
  for index, edit pass in matched {
    if pass.ratio == before[index].ratio { continue }
    matching = gaps.matching(before[index], F64(pass.ratio))
    pass.gap_mm = min(matching, gaps.widest_useful(pass, @longest_mm))
  }

  [unmatched, matched]
}

// The drawer's ratio follows the ropes at `index`, and the other passes make up what it can't.
fn Goal.with_ropes_drawn_by(
  self,
  passes: Passes,
  index: Int,
  ropes: RopeCount,
  drawer: Int,
) -> List<Passes> {
  var changed: Passes = copy passes, wanted = ratios_of(passes)
  changed[index].ropes = ropes
  wanted[drawer] *= F64(ropes) / F64(passes[index].ropes)
  @with_matching_gaps(passes, @share_out(changed, wanted))
}

// A pass draws its own ropes. But a higher ratio may cost it a whole notch, so if it has notches,
// each of the other passes is tried for that too.
fn Goal.with_other_ropes(self, passes: Passes, index: Int) -> List<Passes> {
  var settings = List<Passes>()
  for ropes in 1..=passes[index].machine.capacity {
    if ropes == passes[index].ropes { continue }
    settings.append(@with_ropes_drawn_by(passes, index, ropes, drawer: index))
    if passes[index].machine.notch_mm == 1 { continue }
    for drawer in 0..passes.size {
      if drawer == index { continue }
      drawn_elsewhere = @with_ropes_drawn_by(passes, index, ropes, drawer)
      settings.append(drawn_elsewhere.filter(setting => not thickens(passes, setting)))
    }
  }

  settings
}

fn Goal.with_other_ratio(self, passes: Passes, index: Int) -> List<Passes> {
  drawing_changes.flat_map(change => {
    var wanted = ratios_of(passes)

    // A pass that hardly draws has to be able to start.
    excess = wanted[index] - 1.0
    wanted[index] = 1.0 + change * (if change > 1.0 { max(excess, 0.25) } else { excess })
    @with_matching_gaps(passes, @share_out(passes, wanted))
  })
}

// The pass at `index` combines more ropes in place of another, so the drawing stays much the same.
fn Goal.with_ropes_taken_over(self, passes: Passes, index: Int, from: Int) -> List<Passes> {
  var settings = List<Passes>()
  for fewer in 1..passes[from].ropes {
    more = (passes[index].ropes * passes[from].ropes).ceil_div(fewer)
    if more > passes[index].machine.capacity { continue }
    var changed: Passes = copy passes
    changed[from].ropes = fewer
    changed[index].ropes = more
    settings.append(@with_matching_gaps(passes, @share_out(changed, ratios_of(passes))))
  }

  settings
}

// A pass that can't draw, or draws badly, can still combine ropes for another to draw. The rope
// between them is then several times as heavy, and no small step leads there.
fn Goal.leaps(self, passes: Passes) -> List<Passes> {
  var settings = List<Passes>()
  for index, pass in passes {
    settings.append(@with_other_ratio(passes, index))
    for other in 0..passes.size {
      if other != index {
        settings.append(@with_ropes_taken_over(passes, index, from: other))
      }

      for ropes in pass.ropes + 1..=pass.machine.capacity {
        settings.append(@with_ropes_drawn_by(passes, index, ropes, drawer: other))
      }
    }
  }

  settings
}

pub fn Goal.neighbors(self, passes: Passes, move: Move) -> List<Passes> {
  match move {
    :like_gaps => gaps.alike(passes)
    :all_gaps => gaps.all_moved(passes)
    :gap(index) => gaps.one_moved(passes, index)
    :ropes(index) => @with_other_ropes(passes, index)
    :ratio(index) => @with_other_ratio(passes, index).filter(new => not thickens(passes, new))
    :leap => @leaps(passes)
  }
}
