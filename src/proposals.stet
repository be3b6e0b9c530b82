// The settings that are worth trying for an order. Each comes to the ordered weight by arithmetic.
// The first half of this file says which are proposed when, and the second works them out.
import ./aim { Tex }
import ./gaps
import ./mill { Pass, Passes, RopeCount }
import ./reach { Reach }

// How a pass's part of the drawing is changed, from none of it to all that it can do.
const drawing_changes = [0.0, 0.5, 0.85, 1.2, 2.0, 1e9]

// The most that a small step makes a rope between two passes heavier by. This keeps the search near
// its best setting while that still helps, and leaves the far-off ones to the leaps.
const most_thickening = 1.5

pub data Goal {
  target: Tex,
  reach: Reach,
  fewest_ropes: List<RopeCount>,  // for each pass, to reach the target with the least drawing
  fed_tex: F64,                   // what short waste is expected to leave of one carded rope
  longest_mm: F64,                // that rope's longest fiber
}

// The settings that the planner asks for in one go. They differ from its best in one pass, by its
// index, or in several.
pub type Move = like_gaps | all_gaps | gap(Int) | ropes(Int) | ratio(Int) | leap

// One way to other ropes or ratios. Moves and starts are made of these.
type Change =
  | start_with_fewest_ropes
  | start_with_same_ropes
  | ratio(Int)
  | ropes(index: Int, count: RopeCount, drawer: Int)
  | ropes_taken_over(index: Int, from: Int)

pub fn Goal.starts(self, present: Passes) -> List<Passes> {
  @steps(present, [:start_with_fewest_ropes, :start_with_same_ropes])
}

pub fn Goal.neighbors(self, passes: Passes, move: Move) -> List<Passes> {
  match move {
    :like_gaps => gaps.alike(passes)
    :all_gaps => gaps.all_moved(passes)
    :gap(index) => gaps.one_moved(passes, index)
    :ropes(index) => @steps(passes, rope_changes(passes, index))
    :ratio(index) => @steps(passes, [:ratio(index)])
    :leap => leaps(passes).flat_map(change => @settings_for(passes, change))
  }
}

// Every other rope count for one pass, drawn by that pass. A higher ratio calls for a wider gap,
// and where notches are over a millimeter apart, the next may be much wider than it needs. So there
// each of the other passes is tried as the drawer too. Elsewhere, only a leap does that.
fn rope_changes(passes: Passes, index: Int) -> List<Change> {
  pass = passes[index]
  var drawers: List<Int> = [index]
  if pass.machine.notch_mm > 1 {
    for other in 0..passes.size {
      if other != index { drawers.push(other) }
    }
  }

  var changes = List<Change>()
  for count in 1..=pass.machine.capacity {
    if count == pass.ropes { continue }
    for drawer in drawers { changes.push(:ropes(index, count, drawer)) }
  }

  changes
}

// A pass that can't draw, or draws badly, can still combine ropes for another to draw. The rope
// between them is then several times as heavy, and no small step leads there. So once no step
// helps, leaps are tried however heavy they make it, and on any machine. They move the drawing or
// give a pass more ropes, and never just take ropes away.
fn leaps(passes: Passes) -> List<Change> {
  var changes = List<Change>()
  for index, pass in passes {
    changes.push(:ratio(index))
    for other in 0..passes.size {
      if other != index { changes.push(:ropes_taken_over(index, other)) }
      for count in pass.ropes + 1..=pass.machine.capacity {
        changes.push(:ropes(index, count, other))
      }
    }
  }

  changes
}

// Everything but a leap is a small step, so what these changes thicken too much is left out.
fn Goal.steps(self, passes: Passes, changes: [Change]) -> List<Passes> {
  changes.flat_map(change => {
    @settings_for(passes, change).filter(new => may_thicken(change) or not thickens(passes, new))
  })
}

// A step is let off where it has no choice. The weight calls for the fewest ropes, and a pass that
// draws its own ropes only thickens one where a ratio can't follow them.
fn may_thicken(change: Change) -> Bool {
  match change {
    :start_with_fewest_ropes => true
    :ropes(index, _, drawer) => drawer == index
    :start_with_same_ropes | :ratio(_) | :ropes_taken_over(_, _) => false
  }
}

// Whether a pass would deliver a rope that is much heavier than before, and than the carded one.
fn thickens(before: [Pass], new: [Pass]) -> Bool {
  for count in 1..new.size {
    was = max(aim.yarn_tex(1.0, before[..count]), 1.0)
    if aim.yarn_tex(1.0, new[..count]) > was * most_thickening { return true }
  }

  false
}

fn Goal.settings_for(self, passes: Passes, change: Change) -> List<Passes> {
  match change {
    :start_with_fewest_ropes => @with_fewest_ropes(passes)
    :start_with_same_ropes => @with_same_ropes(passes)
    :ratio(index) => @with_other_ratio(passes, index)
    :ropes(index, count, drawer) => @with_ropes_drawn_by(passes, index, count, drawer)
    :ropes_taken_over(index, from) => @with_ropes_taken_over(passes, index, from)
  }
}

fn ratios_of(passes: [Pass]) -> List<F64> { passes.map(pass => F64(pass.ratio)) }

// Returns none if no ratios give the target with these ropes.
fn Goal.share_out(self, passes: Passes, wanted: [F64]) -> Passes? {
  if not @reach.allows(passes.map(pass => pass.ropes), @target) { return none }
  aim.share_out(@fed_tex, passes, wanted, @target)
}

fn Goal.with_gentle_gaps(self, take passes: Passes, ropes: [RopeCount]) -> Passes {
  for index, edit pass in passes {
    pass = Pass { ..pass, gap_mm: gaps.widest_useful(pass, @longest_mm), ropes: ropes[index] }
  }

  passes
}

// Ratios at which each pass stretches the longest fiber as far as the others do. A pass whose gap
// clears that fiber gets all the drawing that it can do.
fn Goal.gentlest_ratios(self, passes: [Pass]) -> List<F64> {
  passes.map(pass => 1.0 + F64(pass.gap_mm) / max(@longest_mm - F64(pass.gap_mm), 0.001))
}

// Each pass changes the rope's weight by the same factor, as far as it can.
fn Goal.share_evenly(self, passes: Passes) -> Passes? {
  thinning = (@fed_tex / F64(@target)).pow(1.0 / F64(passes.size))
  @share_out(passes, passes.map(pass => F64(pass.ropes) * thinning))
}

// The setting that should break least: the fewest ropes, at gentle gaps and the gentlest ratios.
pub fn Goal.gentlest_start(self, passes: Passes) -> Passes {
  fewest = @with_gentle_gaps(passes, @fewest_ropes)
  @share_out(fewest, @gentlest_ratios(fewest)) else panic("the fewest ropes reach the target")
}

fn Goal.with_fewest_ropes(self, passes: Passes) -> List<Passes> {
  gentlest = @gentlest_start(passes)
  [some(gentlest), @share_evenly(gentlest)].filter_map(start => start)
}

// These ropes at gentle gaps, and then this very setting with its ratios corrected.
fn Goal.with_same_ropes(self, passes: Passes) -> List<Passes> {
  gentle = @with_gentle_gaps(passes, passes.map(pass => pass.ropes))
  [@share_evenly(gentle), @share_out(passes, ratios_of(passes))].filter_map(start => start)
}

// The fewest ropes need least of the sample if they're drawn as early as can be, in narrow gaps.
pub fn Goal.starts_for_a_short_sample(self, passes: Passes) -> List<Passes> {
  wanted = List.filled_by(passes.size, index => 1.0 + F64.pow(0.001, F64(index)))
  drawn_early = @share_out(@gentlest_start(passes), wanted) else return []
  gaps.alike(drawn_early)
}

// The new setting at the old gaps, and at the gaps where its ratios should break as much as before.
fn Goal.with_matching_gaps(self, before: [Pass], new: Passes?) -> List<Passes> {
  unmatched = new else return []
  var matched: Passes = copy unmatched
  for index, edit pass in matched {
    if pass.ratio == before[index].ratio { continue }
    matching = gaps.matching(before[index], F64(pass.ratio))
    pass.gap_mm = min(matching, gaps.widest_useful(pass, @longest_mm))
  }

  [unmatched, matched]
}

// The drawer's ratio follows the ropes at `index`, and the other passes make up what it can't.
fn Goal.with_ropes_drawn_by(
  self,
  passes: Passes,
  index: Int,
  ropes: RopeCount,
  drawer: Int,
) -> List<Passes> {
  var changed: Passes = copy passes, wanted = ratios_of(passes)
  changed[index].ropes = ropes
  wanted[drawer] *= F64(ropes) / F64(passes[index].ropes)
  @with_matching_gaps(passes, @share_out(changed, wanted))
}

fn Goal.with_other_ratio(self, passes: Passes, index: Int) -> List<Passes> {
  drawing_changes.flat_map(change => {
    var wanted = ratios_of(passes)

    // A pass that hardly draws has to be able to start.
    excess = wanted[index] - 1.0
    wanted[index] = 1.0 + change * (if change > 1.0 { max(excess, 0.25) } else { excess })
    @with_matching_gaps(passes, @share_out(passes, wanted))
  })
}

// The pass at `index` combines more ropes in place of another, so the drawing stays much the same.
fn Goal.with_ropes_taken_over(self, passes: Passes, index: Int, from: Int) -> List<Passes> {
  var settings = List<Passes>()
  for fewer in 1..passes[from].ropes {
    more = (passes[index].ropes * passes[from].ropes).ceil_div(fewer)
    if more > passes[index].machine.capacity { continue }
    var changed: Passes = copy passes
    changed[from].ropes = fewer
    changed[index].ropes = more
    settings.append(@with_matching_gaps(passes, @share_out(changed, ratios_of(passes))))
  }

  settings
}
