// Looks for the setting that makes the most even yarn of an ordered weight. From the best of a few
// starts, it takes small steps for as long as they help, and then tries leaps, which change several
// things at once. Until some setting has been approved, what helps is breaking fewer fibers.
import parallel
import ./aim { Tex, fed_tex_of }
import ./line { Run, Sample }
import ./mill { Hundredths, Mill, Pass, Passes }
import ./order { Approved, fills_order, least_fibers_across }
import ./proposals { Goal, Move }
import ./reach { Reach }
import ./rollers { shortest_kept }
import ./rope { mm }
import ./scoring { Bar, Score }

// Why an order can't be made. A pair of figures has one for each sample.
pub type Refusal =
  | out_of_reach(target: Tex, reach: Reach)
  | too_fine(fibers_across: F64)
  | too_many_breaks(limit: Hundredths, least: [Hundredths; 2])
  | off_weight(target: Tex, tex: [F64; 2])

// The part of a sample that is long enough to stay in the rope, whatever the setting.
type Usable { share: F64, fiber_tex: F64, longest_mm: F64 }

fn Usable.new(sample: Sample) -> Usable {
  var weight = 0, length = 0, longest = 0
  for fiber in sample.rope.fibers {
    if fiber.length < shortest_kept { continue }
    weight += fiber.weight()
    length += fiber.length
    longest = max(longest, fiber.length)
  }

  if weight == 0 { fail line.Stop.nothing_left(1) }
  Usable {
    share: F64(weight) / F64(sample.rope.fibers.sum(fiber => fiber.weight())),
    fiber_tex: F64(weight) / F64(length) / 1000.0,
    longest_mm: F64(longest) / F64(mm),
  }
}

// The highest ratios may break fibers even at the widest notches, and the lost pieces make the yarn
// lighter still. That run can be slow, so it's only made if the target isn't reached without it.
fn reach_of(mill: Mill, sample: Sample, fed_tex: F64, target: Tex) -> Reach {
  unbroken = Reach(mill.passes, fed_tex, fed_tex)
  if unbroken.fewest_ropes(mill.passes, target) is not none { return unbroken }

  lightest = mill.passes.map(pass => {
    Pass { ..pass, gap_mm: pass.machine.widest_notch(), ratio: pass.machine.max_ratio, ropes: 1 }
  })

  // The sample doesn't have to suit a yarn that wasn't ordered.
  run = line.run(sample, lightest) catch line.Stop(_) { return unbroken }
  if run.ledger.breaks == 0 { return unbroken }
  Reach(mill.passes, min(fed_tex_of(mill, run.kept_share()), fed_tex), fed_tex)
}

// Refuses an order that arithmetic rules out, before any search.
fn goal_for(mill: Mill, sample: Sample, target: Tex) -> Goal {
  claim if succeeds { result.target == target }
  claim never fails Refusal.too_many_breaks(_, _)

  usable = Usable(sample)
  fed_tex = fed_tex_of(mill, usable.share)
  reach = reach_of(mill, sample, fed_tex, target)
  fewest_ropes = reach.fewest_ropes(mill.passes, target)
    else fail Refusal.out_of_reach(target, reach.with_any_ropes(mill.passes))

  fibers_across = F64(target) / usable.fiber_tex
  if fibers_across < least_fibers_across { fail Refusal.too_fine(fibers_across) }

  Goal { target, reach, fewest_ropes, fed_tex, longest_mm: usable.longest_mm }
}

// What is remembered of a setting that was tried on both samples.
type Tried {
  passes: Passes,
  kept_share: F64,
  breaks_percent: [Hundredths; 2],
  tex: [F64; 2],
  fibers_across: F64,  // on the sample that has fewer
}

fn Tried.new(run: Run, check: Run) -> Tried {
  Tried {
    passes: run.passes(),
    kept_share: run.kept_share(),
    breaks_percent: [run.breaks_percent(), check.breaks_percent()],
    tex: [run.yarn().evenness.mean_tex, check.yarn().evenness.mean_tex],
    fibers_across: min(run.yarn().evenness.fibers_across, check.yarn().evenness.fibers_across),
  }
}

fn Tried.most_breaks(self) -> Hundredths { max(@breaks_percent[0], @breaks_percent[1]) }

fn too_fine(tried: [Tried]) -> Refusal? {
  most = try tried.max_by(one => one.fibers_across)
  if most.fibers_across < least_fibers_across { :too_fine(most.fibers_across) } else { none }
}

// The first reason why none of these settings was approved.
fn refusal(tried: [Tried], limit: Hundredths, target: Tex) -> Refusal {
  gentle = tried.filter(one => one.most_breaks() <= limit)
  if (too_fine(tried) else too_fine(gentle)) is some(reason) { return reason }

  closest =
    gentle.min_by(one => max((one.tex[0] - F64(target)).abs(), (one.tex[1] - F64(target)).abs()))
  if closest is some(one) { return :off_weight(target, one.tex) }

  least = [0, 1].map(number => {
    tried.map(one => one.breaks_percent[number]).min() else panic("a start was tried")
  })

  :too_many_breaks(limit, [least[0], least[1]])
}

// The score is for the passes once they're corrected for the short waste of this run. Returns none
// if the sample can't be followed through them.
fn score(mill: Mill, sample: Sample, passes: Passes, target: Tex) -> Score? {
  run = line.run(sample, passes) catch line.Stop(_) { return none }
  Score(aim.correct(fed_tex_of(mill, run.kept_share()), passes, target), run)
}

type Planner {
  mill: Mill,
  samples: [Sample; 2],
  goal: Goal,
  seen: Set<Passes> = Set(),
  tried: List<Tried> = [],
  best: Approved? = none,
}
  claim if @best is some(found) {
    found.mill == @mill and found.target == @goal.target and found.trial.is_of(@samples)
  }

// It has the same job, and still has a setting if it had one.
spec fn Planner.follows(self, other: Planner) -> Bool {
  identical(@mill, other.mill)
    and identical(@samples, other.samples)
    and @goal.target == other.goal.target
    and (@best is not none or other.best is none)
}

// The setting that changes are made to: the best so far, or else the gentlest of any that ran.
fn Planner.leader(self) -> Tried? {
  if @best is some(best) { return Tried(best.trial.run, best.trial.check) }
  @tried.min_by(one => one.most_breaks())
}

fn Planner.bar(self) -> Bar {
  @best.map(best => Bar.set_by(best.trial.run, best.trial.check)) else Bar.open()
}

// Tries a setting on both samples, and returns true if it's the new best. One that can't be run is
// passed over.
fn Planner.put_on_trial(edit self, passes: Passes) -> Bool {
  claim @follows(old self)

  trial = order.try_aimed(@mill, @samples, passes, @goal.target) catch line.Stop(_) { return false }
  @tried.push(Tried(trial.run, trial.check))
  if not @bar().is_cleared_by(trial.run, trial.check) { return false }
  approved = order.approve(@mill, @goal.target, trial) else return false
  @best = approved
  true
}

// Runs the new settings on the first sample, and tries the promising ones on both.
fn Planner.consider(edit self, settings: [Passes]) {
  claim @follows(old self)

  var fresh = List<Passes>()
  for passes in settings {
    if @seen.add(passes) { fresh.push(passes) }
  }

  scores = parallel
    .map(fresh, passes => score(@mill, @samples[0], passes, @goal.target))
    .filter_map(found => found)
  limit = @mill.max_breaks_percent
  for scored in @bar().promising(scores, limit) {
    if @put_on_trial(scored.passes) { return }
  }

  gentlest = scores.min_by(scored => scored.breaks_percent) else return
  if @best is none and gentlest.breaks_percent > limit { _ = @put_on_trial(gentlest.passes) }
}

// Where a hundredth of a ratio decides the breakage, ratios that are worked out afresh can all miss
// the operator's own. It's left out of `tried`, since its ropes may be wrong for the weight.
fn Planner.fall_back_on_present(edit self) {
  proved require @best is none
  claim @follows(old self)
  claim if is_made_now(@mill, @samples, @goal.target) { @best is not none }

  trial = order.try_aimed(@mill, @samples, @mill.passes, @goal.target) catch line.Stop(_) { return }
  @best = order.approve(@mill, @goal.target, trial)
}

fn Planner.make(edit self, move: Move) {
  claim @follows(old self)

  leader = @leader() else return
  goal = Goal { ..@goal, fed_tex: fed_tex_of(@mill, leader.kept_share) }
  @consider(goal.neighbors(leader.passes, move))
}

// Finds a setting to improve on. Each of the two fallbacks only runs if what came before it failed.
fn Planner.start(edit self) {
  claim @follows(old self)
  claim if is_made_now(@mill, @samples, @goal.target) { @best is not none }

  @consider(@goal.starts(@mill.passes))
  if @best is none { @fall_back_on_present() }
  if @leader() is none { @consider(@goal.starts_for_a_short_sample(@mill.passes)) }
  @make(:like_gaps)
}

// Tries each kind of change once, and returns true if any helped. The last pass goes first, since
// no later one evens out its clumps.
fn Planner.improve(edit self) -> Bool {
  claim @follows(old self)

  before = @leader()?.passes
  for index in reverse 0..@mill.passes.size {
    for move in [Move.ratio(index), :ropes(index), :gap(index)] { @make(move) }
  }

  @make(:all_gaps)

  // There are many leaps, so they wait until nothing else helps.
  if @leader()?.passes == before { @make(:leap) }
  @leader()?.passes != before
}

// With nothing approved, the gentlest start decides what is to blame. If the sample can't be
// followed even through that, it's the sample that is refused, by a `line.Stop`. Otherwise it's the
// order, unless that start turns out to fill it.
fn Planner.gentlest_or_refusal(self) -> Approved fails line.Stop | Refusal {
  target = @goal.target
  trial = order.try_aimed(@mill, @samples, @goal.gentlest_start(@mill.passes), target)
  if order.approve(@mill, target, trial) is some(approved) { return approved }
  fail refusal(@tried + [Tried(trial.run, trial.check)], @mill.max_breaks_percent, target)
}

// The operator's own setting fills the order on both samples, and no ratio could come nearer.
spec fn is_made_now(mill: Mill, samples: [Sample; 2], target: Tex) -> Bool {
  line.run(samples[0], mill.passes) returns run
    and line.run(samples[1], mill.passes) returns check
    and fills_order(run, mill, target)
    and fills_order(check, mill, target)
    and order.is_aimed(mill, samples, mill.passes, target)
}

pub fn plan(mill: Mill, samples: [Sample; 2], target: Tex) -> Approved {
  claim if succeeds {
    result.mill == mill and result.target == target and result.trial.is_of(samples)
  }

  claim if succeeds {
    fills_order(result.trial.run, mill, target) and fills_order(result.trial.check, mill, target)
  }

  // The yarn that the operator makes today is never refused for breakage.
  claim if fails Refusal.too_many_breaks(_, _) { not is_made_now(mill, samples, target) }

  var planner = Planner { mill, samples, goal: goal_for(mill, samples[0], target) }
  planner.start()
  while planner.improve() {}
  planner.best else planner.gentlest_or_refusal()
}
