// Looks for the gaps and ropes to recommend, which are those that make the most even yarn. There
// are far too many to try them all, so it picks a good start, and then changes one thing at a time
// for as long as that helps.
import parallel
import ./advice { Advice, Setting, is_run_of }
import ./line { Run, Sample }
import ./mill { Hundredths, Mill, Pass }
import ./rope { mm }

// A smaller gain in CV is mostly the luck of the sample, and not worth resetting a machine for.
pub const least_gain = 0.005

// Only used to propose gaps, each of which is then tried on the real fibers.
const weak_fiber_stretch = 0.3

const start_gap_count = 8
const gap_changes_mm = [-32, -16, -8, -4, -2, -1, 1, 2, 4, 8, 16, 32]
const stride_mm = 32

// A setting for each pass.
pub type Plan = List<Setting>

fn plan_of(passes: [Pass]) -> Plan {
  passes.map(pass => Setting { gap_mm: pass.gap_mm, ropes: pass.ropes })
}

// A change is rounded away from the present gap, so that it gets to the next notch however far off
// that is.
fn moved_gap(pass: Pass, change_mm: Int) -> Int {
  gap_mm = pass.gap_mm + change_mm
  if change_mm < 0 { pass.machine.round_down(gap_mm) } else { pass.machine.round_up(gap_mm) }
}

// The widest gap and the lowest ratio break the fewest fibers.
fn gentlest(pass: Pass) -> Setting {
  claim terminates
  claim advice.adjust(pass, result) is not none

  var setting = Setting { gap_mm: pass.machine.widest_notch(), ropes: 1 }
  while advice.adjust(pass, setting) is none {
    invariant setting.gap_mm == pass.machine.widest_notch() and 1 <= setting.ropes <= pass.ropes
    decreases pass.ropes - setting.ropes

    setting.ropes += 1
  }

  setting
}

// A fiber breaks in the narrowest gap that it meets, so the best gaps tend to be alike. Starting
// with them alike also keeps one pass from using up the whole limit.
pub fn with_like_gaps(passes: [Pass]) -> List<Plan> {
  low = passes.map(pass => Int(pass.machine.min_gap_mm)).min() else panic("there is a pass")
  high = passes.map(pass => Int(pass.machine.widest_notch())).max() else panic("there is a pass")
  List.filled_by(start_gap_count, rung => {
    gap_mm = low + (high - low) * rung / (start_gap_count - 1)
    passes.map(pass => Setting { gap_mm: pass.machine.round_up(gap_mm), ropes: pass.ropes })
  })
}

fn starts(passes: [Pass]) -> List<Plan> {
  with_like_gaps(passes) + [passes.map(pass => gentlest(pass))]
}

// A kind of change, to one pass by its index or to all of them.
type Adjustment = all_gaps | gap(Int) | ropes(Int)

// The starts can miss the few gaps that suit the fibers, and the wider ones all make much the
// same yarn, so small changes don't lead there. These reach every narrower notch, or one within a
// stride.
fn strides_down(passes: [Pass]) -> List<Int> {
  room_mm = passes.map(pass => pass.gap_mm - pass.machine.min_gap_mm).max() else 0
  List.filled_by(room_mm.ceil_div(stride_mm), count => -(count + 1) * stride_mm)
}

pub fn with_gaps_moved(passes: [Pass], from: Int, to: Int) -> List<Plan> {
  (gap_changes_mm[..] + strides_down(passes[from..to])).map(change => {
    var plan = plan_of(passes)
    for index in from..to { plan[index].gap_mm = moved_gap(passes[index], change) }
    plan
  })
}

// A higher ratio breaks more at the same gap. So at the limit, more ropes are of no use without a
// wider gap, and fewer allow a narrower one. This estimates the gap at which the same fibers break.
pub fn matching_gap(pass: Pass, new_ratio: F64) -> Int {
  ratio = F64(pass.ratio)
  if new_ratio <= 1.0 { return pass.machine.min_gap_mm }
  if ratio == 1.0 { return pass.machine.max_gap_mm }

  // The share of the longest unbroken fiber that the gap has to span.
  now = (ratio - 1.0) / (ratio - 1.0 + weak_fiber_stretch)
  new = (new_ratio - 1.0) / (new_ratio - 1.0 + weak_fiber_stretch)
  (F64(pass.gap_mm) * new / now).ceil()
    .to_int_clamped(pass.machine.min_gap_mm, pass.machine.max_gap_mm)
}

// No fiber breaks in a gap that clears the longest, and a wider one only makes clumps. Those would
// hide what more ropes can do.
pub fn widest_useful_gap(pass: Pass, longest_mm: F64) -> Int {
  machine = pass.machine
  machine.round_up(longest_mm.ceil().to_int_clamped(machine.min_gap_mm, machine.max_gap_mm))
}

fn with_ropes_adjusted(passes: [Pass], index: Int, longest_mm: F64) -> List<Plan> {
  pass = passes[index]
  var plans = List<Plan>()
  for ropes in 1..=pass.machine.capacity {
    if ropes == pass.ropes { continue }
    new_ratio = F64(pass.ratio) * F64(ropes) / F64(pass.ropes)
    matching = pass.machine.round_up(matching_gap(pass, new_ratio))
    for gap_mm in [pass.gap_mm, matching, widest_useful_gap(pass, longest_mm)] {
      var plan = plan_of(passes)
      plan[index] = Setting { gap_mm, ropes }
      plans.push(plan)
    }
  }

  plans
}

fn neighbors(passes: [Pass], adjustment: Adjustment, longest_mm: F64) -> List<Plan> {
  match adjustment {
    :all_gaps => with_gaps_moved(passes, 0, passes.size)
    :gap(index) => with_gaps_moved(passes, index, index + 1)
    :ropes(index) => with_ropes_adjusted(passes, index, longest_mm)
  }
}

// What the search aims at is the yarn that leaves the last pass.
pub fn cv_of(run: Run) -> F64 {
  claim run.stages.last() is some(last) and identical(result, last.evenness.cv_percent)

  run.yarn().evenness.cv_percent
}

// How a plan did on the first sample.
type Score { plan: Plan, cv_percent: F64, breaks_percent: Hundredths }

pub type Search {
  mill: Mill,
  samples: [Sample; 2],
  seen: Set<Plan> = Set(),
  scores: List<Score> = [],
  passed_over: List<line.Stop> = [],  // why, for each plan that the sample is the wrong length for
  pub readonly best: Advice? = none,
}
  claim if @best is some(found) {
    found.current == @mill.passes and found.limit == @mill.max_breaks_percent
  }
  claim if @best is some(found) {
    is_run_of(found.run, @samples[0]) and is_run_of(found.check, @samples[1])
  }

// How many settings made yarn.
pub fn Search.tried(self) -> Int { @scores.size }

// The breakage on each sample of the setting that broke least on the first.
pub fn Search.least_breaks(self) -> List<Hundredths> {
  least = @scores.min_by(score => score.breaks_percent) else panic("the present setting made yarn")
  passes = advice.adjust_all(@mill.passes, least.plan) else panic("it has been run")
  @samples.map(sample => line.run(sample, passes).breaks_percent())
}

type Outcome = scored(Score) | no_yarn | passed_over(line.Stop)

fn score(mill: Mill, sample: Sample, plan: Plan) -> Outcome {
  passes = advice.adjust_all(mill.passes, plan) else return :no_yarn
  tried = advice.run_if_it_makes_yarn(sample, passes) catch stop { return :passed_over(stop) }
  run = tried else return :no_yarn
  :scored(Score { plan, cv_percent: cv_of(run), breaks_percent: run.breaks_percent() })
}

// Tries the plans that are new, and returns true if one of them is better than the best so far.
fn Search.consider(edit self, plans: [Plan]) -> Bool {
  claim identical(@mill, old @mill) and identical(@samples, old @samples)

  // A setting is only given up for one that is clearly more even, and more even on both samples.
  claim if succeeds and old @best is some(was) {
    @best is some(now)
      and if result {
        cv_of(now.run) < cv_of(was.run) * 0.995 and cv_of(now.check) < cv_of(was.check)
      } else {
        identical(now, was)
      }
  }

  var fresh = List<Plan>()
  for plan in plans {
    if @seen.add(plan) { fresh.push(plan) }
  }

  var scores = List<Score>()
  for outcome in parallel.map(fresh, plan => score(@mill, @samples[0], plan)) {
    match outcome {
      :scored(scored) => scores.push(scored)
      :passed_over(stop) => @passed_over.push(stop)
      :no_yarn => {}
    }
  }

  @scores.extend(scores)

  (to_beat, check_to_beat) = match @best {
    some(best) => (cv_of(best.run) * (1.0 - least_gain), cv_of(best.check))
    none => (F64.infinity(), F64.infinity())
  }

  for scored in scores.sorted_by(scored => scored.cv_percent) {
    if scored.cv_percent >= to_beat or scored.breaks_percent > @mill.max_breaks_percent { continue }
    verdict = advice.approve(@mill, @samples, scored.plan) catch line.Stop(_) { continue }
    approved = verdict else continue
    if cv_of(approved.run) < to_beat and cv_of(approved.check) < check_to_beat {
      @best = approved
      return true
    }
  }

  false
}

// Tries each kind of change once, and returns true if any helped. The last pass goes first, since
// no later one evens out its clumps.
fn Search.improve(edit self) -> Bool {
  claim identical(@mill, old @mill) and identical(@samples, old @samples)

  var adjustments: List<Adjustment> = [:all_gaps]
  for index in reverse 0..@mill.passes.size { adjustments.extend([:ropes(index), :gap(index)]) }

  longest_mm = F64(@samples[0].rope.longest_fiber()) / F64(mm)
  var has_improved = false
  for adjustment in adjustments {
    best = @best else return false
    if @consider(neighbors(best.run.passes(), adjustment, longest_mm)) { has_improved = true }
  }

  has_improved
}

// Whichever way the search goes, it needs its starts and each rope count of the first pass. A
// sample that is too short for those is refused, and any other setting is just passed over.
fn Search.check_sample_length(self) {
  if @passed_over.first() is some(stop) { fail stop }
  if @best is none { return }

  first = @mill.passes[0]
  carded = @samples[0].rope
  for ropes in 1..=first.machine.capacity {
    pass = advice.adjust(first, Setting { gap_mm: first.machine.min_gap_mm, ropes }) else continue
    line.check_length(carded.length, carded.longest_fiber(), pass, 1)
  }
}

pub fn search(mill: Mill, sample: Sample, check_sample: Sample) -> Search {
  claim if succeeds and result.best is some(found) {
    found.run.is_within(mill.max_breaks_percent) and found.check.is_within(mill.max_breaks_percent)
  }

  claim if succeeds and result.best is some(found) {
    found.current == mill.passes and found.limit == mill.max_breaks_percent
  }

  claim if succeeds and result.best is some(found) {
    every index, stage in found.run.stages { advice.can_replace(stage.pass, mill.passes[index]) }
  }

  claim if succeeds and result.best is some(found) {
    is_run_of(found.run, sample) and is_run_of(found.check, check_sample)
  }

  // It doesn't stop while a change still helps.
  claim if succeeds { last Search.improve returned false }

  var state = Search { mill, samples: [sample, check_sample] }

  // The operator's own setting goes first, so that it stays unless another is clearly better.
  _ = state.consider([plan_of(mill.passes)])
  _ = state.consider(starts(mill.passes))
  state.check_sample_length()
  while state.improve() {}
  state
}
