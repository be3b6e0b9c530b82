// Looks for the gaps and ropes to recommend, which are those that make the most even yarn. There
// are far too many to try them all, so it picks a good start, and then changes one thing at a time
// for as long as that helps.
import parallel
import ./advice { Advice, is_run_of }
import ./gaps
import ./line { Sample }
import ./mill { Hundredths, Mill, Pass, Passes }
import ./rope { mm }
import ./scoring { Bar, Score, cv_of }

// The widest gap and the lowest ratio break the fewest fibers.
fn gentlest(pass: Pass) -> Pass {
  claim terminates
  claim advice.adjust(pass, result.gap_mm, result.ropes) == result

  var ropes = 1
  loop {
    invariant 1 <= ropes <= pass.ropes
    decreases pass.ropes - ropes

    if advice.adjust(pass, pass.machine.widest_notch(), ropes) is some(found) { return found }
    ropes += 1
  }
}

fn starts(passes: Passes) -> List<Passes> {
  gaps.alike(passes) + [passes.map(pass => gentlest(pass))]
}

// A kind of change, to one pass by its index or to all of them.
type Adjustment = all_gaps | gap(Int) | ropes(Int)

// The ratio is worked out from the `entered` pass, so that roundings don't add up along the search.
fn with_ropes_adjusted(passes: Passes, index: Int, entered: Pass, longest_mm: F64) -> List<Passes> {
  pass = passes[index]
  var settings = List<Passes>()
  for ropes in 1..=pass.machine.capacity {
    if ropes == pass.ropes { continue }
    new_ratio = F64(pass.ratio) * F64(ropes) / F64(pass.ropes)
    for gap_mm in [
      pass.gap_mm,
      gaps.matching(pass, new_ratio),
      gaps.widest_useful(pass, longest_mm),
    ] {
      adjusted = advice.adjust(entered, gap_mm, ropes) else continue
      var setting: Passes = copy passes
      setting[index] = adjusted
      settings.push(setting)
    }
  }

  settings
}

fn neighbors(
  entered: Passes,
  passes: Passes,
  adjustment: Adjustment,
  longest_mm: F64,
) -> List<Passes> {
  match adjustment {
    :all_gaps => gaps.all_moved(passes)
    :gap(index) => gaps.one_moved(passes, index)
    :ropes(index) => with_ropes_adjusted(passes, index, entered[index], longest_mm)
  }
}

pub type Search {
  mill: Mill,
  samples: [Sample; 2],
  seen: Set<Passes> = Set(),
  scores: List<Score> = [],
  passed_over: List<line.Stop> = [],  // why, for each setting that the sample doesn't suit
  pub readonly best: Advice? = none,
}
  claim if @best is some(found) {
    found.current == @mill.passes and found.limit == @mill.max_breaks_percent
  }
  claim if @best is some(found) {
    is_run_of(found.run, @samples[0]) and is_run_of(found.check, @samples[1])
  }

// How many settings made yarn.
pub fn Search.tried(self) -> Int { @scores.size }

// The breakage on each sample of the setting that broke least on the first.
pub fn Search.least_breaks(self) -> List<Hundredths> {
  least = @scores.min_by(score => score.breaks_percent) else panic("the present setting made yarn")
  @samples.map(sample => line.run(sample, least.passes).breaks_percent())
}

type Outcome = scored(Score) | no_yarn | passed_over(line.Stop)

fn score(sample: Sample, passes: Passes) -> Outcome {
  tried = advice.run_if_it_makes_yarn(sample, passes) catch stop { return :passed_over(stop) }
  run = tried else return :no_yarn
  :scored(Score(passes, run))
}

// Tries the settings that are new, and returns true if one of them is better than the best so far.
fn Search.consider(edit self, settings: [Passes]) -> Bool {
  claim identical(@mill, old @mill) and identical(@samples, old @samples)

  // A setting is only given up for one that is clearly more even, and more even on both samples.
  claim if succeeds and old @best is some(was) {
    @best is some(now)
      and if result {
        cv_of(now.run) < cv_of(was.run) * 0.995 and cv_of(now.check) < cv_of(was.check)
      } else {
        identical(now, was)
      }
  }

  var fresh = List<Passes>()
  for passes in settings {
    if @seen.add(passes) { fresh.push(passes) }
  }

  var scores = List<Score>()
  for outcome in parallel.map(fresh, passes => score(@samples[0], passes)) {
    match outcome {
      :scored(scored) => scores.push(scored)
      :passed_over(stop) => @passed_over.push(stop)
      :no_yarn => {}
    }
  }

  @scores.extend(scores)

  bar = @best.map(best => Bar.set_by(best.run, best.check)) else Bar.open()
  for scored in bar.promising(scores, @mill.max_breaks_percent) {
    verdict = advice.approve(@mill, @samples, scored.passes) catch line.Stop(_) { continue }
    approved = verdict else continue
    if bar.is_cleared_by(approved.run, approved.check) {
      @best = approved
      return true
    }
  }

  false
}

// Tries each kind of change once, and returns true if any helped. The last pass goes first, since
// no later one evens out its clumps.
fn Search.improve(edit self) -> Bool {
  claim identical(@mill, old @mill) and identical(@samples, old @samples)

  var adjustments: List<Adjustment> = [:all_gaps]
  for index in reverse 0..@mill.passes.size { adjustments.extend([:ropes(index), :gap(index)]) }

  longest_mm = F64(@samples[0].rope.longest_fiber()) / F64(mm)
  var has_improved = false
  for adjustment in adjustments {
    best = @best else return false
    if @consider(neighbors(@mill.passes, best.run.passes(), adjustment, longest_mm)) {
      has_improved = true
    }
  }

  has_improved
}

// Whichever way the search goes, it needs its starts and each rope count of the first pass. A
// sample that is too short for those is refused, and any other setting is just passed over.
fn Search.check_sample_length(self) {
  if @passed_over.first() is some(stop) { fail stop }
  if @best is none { return }

  first = @mill.passes[0]
  longest = @samples[0].rope.longest_fiber()
  for ropes in 1..=first.machine.capacity {
    pass = advice.adjust(first, first.machine.min_gap_mm, ropes) else continue
    @samples[0].check_length([], pass, longest)
  }
}

pub fn search(mill: Mill, sample: Sample, check_sample: Sample) -> Search {
  claim if succeeds and result.best is some(found) {
    found.run.is_within(mill.max_breaks_percent) and found.check.is_within(mill.max_breaks_percent)
  }

  claim if succeeds and result.best is some(found) {
    found.current == mill.passes and found.limit == mill.max_breaks_percent
  }

  claim if succeeds and result.best is some(found) {
    every index, stage in found.run.stages { advice.can_replace(stage.pass, mill.passes[index]) }
  }

  claim if succeeds and result.best is some(found) {
    is_run_of(found.run, sample) and is_run_of(found.check, check_sample)
  }

  // It doesn't stop while a change still helps.
  claim if succeeds { last Search.improve returned false }

  var state = Search { mill, samples: [sample, check_sample] }

  // The operator's own setting goes first, so that it stays unless another is clearly better.
  _ = state.consider([mill.passes])
  _ = state.consider(starts(mill.passes))
  state.check_sample_length()
  while state.improve() {}
  state
}
