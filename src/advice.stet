// Decides what may be recommended. The search only proposes settings, and can't make an Advice.
import parallel
import ./line { Run, Sample }
import ./mill { Mill, Pass, Passes, Percent, Ratio, is_notch }

// Returns the operator's pass with this gap and ropes, or none if its machine can't take them. The
// ratio follows the ropes, to the nearest hundredth, so that the pass delivers the same weight.
pub fn adjust(pass: Pass, gap_mm: Int, ropes: Int) -> Pass? {
  claim if result is some(new) {
    new.machine == pass.machine and new.gap_mm == gap_mm and new.ropes == ropes
  }

  claim if result is some(new) { can_replace(new, pass) }
  claim if gap_mm == pass.gap_mm and ropes == pass.ropes { result == pass }

  // No setting is passed over if the machine can take it, and the ratio that it calls for.
  claim if 1 <= ropes <= pass.machine.capacity
      and is_notch(gap_mm, pass.machine)
      and 100 * pass.ropes
        <= pass.ratio.units * ropes
        <= pass.machine.max_ratio.units * pass.ropes {
    result is not none
  }

  machine = pass.machine
  if not (1 <= ropes <= machine.capacity) { return none }
  if not machine.has_notch_at(gap_mm) { return none }

  hundredths = (2 * pass.ratio.units * ropes + pass.ropes) / (2 * pass.ropes)
  if not (100 <= hundredths <= machine.max_ratio.units) { return none }
  Pass { gap_mm, ratio: Ratio.units(hundredths), ropes, machine }
}

// `new` is on the operator's own machine, which can be set to it. What it then delivers, which goes
// by ropes over ratio, is within half a percent of the weight that it delivers now.
pub spec fn can_replace(new: Pass, now: Pass) -> Bool {
  new.machine == now.machine
    and 1 <= new.ropes <= now.machine.capacity
    and now.machine.min_gap_mm <= new.gap_mm <= now.machine.max_gap_mm
    and is_notch(new.gap_mm, now.machine)
    and 100 <= new.ratio.units <= now.machine.max_ratio.units
    and 200 * (new.ropes * now.ratio.units - now.ropes * new.ratio.units).abs()
      <= now.ropes * new.ratio.units
}

// Only the gaps and ropes are taken from `proposed`, so that a search can't change the weight.
fn adjust_all(passes: Passes, proposed: [Pass]) -> Passes? {
  require proposed.size == passes.size
  claim if result is some(adjusted) {
    adjusted.size == passes.size
      and every index, new in adjusted { can_replace(new, passes[index]) }
  }

  claim if result is some(adjusted) {
    every index, new in adjusted {
      new.gap_mm == proposed[index].gap_mm and new.ropes == proposed[index].ropes
    }
  }

  var adjusted = List<Pass>()
  for index, pass in passes {
    adjusted.push(try adjust(pass, proposed[index].gap_mm, proposed[index].ropes))
  }

  adjusted
}

// This is just what the sample gives when it goes through the run's passes.
pub spec fn is_run_of(run: Run, sample: Sample) -> Bool {
  run.passes().size > 0 and line.run(sample, run.passes()) returns again and identical(run, again)
}

// Returns none if the passes make no yarn. A sample of the wrong length is still a failure, since
// that says nothing against the setting.
pub fn run_if_it_makes_yarn(sample: Sample, passes: Passes) -> Run? {
  claim if succeeds and result is some(run) { run.passes() == passes and is_run_of(run, sample) }

  line.run(sample, passes) catch line.Stop.nothing_left(_) { return none }
}

// A setting that has kept to the limit on two separate samples. The search picks whatever did best
// on the first, so it may have been lucky there.
pub type Advice {
  pub readonly current: List<Pass>,
  pub readonly limit: Percent,
  pub readonly run: Run,
  pub readonly check: Run,
}
  claim @run.is_within(@limit) and @check.is_within(@limit)
  claim @check.passes() == @run.passes()
  claim @run.stages.size == @current.size
  claim every index, stage in @run.stages { can_replace(stage.pass, @current[index]) }

// Runs a setting on both samples, and returns none unless it can be recommended.
pub fn approve(mill: Mill, samples: [Sample; 2], proposed: [Pass]) -> Advice? {
  require proposed.size == mill.passes.size
  claim if succeeds and result is some(advice) {
    advice.current == mill.passes and advice.limit == mill.max_breaks_percent
  }

  claim if succeeds and result is some(advice) {
    is_run_of(advice.run, samples[0]) and is_run_of(advice.check, samples[1])
  }

  passes = try adjust_all(mill.passes, proposed)
  runs = parallel.map(samples, sample => run_if_it_makes_yarn(sample, passes))
  run = try runs[0]
  check = try runs[1]
  limit = mill.max_breaks_percent
  if not (run.is_within(limit) and check.is_within(limit)) { return none }
  Advice { current: mill.passes, limit, run, check }
}
