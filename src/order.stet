// Decides which settings may fill an order. The planner only proposes them, and can't approve one.
import parallel
import ./advice { is_run_of }
import ./aim { Tex }
import ./line { Run, Sample }
import ./mill { Mill, Pass, Passes, is_notch }

// A finer yarn can't be spun.
pub const least_fibers_across = 40.0

// How far the yarn may be from the ordered weight.
pub const tolerance_percent = 2.0

// The ratios usually settle after one correction, but may flip between two neighbors forever.
const max_corrections = 10

// What one setting makes of each sample.
pub type Trial { pub readonly run: Run, pub readonly check: Run }
  claim @check.passes() == @run.passes()

pub spec fn Trial.is_of(self, samples: [Sample; 2]) -> Bool {
  is_run_of(@run, samples[0]) and is_run_of(@check, samples[1])
}

fn run_on_both(samples: [Sample; 2], passes: Passes) -> Trial {
  claim if succeeds { result.is_of(samples) and result.run.passes() == passes }
  claim if line.run(samples[0], passes) returns _ and line.run(samples[1], passes) returns _ {
    succeeds
  }

  runs = parallel.map(samples, sample => line.run(sample, passes))
  Trial { run: runs[0], check: runs[1] }
}

fn miss(mill: Mill, run: Run, target: Tex) -> F64 {
  aim.miss(aim.fed_tex_of(mill, run.kept_share()), run.passes(), target)
}

// The passes run on both samples, and no ratio could move a hundredth to come nearer.
pub spec fn is_aimed(mill: Mill, samples: [Sample; 2], passes: Passes, target: Tex) -> Bool {
  line.run(samples[0], passes) returns run
    and line.run(samples[1], passes) returns _
    and aim.is_nearest(aim.fed_tex_of(mill, run.kept_share()), passes, target)
}

// Tries the passes, with their ratios corrected for the short waste that they make of the first
// sample. Other ratios break other fibers, so a correction can overshoot, and the later ones are
// then halved.
pub fn try_aimed(mill: Mill, samples: [Sample; 2], passes: Passes, target: Tex) -> Trial {
  claim if succeeds { result.is_of(samples) }

  // Ratios that are as near as can be are left alone.
  claim if is_aimed(mill, samples, passes, target) { succeeds and result.run.passes() == passes }

  var aimed: Passes = copy passes, closest: Trial? = none
  var assumed_share = 1.0, last_error = 0.0, gain = 1.0
  for corrections in 0..=max_corrections {
    invariant if is_aimed(mill, samples, passes, target) { corrections == 0 and aimed == passes }

    trial = run_on_both(samples, aimed)
    kept_share = trial.run.kept_share()
    if aim.is_nearest(aim.fed_tex_of(mill, kept_share), aimed, target) { return trial }

    // Without short waste, only the very nearest ratios will do.
    to_beat = closest.map(other => miss(mill, other.run, target)) else F64.infinity()
    if kept_share < 1.0 and miss(mill, trial.run, target) < to_beat { closest = trial }

    error = kept_share - assumed_share
    if error * last_error < 0.0 { gain /= 2.0 }
    last_error = error
    assumed_share += gain * error
    aimed = aim.correct(aim.fed_tex_of(mill, assumed_share), aimed, target)
  }

  closest else panic("with no short waste, one correction is enough")
}

fn is_on_weight(run: Run, target: Tex) -> Bool {
  100.0 * (run.yarn().evenness.mean_tex - F64(target)).abs() <= tolerance_percent * F64(target)
}

fn can_be_spun(run: Run) -> Bool { run.yarn().evenness.fibers_across >= least_fibers_across }

spec fn fits(new: Pass, now: Pass) -> Bool {
  new.machine == now.machine
    and 1 <= new.ropes <= now.machine.capacity
    and now.machine.min_gap_mm <= new.gap_mm <= now.machine.max_gap_mm
    and is_notch(new.gap_mm, now.machine)
    and 100 <= new.ratio.units <= now.machine.max_ratio.units
}

// The run is on the mill's own machines and within its limit, and its yarn is the one that was
// ordered.
pub spec fn fills_order(run: Run, mill: Mill, target: Tex) -> Bool {
  yarn = run.stages[run.stages.size - 1].evenness
  run.stages.size == mill.passes.size
    and every index, stage in run.stages { fits(stage.pass, mill.passes[index]) }
    and run.is_within(mill.max_breaks_percent)
    and 100.0 * (yarn.mean_tex - F64(target)).abs() <= 2.0 * F64(target)
    and yarn.fibers_across >= 40.0
}

fn is_acceptable(run: Run, mill: Mill, target: Tex) -> Bool {
  claim result == fills_order(run, mill, target)

  if run.stages.size != mill.passes.size { return false }
  for index, stage in run.stages {
    if stage.pass.machine != mill.passes[index].machine { return false }
  }

  run.is_within(mill.max_breaks_percent) and is_on_weight(run, target) and can_be_spun(run)
}

// A setting that has filled an order on two separate samples.
pub type Approved { pub readonly mill: Mill, pub readonly target: Tex, pub readonly trial: Trial }
  claim fills_order(@trial.run, @mill, @target) and fills_order(@trial.check, @mill, @target)

pub fn approve(mill: Mill, target: Tex, trial: Trial) -> Approved? {
  claim (result is not none)
    == (fills_order(trial.run, mill, target) and fills_order(trial.check, mill, target))
  claim if result is some(found) {
    found.mill == mill and found.target == target and identical(found.trial, trial)
  }

  if not is_acceptable(trial.run, mill, target) { return none }
  if not is_acceptable(trial.check, mill, target) { return none }
  Approved { mill, target, trial }
}
