// How both searches tell whether one setting is better than another.
import ./line { Run }
import ./mill { Hundredths, Passes, Percent }

// A smaller gain in CV is mostly the luck of the sample, and not worth resetting a machine for.
const least_gain = 0.005

// What a search aims at is the yarn that leaves the last pass.
pub fn cv_of(run: Run) -> F64 {
  claim run.stages.last() is some(last) and identical(result, last.evenness.cv_percent)

  run.yarn().evenness.cv_percent
}

// A setting, and what is expected of it from a run of the first sample.
pub data Score { passes: Passes, cv_percent: F64, breaks_percent: Hundredths }

pub fn Score.new(passes: Passes, run: Run) -> Score {
  Score { passes, cv_percent: cv_of(run), breaks_percent: run.breaks_percent() }
}

// The CV that a setting has to get under on each sample, to take the place of the best so far.
pub type Bar { run_cv: F64, check_cv: F64 }

// Until there is a best setting, any yarn is even enough.
pub fn Bar.open() -> Bar { Bar { run_cv: F64.infinity(), check_cv: F64.infinity() } }

// A setting has to be clearly more even than this one on the first sample, and more even on the
// second too.
pub fn Bar.set_by(run: Run, check: Run) -> Bar {
  Bar { run_cv: cv_of(run) * (1.0 - least_gain), check_cv: cv_of(check) }
}

pub fn Bar.is_cleared_by(self, run: Run, check: Run) -> Bool {
  cv_of(run) < @run_cv and cv_of(check) < @check_cv
}

// The settings that are worth running on the second sample, with the most even first.
pub fn Bar.promising(self, scores: [Score], limit: Percent) -> List<Score> {
  scores
    .filter(score => score.cv_percent < @run_cv and score.breaks_percent <= limit)
    .sorted_by(score => score.cv_percent)
}
