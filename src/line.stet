// Follows a sample of carded rope through every pass of the line.
import random { Rng }
import ./carding
import ./evenness { Evenness }
import ./ledger { Ledger, is_balanced }
import ./mill { Hundredths, Mill, Pass, Passes, Percent }
import ./rollers
import ./rope { Rope, meter, mm }
import ./weights { Weights }

// Every centimeter of a drawn rope is kept in memory.
pub const max_length = 100_000 * meter

// Why a sample can't be followed to the end. Passes are numbered from 1.
pub type Stop =
  | too_short(pass: Int, length: Int, needed: Int)
  | too_long(pass: Int)
  | nothing_left(pass: Int)

// Fibers to try settings on. Each run of a sample begins with the same fibers and the same luck.
pub type Sample { pub readonly rope: Rope, rng: Rng }
  claim @rope.holds_its_fibers()

// One seed gives any number of independent samples.
pub fn Sample.new(mill: Mill, number: Int = 0) -> Sample {
  claim before random.stream(seed, index) { seed == mill.seed and index == number }

  var rng = random.stream(mill.seed, number)
  carded = carding.card(mill.rope, mill.lots, edit rng)
  Sample { rope: carded, rng }
}

// What one pass did.
pub type Stage {
  pub readonly pass: Pass,
  pub readonly ledger: Ledger,
  pub readonly weights: Weights,
  pub readonly breaks_percent: Hundredths,
  pub readonly evenness: Evenness,
}
  claim is_balanced(@ledger)
  claim @ledger.entered > @ledger.inside and @breaks_percent >= 0
  claim @ledger.breaks * 100_00 <= @breaks_percent.units * (@ledger.entered - @ledger.inside)
  claim @ledger.breaks * 100_00 > (@breaks_percent.units - 1) * (@ledger.entered - @ledger.inside)

pub type Run { pub readonly stages: List<Stage>, pub readonly ledger: Ledger }
  claim @stages.size > 0
  claim is_balanced(@ledger)

  // The line's account is that of its passes, each of which is fed what the last delivered.
  claim is_total_of(@ledger, @stages)
  claim every index in 1..@stages.size {
    @stages[index].ledger.entered == @stages[index - 1].ledger.delivered
  }

spec fn is_total_of(total: Ledger, stages: [Stage]) -> Bool {
  total.entered == (stages.first()?.ledger.entered else total.delivered)
    and total.delivered == (stages.last()?.ledger.delivered else total.entered)
    and total.breaks == stages.sum(stage => stage.ledger.breaks)
    and total.inside == stages.sum(stage => stage.ledger.inside)
    and total.short_waste == stages.sum(stage => stage.ledger.short_waste)
    and total.start_up_waste == stages.sum(stage => stage.ledger.start_up_waste)
}

pub fn Run.yarn(self) -> read Stage { @stages[@stages.size - 1] }

pub fn Run.passes(self) -> List<Pass> {
  claim result.size == @stages.size
    and every index, stage in @stages { result[index] == stage.pass }

  @stages.map(stage => stage.pass)
}

// The yarn, and what all the passes lost on the way to it.
pub fn Run.weights(self) -> Weights {
  Weights {
    delivered: @yarn().weights.delivered,
    inside: @stages.sum(stage => stage.weights.inside),
    short_waste: @stages.sum(stage => stage.weights.short_waste),
    start_up_waste: @stages.sum(stage => stage.weights.start_up_waste),
  }
}

// What short waste leaves of the yarn's weight to the meter. It's 1 if there is none.
pub fn Run.kept_share(self) -> F64 {
  var share = 1.0
  for stage in @stages { share *= stage.weights.kept_share() }
  share
}

pub fn Run.breaks_percent(self) -> Hundredths {
  claim result.units == @stages.sum(stage => stage.breaks_percent.units)

  @stages.sum(stage => stage.breaks_percent)
}

pub fn Run.is_within(self, limit: Percent) -> Bool {
  claim result == (@stages.sum(stage => stage.breaks_percent.units) <= limit.units)

  // However the passes are added up, none of them breaks more than the limit allows.
  claim if result {
    every stage in @stages {
      stage.ledger.breaks * 100_00 <= limit.units * stage.ledger.entered
    }
  }

  @breaks_percent() <= limit
}

// Refuses a sample that is too short for `pass`, which follows the `earlier` ones and is fed fibers
// of up to `longest`. If nothing breaks, this leaves each rope at least a quarter of itself to
// measure, after the start-up and the taper. Breaks lengthen the start-up, here and in the earlier
// passes, and that isn't held against the sample. So less may be left, or even nothing, which
// `run_pass` refuses.
pub fn Sample.check_length(self, earlier: [Pass], pass: Pass, longest: Int) {
  length = rollers.unbroken_length(@rope.length, earlier)
  needed = 4 * max(pass.gap_mm * mm, longest) * pass.ropes
  if length < needed { fail Stop.too_short(earlier.size + 1, length, needed) }
}

// Returns what the pass did, and the rope that it delivered.
fn run_pass(take fed: Rope, pass: Pass, number: Int, edit rng: Rng) -> (Stage, Rope) {
  proved require fed.holds_its_fibers()
  claim if succeeds { result.1.holds_its_fibers() }
  claim before rope.combine(divided, count) {
    divided == old fed and count == pass.ropes and 1 <= count <= pass.machine.capacity
  }

  claim before rollers.draw(given, _, _) { last rope.combine returned ropes and given == ropes }

  claim if succeeds {
    result.0.pass == pass
      and result.0.ledger.entered == old fed.fibers.size
      and result.0.ledger.delivered == result.1.fibers.size
  }

  // The stage tells of one trip through this pass's rollers, and the rope is what came out of them.
  claim before rollers.draw(_, setting, _) { setting == pass and not rollers.draw called }
  claim if succeeds {
    last rollers.draw returned out and result.0.ledger == out.ledger and result.1 == out.rope
  }

  combined = rope.combine(fed, pass.ropes)
  if combined.length * pass.ratio.units / 100 > max_length { fail Stop.too_long(number) }

  drawn = rollers.draw(combined, pass, edit rng)
  stage = Stage {
    pass,
    ledger: drawn.ledger,
    weights: drawn.weights,
    breaks_percent: drawn.ledger.breaks_percent() else fail Stop.nothing_left(number),
    evenness: evenness.measure(drawn.rope) else fail Stop.nothing_left(number),
  }

  (stage, take drawn.rope)
}

pub fn run(sample: Sample, passes: Passes) -> Run {
  claim if succeeds { result.ledger.entered == sample.rope.fibers.size }
  claim if succeeds { result.passes() == passes }

  // The first pass is fed the sample, and each later one the very rope that the last delivered.
  claim before run_pass(given, _, _, _) {
    if run_pass called {
      last run_pass returned out and given == out.1
    } else {
      given == sample.rope
    }
  }

  var fed = copy sample.rope, rng = copy sample.rng
  var stages = List<Stage>(), total = Ledger(fed.fibers.size)
  for index, pass in passes {
    invariant is_total_of(total, stages)
    invariant stages.size == index and every at, stage in stages { stage.pass == passes[at] }

    sample.check_length(passes[..index], pass, fed.longest_fiber())
    (stage, delivered) = run_pass(fed, pass, index + 1, edit rng)
    total = total.followed_by(stage.ledger)
    stages.push(stage)
    fed = delivered
  }

  Run { stages, ledger: total }
}
