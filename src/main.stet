import cli
import io
import json
import system
import ./advice { can_replace, is_run_of }
import ./carding
import ./chart
import ./line { Sample }
import ./mill { Mill }
import ./report
import ./rope { meter }
import ./search

// Follows alpaca fibers through a mill's rollers.
data Options {
  seed: Int?,  // draw other fibers than the file's seed does
  command: Command,
}

type Command =
  | example                               // print a mill file to start from
  | simulate(file: cli.FileOrDash, View)  // chart the yarn that the file's settings make
  | recommend(file: cli.FileOrDash)       // find the gaps and ropes that make the most even yarn
  | profile(file: cli.FileOrDash)         // print that yarn's weight at each centimeter, as CSV

type Meters = mill.Hundredths where it >= 0

data View {
  at: Meters?,  // show a close-up this many meters along, and not at the worst place
}

Options is cli.Cli { command as "COMMAND" }
View is cli.Cli { at as "--at METERS" }

// The claims on `recommend` are about every recommendation, since nothing else may word one.
claim never uses report.recommendation except [recommend]

data BeyondTheYarn { cuts: Int }
data Untried { stop: line.Stop }
data NoSetting { limit: mill.Percent, least_breaks: List<mill.Hundredths> }

fn read_mill(file: cli.FileOrDash, seed: Int?) -> Mill {
  var entered = mill.parse(io.reader_or_stdin(file.path()).read_all())
  if seed is some(chosen) { entered.seed = chosen }
  entered
}

fn simulate(entered: Mill, view: View) -> Text {
  claim before report.simulation(shown, limit, _) {
    shown.passes() == entered.passes
      and is_run_of(shown, Sample(entered, 0))
      and limit == entered.max_breaks_percent
  }

  outcome = line.run(Sample(entered), entered.passes)
  cuts = outcome.yarn().evenness.cuts.size
  close_up_at = view.at.map(meters => meters.units)  // A cut is a hundredth of a meter.
  if close_up_at is some(cut) and cut > cuts { fail BeyondTheYarn { cuts } }
  report.simulation(outcome, entered.max_breaks_percent, close_up_at)
}

fn recommend(entered: Mill) -> Text {
  claim before report.recommendation(_, _, found, _) {
    found.run.is_within(entered.max_breaks_percent)
      and found.check.is_within(entered.max_breaks_percent)
      and found.current == entered.passes
      and found.limit == entered.max_breaks_percent
  }

  claim before report.recommendation(_, _, found, _) {
    found.run.stages.size == entered.passes.size
      and every index, stage in found.run.stages { can_replace(stage.pass, entered.passes[index]) }
  }

  // The present and the recommended setting are compared on the fibers that `simulate` follows, and
  // each is checked on a second sample.
  claim before report.recommendation(present, present_check, found, _) {
    present.passes() == entered.passes
      and present_check.passes() == entered.passes
      and found.check.passes() == found.run.passes()
      and is_run_of(present, Sample(entered, 0))
      and is_run_of(present_check, Sample(entered, 1))
      and is_run_of(found.run, Sample(entered, 0))
      and is_run_of(found.check, Sample(entered, 1))
  }

  claim if succeeds { last report.recommendation returned text and result == text }

  sample = Sample(entered)
  now = line.run(sample, entered.passes)
  if Terminal.is_terminal(:error) { io.print_error("Trying settings, which may take a minute…") }
  check_sample = Sample(entered, 1)
  searched = search.search(entered, sample, check_sample) catch line.Stop(stop) {
    fail Untried { stop }
  }

  found = searched.best
    else fail NoSetting { limit: entered.max_breaks_percent, least_breaks: searched.least_breaks() }

  report.recommendation(now, line.run(check_sample, entered.passes), found, searched.tried())
}

fn profile(entered: Mill) -> Text {
  report.profile(line.run(Sample(entered), entered.passes).yarn().evenness)
}

// It has no clock and no chance but the seed's, so the same file and seed give the same answer.
fn run(options: Options) -> List<u8> uses files.read, Stdin, Stderr, Terminal {
  match options.command {
    :example => copy mill.example
    :simulate(file, view) => simulate(read_mill(file, options.seed), view).into_bytes()
    :recommend(file) => recommend(read_mill(file, options.seed)).into_bytes()
    :profile(file) => profile(read_mill(file, options.seed)).into_bytes()
  }
}

fn explain(stop: line.Stop) -> Text {
  match stop {
    :too_short(pass, length, needed) => {
      // They're rounded apart, so that they never look the same.
      gets = report.meters(length - length % (meter / 10))
      needs = report.meters(needed.round_up(meter / 10))
      "pass {pass} gets {gets} of rope and needs {needs}, so raise sample_m"
    }
    :too_long(pass) =>
      "pass {pass} would deliver over {report.meters(line.max_length)}, so lower sample_m"
    :nothing_left(pass) => "pass {pass} delivers nothing: the fibers are too short or too few"
  }
}

fn main() -> u8 {
  options = cli.read<Options>("rollers") catch e { return cli.report(e) }
  output = run(options) catch e {
    message = match e {
      io.Error(reason) => "{reason}"
      json.Error(reason) => "{reason}"
      carding.TooManyFibers(_) =>
        "the sample has over {carding.max_fibers.with_commas()} fibers, so lower sample_m"
      line.Stop(stop) => explain(stop)
      Untried(untried) => "a setting couldn't be tried: {explain(untried.stop)}"
      NoSetting(found) => "no setting kept to the breakage limit of {found.limit}% on both samples. The gentlest broke {found.least_breaks[0]}% on one and {found.least_breaks[1]}% on the other"
      BeyondTheYarn(yarn) =>
        "--at is beyond the yarn, which ends at {chart.position_m(yarn.cuts)} m"
    }

    return io.report(
      if e is NoSetting(_) { 1 } else { 2 },
      "rollers: {system.unquoted_line(message)}",
    )
  }

  io.write_stdout(output) catch e { return io.report(3, "rollers: output was lost: {e}") }

  0
}
