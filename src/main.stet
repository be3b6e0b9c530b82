import cli
import io
import json
import system
import ./advice { can_replace, is_run_of }
import ./aim
import ./carding
import ./chart
import ./fleece
import ./line { Sample }
import ./mill { Mill, is_notch }
import ./order { fills_order }
import ./planner
import ./report
import ./rope { meter }
import ./recommender

// Follows alpaca fibers through a mill's rollers.
data Options {
  seed: Int?,  // draw other fibers than the file's seed does
  command: Command,
}

type Command =
  | example  // print a mill file to start from
  | simulate(file: cli.FileOrDash, View)  // chart the yarn that the file's settings make
  | recommend(file: cli.FileOrDash, Saving)  // find the gaps and ropes that make the most even yarn
  | order(file: cli.FileOrDash, Order)  // find the setting and the fleece for a yarn of any weight
  | profile(file: cli.FileOrDash)  // print that yarn's weight at each centimeter, as CSV

type Meters = mill.Hundredths where it >= 0

data View {
  at: Meters?,  // show a close-up this many meters along, and not at the worst place
}

data Saving {
  save: cli.File?,  // also write the mill with that setting to a new file
}

data Order {
  tex: aim.Tex,     // the yarn's weight, in grams to the kilometer
  kg: fleece.Kg,    // how much of it to make
  card: Bool,       // print just the setting and the fleece
  save: cli.File?,  // also write the mill with that setting to a new file
}

Options is cli.Cli { command as "COMMAND" }
View is cli.Cli { at as "--at METERS" }
Saving is cli.Cli { save as "--save NEW" }
Order is cli.Cli { tex as "--tex T", kg as "--kg K", save as "--save NEW" }

// The claims on `recommend` and `plan_order` are about every recommendation and card, since nothing
// else may word one.
claim never uses report.recommendation except [recommend]
claim never uses report.card except [plan_order]

// No file is ever overwritten, since the only way to write one needs a name that is free.
claim never uses files except [files.read, io.save_new]

data BeyondTheYarn { cuts: Int }
data Untried { stop: line.Stop }
data NoSetting { limit: mill.Percent, least_breaks: List<mill.Hundredths> }
data NotSaved { cause: io.Error }

// What a command prints, and the mill file that it saves first.
data Answer { output: List<u8>, new_mill: NewMill? = none }
data NewMill { file: cli.File, text: Text }

// The report on a setting that a search chose.
data Choice { text: Text, passes: List<mill.Pass> }

// The operator is never handed a gap that the pin can't be set to.
spec fn Choice.is_on_notches(self, entered: Mill) -> Bool {
  @passes.size == entered.passes.size
    and every index, pass in @passes { is_notch(pass.gap_mm, entered.passes[index].machine) }
}

fn read_source(file: cli.FileOrDash) -> List<u8> { io.reader_or_stdin(file.path()).read_all() }

fn parse_mill(source: [u8], seed: Int?) -> Mill {
  var entered = mill.parse(source)
  if seed is some(chosen) { entered.seed = chosen }
  entered
}

fn read_mill(file: cli.FileOrDash, seed: Int?) -> Mill { parse_mill(read_source(file), seed) }

fn simulate(entered: Mill, view: View) -> Text {
  claim before report.simulation(shown, limit, _) {
    shown.passes() == entered.passes
      and is_run_of(shown, Sample(entered, 0))
      and limit == entered.max_breaks_percent
  }

  outcome = line.run(Sample(entered), entered.passes)
  cuts = outcome.yarn().evenness.cuts.size
  close_up_at = view.at.map(meters => meters.units)  // A cut is a hundredth of a meter.
  if close_up_at is some(cut) and cut > cuts { fail BeyondTheYarn { cuts } }
  report.simulation(outcome, entered.max_breaks_percent, close_up_at)
}

fn announce_search() {
  if Terminal.is_terminal(:error) { io.print_error("Trying settings, which may take a minute…") }
}

fn recommend(entered: Mill) -> Choice {
  claim before report.recommendation(_, _, found, _) {
    found.run.is_within(entered.max_breaks_percent)
      and found.check.is_within(entered.max_breaks_percent)
      and found.current == entered.passes
      and found.limit == entered.max_breaks_percent
  }

  claim before report.recommendation(_, _, found, _) {
    found.run.stages.size == entered.passes.size
      and every index, stage in found.run.stages { can_replace(stage.pass, entered.passes[index]) }
  }

  // The present and the recommended setting are compared on the fibers that `simulate` follows, and
  // each is checked on a second sample.
  claim before report.recommendation(present, present_check, found, _) {
    present.passes() == entered.passes
      and present_check.passes() == entered.passes
      and found.check.passes() == found.run.passes()
      and is_run_of(present, Sample(entered, 0))
      and is_run_of(present_check, Sample(entered, 1))
      and is_run_of(found.run, Sample(entered, 0))
      and is_run_of(found.check, Sample(entered, 1))
  }

  claim if succeeds {
    last report.recommendation returned text and result.text == text
  }

  claim if succeeds { result.is_on_notches(entered) }

  sample = Sample(entered)
  now = line.run(sample, entered.passes)
  announce_search()
  check_sample = Sample(entered, 1)
  searched = recommender.search(entered, sample, check_sample) catch line.Stop(stop) {
    fail Untried { stop }
  }

  found = searched.best
    else fail NoSetting { limit: entered.max_breaks_percent, least_breaks: searched.least_breaks() }

  text = report.recommendation(now, line.run(check_sample, entered.passes), found, searched.tried())
  Choice { text, passes: found.run.passes() }
}

fn plan_order(entered: Mill, ordered: Order) -> Choice {
  claim before report.card(found, _, _) {
    fills_order(found.trial.run, entered, ordered.tex)
      and fills_order(found.trial.check, entered, ordered.tex)
      and found.trial.check.passes() == found.trial.run.passes()
      and is_run_of(found.trial.run, Sample(entered, 0))
      and is_run_of(found.trial.check, Sample(entered, 1))
  }

  claim before report.card(found, kg, amounts) {
    total = amounts.sum(amount => amount.units)
    kg == ordered.kg and fleece.delivers(10 * total, kg.units, found.trial.run.weights())
  }

  claim before report.card(found, kg, amounts) {
    found.mill == entered
      and found.target == ordered.tex
      and amounts == fleece.weigh_out(kg, entered.lots, found.trial.run.weights())
  }

  claim if succeeds { result.is_on_notches(entered) }

  samples = [Sample(entered, 0), Sample(entered, 1)]
  announce_search()
  found = planner.plan(entered, samples, ordered.tex) catch line.Stop(stop) {
    fail Untried { stop }
  }

  amounts = fleece.weigh_out(ordered.kg, entered.lots, found.trial.run.weights())
  var text = report.card(found, ordered.kg, amounts)
  if not ordered.card {
    text.add("\n{report.simulation(found.trial.run, entered.max_breaks_percent)}")
  }

  Choice { text, passes: found.trial.run.passes() }
}

fn profile(entered: Mill) -> Text {
  report.profile(line.run(Sample(entered), entered.passes).yarn().evenness)
}

// This only spares the operator a search. It's `io.save_new` that can't overwrite a file.
fn check_name_is_free(file: cli.File) {
  is_taken = io.exists(file.path()) catch cause { fail NotSaved { cause } }
  if is_taken { fail NotSaved { cause: io.error(file.path(), :exists) } }
}

fn choose<E>(
  file: cli.FileOrDash,
  seed: Int?,
  save_as: cli.File?,
  find: fn(Mill) -> Choice fails E,
) -> Answer {
  source = read_source(file)
  entered = parse_mill(source, seed)
  if save_as is some(new) { check_name_is_free(new) }
  choice = find(entered)
  Answer {
    output: copy choice.text.bytes,
    new_mill: save_as.map(new => NewMill {
      file: new,
      text: mill.rewrite(source, entered.seed, choice.passes),
    }),
  }
}

// It has no clock and no chance but the seed's, so the same file and seed give the same answer.
fn run(options: Options) -> Answer uses files.read, Stdin, Stderr, Terminal {
  seed = options.seed
  match options.command {
    :example => Answer { output: copy mill.example }
    :simulate(file, view) => Answer { output: simulate(read_mill(file, seed), view).into_bytes() }
    :recommend(file, saving) => choose(file, seed, saving.save, entered => recommend(entered))
    :order(file, ordered) =>
      choose(file, seed, ordered.save, entered => plan_order(entered, ordered))
    :profile(file) => Answer { output: profile(read_mill(file, seed)).into_bytes() }
  }
}

// Returns what is to be printed.
fn run_and_save(options: Options) -> List<u8> {
  answer = run(options)
  if answer.new_mill is some(new) {
    io.save_new(new.file.path(), new.text) catch cause { fail NotSaved { cause } }
  }

  take answer.output
}

fn explain(stop: line.Stop) -> Text {
  match stop {
    :too_short(pass, length, needed) => {
      // They're rounded apart, so that they never look the same.
      gets = report.meters(length - length % (meter / 10))
      needs = report.meters(needed.round_up(meter / 10))
      "pass {pass} gets {gets} of rope and needs {needs}, so raise sample_m"
    }
    :too_long(pass) =>
      "pass {pass} would deliver over {report.meters(line.max_length)}, so lower sample_m"
    :nothing_left(pass) => "pass {pass} delivers nothing: the fibers are too short or too few"
  }
}

fn explain_refusal(refusal: planner.Refusal) -> Text {
  match refusal {
    :out_of_reach(target, reach) => {
      is_in_a_hole = reach.lightest < F64(target) < reach.heaviest
      hole = if is_in_a_hole { ", but no whole numbers of ropes give that weight" } else { "" }
      "{report.short(target)} tex is out of the machines' reach. Their lightest yarn is {reach.lightest} tex and their heaviest is {reach.heaviest} tex{hole}"
    }
    :too_fine(fibers_across) => {
      rounded_down = (fibers_across * 10.0).floor() / 10.0
      "the yarn would be {rounded_down} fibers across, and it takes {order.least_fibers_across} to spin"
    }
    :too_many_breaks(limit, least) => "no setting tried kept to the breakage limit of {limit}% on both samples. The least was {least[0]}% on one and {least[1]}% on the other"
    :off_weight(target, tex) => "the two samples' weights disagree too much, so raise sample_m. They came to {tex[0].to_fixed(2)} and {tex[1].to_fixed(2)} tex, and both have to be within {order.tolerance_percent}% of {report.short(target)}"
  }
}

fn main() -> u8 {
  options = cli.read<Options>("rollers") catch e { return cli.report(e) }
  output = run_and_save(options) catch e {
    message = match e {
      io.Error(reason) => "{reason}"
      NotSaved(failure) => "can't save {failure.cause}"
      json.Error(reason) => "{reason}"
      carding.TooManyFibers(_) =>
        "the sample has over {carding.max_fibers.with_commas()} fibers, so lower sample_m"
      line.Stop(stop) => explain(stop)
      Untried(untried) => "a setting couldn't be tried: {explain(untried.stop)}"
      NoSetting(found) => "no setting kept to the breakage limit of {found.limit}% on both samples. The gentlest broke {found.least_breaks[0]}% on one and {found.least_breaks[1]}% on the other"
      planner.Refusal(refusal) => explain_refusal(refusal)
      BeyondTheYarn(yarn) =>
        "--at is beyond the yarn, which ends at {chart.position_m(yarn.cuts)} m"
    }

    code: u8 = match e {
      NoSetting(_) | planner.Refusal(_) => 1
      NotSaved(failure) if failure.cause.reason is not :exists => 3
      else => 2
    }

    return io.report(code, "rollers: {system.unquoted_line(message)}")
  }

  io.write_stdout(output) catch e { return io.report(3, "rollers: output was lost: {e}") }

  0
}
