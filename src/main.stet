import cli
import io
import ./advice { can_replace, is_run_of }
import ./aim
import ./failures { BeyondTheYarn, NoSetting, OutputLost, Untried }
import ./fleece
import ./line { Sample }
import ./mill { Mill, is_notch }
import ./order { fills_order }
import ./planner
import ./recommender
import ./report
import ./saving { NewMill }

// Follows alpaca fibers through a mill's rollers.
data Options {
  seed: Int?,  // draw other fibers than the file's seed does
  command: Command,
}

type Command =
  | example  // print a mill file to start from
  | simulate(file: cli.FileOrDash, View)  // chart the yarn that the file's settings make
  | recommend(file: cli.FileOrDash, Saving)  // find the gaps and ropes that make the most even yarn
  | order(file: cli.FileOrDash, Order)  // find the setting and the fleece for a yarn of any weight
  | profile(file: cli.FileOrDash)  // print that yarn's weight at each centimeter, as CSV

type Meters = mill.Hundredths where it >= 0

data View {
  at: Meters?,  // show a close-up this many meters along, and not at the worst place
}

data Saving {
  save: cli.File?,  // also write the mill with that setting to a new file
}

data Order {
  tex: aim.Tex,     // the yarn's weight, in grams to the kilometer
  kg: fleece.Kg,    // how much of it to make
  card: Bool,       // print just the setting and the fleece
  save: cli.File?,  // also write the mill with that setting to a new file
}

Options is cli.Cli { command as "COMMAND" }
View is cli.Cli { at as "--at METERS" }
Saving is cli.Cli { save as "--save NEW" }
Order is cli.Cli { tex as "--tex T", kg as "--kg K", save as "--save NEW" }

// The claims on `recommend` and `plan_order` are about every recommendation and card, since nothing
// else may word one.
claim never uses report.recommendation except [recommend]
claim never uses report.card except [plan_order]

// No file is ever overwritten, since the only way to write one needs a name that is free.
claim never uses files except [files.read, io.save_new]

// What a command prints, and the mill file that it saves first.
data Answer { output: List<u8>, new_mill: NewMill? = none }

// The report on a setting that a search chose.
data Choice { text: Text, passes: List<mill.Pass> }

// The operator is never handed a gap that the pin can't be set to.
spec fn Choice.is_on_notches(self, entered: Mill) -> Bool {
  @passes.size == entered.passes.size
    and every index, pass in @passes { is_notch(pass.gap_mm, entered.passes[index].machine) }
}

fn read_source(file: cli.FileOrDash) -> List<u8> { io.reader_or_stdin(file.path()).read_all() }

fn parse_mill(source: [u8], seed: Int?) -> Mill {
  var entered = mill.parse(source)
  if seed is some(chosen) { entered.seed = chosen }
  entered
}

fn read_mill(file: cli.FileOrDash, seed: Int?) -> Mill { parse_mill(read_source(file), seed) }

fn simulate(entered: Mill, view: View) -> Text {
  claim before report.simulation(shown, limit, _) {
    shown.passes() == entered.passes
      and is_run_of(shown, Sample(entered, 0))
      and limit == entered.max_breaks_percent
  }

  outcome = line.run(Sample(entered), entered.passes)
  cuts = outcome.yarn().evenness.cuts.size
  close_up_at = view.at.map(meters => meters.units)  // A cut is a hundredth of a meter.
  if close_up_at is some(cut) and cut > cuts { fail BeyondTheYarn { cuts } }
  report.simulation(outcome, entered.max_breaks_percent, close_up_at)
}

fn announce_search() {
  if Terminal.is_terminal(:error) { io.print_error("Trying settings, which may take a minute…") }
}

fn recommend(entered: Mill) -> Choice {
  claim before report.recommendation(_, _, found, _) {
    found.run.is_within(entered.max_breaks_percent)
      and found.check.is_within(entered.max_breaks_percent)
      and found.current == entered.passes
      and found.limit == entered.max_breaks_percent
  }

  claim before report.recommendation(_, _, found, _) {
    found.run.stages.size == entered.passes.size
      and every index, stage in found.run.stages { can_replace(stage.pass, entered.passes[index]) }
  }

  // The present and the recommended setting are compared on the fibers that `simulate` follows, and
  // each is checked on a second sample.
  claim before report.recommendation(present, present_check, found, _) {
    present.passes() == entered.passes
      and present_check.passes() == entered.passes
      and found.check.passes() == found.run.passes()
      and is_run_of(present, Sample(entered, 0))
      and is_run_of(present_check, Sample(entered, 1))
      and is_run_of(found.run, Sample(entered, 0))
      and is_run_of(found.check, Sample(entered, 1))
  }

  claim if succeeds {
    last report.recommendation returned text and result.text == text
  }

  claim if succeeds { result.is_on_notches(entered) }

  sample = Sample(entered)
  now = line.run(sample, entered.passes)
  announce_search()
  check_sample = Sample(entered, 1)
  searched = recommender.search(entered, sample, check_sample) catch line.Stop(stop) {
    fail Untried { stop }
  }

  found = searched.best
    else fail NoSetting { limit: entered.max_breaks_percent, least_breaks: searched.least_breaks() }

  text = report.recommendation(now, line.run(check_sample, entered.passes), found, searched.tried())
  Choice { text, passes: found.run.passes() }
}

fn plan_order(entered: Mill, ordered: Order) -> Choice {
  claim before report.card(found, _, _) {
    fills_order(found.trial.run, entered, ordered.tex)
      and fills_order(found.trial.check, entered, ordered.tex)
      and found.trial.check.passes() == found.trial.run.passes()
      and is_run_of(found.trial.run, Sample(entered, 0))
      and is_run_of(found.trial.check, Sample(entered, 1))
  }

  claim before report.card(found, kg, amounts) {
    total = amounts.sum(amount => amount.units)
    kg == ordered.kg and fleece.delivers(10 * total, kg.units, found.trial.run.weights())
  }

  claim before report.card(found, kg, amounts) {
    found.mill == entered
      and found.target == ordered.tex
      and amounts == fleece.weigh_out(kg, entered.lots, found.trial.run.weights())
  }

  claim if succeeds { result.is_on_notches(entered) }

  samples = [Sample(entered, 0), Sample(entered, 1)]
  announce_search()
  found = planner.plan(entered, samples, ordered.tex) catch line.Stop(stop) {
    fail Untried { stop }
  }

  amounts = fleece.weigh_out(ordered.kg, entered.lots, found.trial.run.weights())
  var text = report.card(found, ordered.kg, amounts)
  if not ordered.card {
    text.add("\n{report.simulation(found.trial.run, entered.max_breaks_percent)}")
  }

  Choice { text, passes: found.trial.run.passes() }
}

fn profile(entered: Mill) -> Text {
  report.profile(line.run(Sample(entered), entered.passes).yarn().evenness)
}

// Both searches take `--save`. This checks its name before `find` searches, and then adds the new
// mill file to the answer.
fn search_with_save_option<E>(
  file: cli.FileOrDash,
  seed: Int?,
  save_as: cli.File?,
  find: fn(Mill) -> Choice fails E,
) -> Answer {
  source = read_source(file)
  entered = parse_mill(source, seed)
  if save_as is some(new) { saving.check_name_is_free(new) }
  choice = find(entered)
  Answer {
    output: copy choice.text.bytes,
    new_mill: save_as.map(new => NewMill(new, source, entered.seed, choice.passes)),
  }
}

// It has no clock and no chance but the seed's, so the same file and seed give the same answer.
fn run(options: Options) -> Answer uses files.read, Stdin, Stderr, Terminal {
  seed = options.seed
  match options.command {
    :example => Answer { output: copy mill.example }
    :simulate(file, view) => Answer { output: simulate(read_mill(file, seed), view).into_bytes() }
    :recommend(file, asked) =>
      search_with_save_option(file, seed, asked.save, entered => recommend(entered))
    :order(file, ordered) =>
      search_with_save_option(file, seed, ordered.save, entered => plan_order(entered, ordered))
    :profile(file) => Answer { output: profile(read_mill(file, seed)).into_bytes() }
  }
}

fn main() -> u8 {
  options = cli.read<Options>("rollers") catch e { return cli.report(e) }
  failures.exit_code_of(() => {
    answer = run(options)
    if answer.new_mill is some(new) { new.save() }
    io.write_stdout(answer.output) catch cause { fail OutputLost { cause } }
  })
}
