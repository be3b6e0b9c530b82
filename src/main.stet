import cli
import io
import json
import system
import ./carding
import ./line { Sample }
import ./mill { Mill }
import ./report

// Follows alpaca fibers through a mill's rollers.
data Options { command: Command }

type Command =
  | example                               // print a mill file to start from
  | simulate(file: cli.FileOrDash, Seed)  // predict the yarn that the file's settings make

data Seed {
  seed: Int?,  // draw other fibers than the file's seed does
}

Options is cli.Cli { command as "COMMAND" }
Seed is cli.Cli

fn read_mill(file: cli.FileOrDash, options: Seed) -> Mill {
  var entered = mill.parse(io.reader_or_stdin(file.path()).read_all())
  if options.seed is some(seed) { entered.seed = seed }
  entered
}

fn run(command: Command) -> List<u8> {
  match command {
    :example => copy mill.example
    :simulate(file, options) => {
      entered = read_mill(file, options)
      outcome = line.run(Sample(entered), entered.passes)
      report.simulation(outcome, entered.max_breaks_percent).into_bytes()
    }
  }
}

fn explain(stop: line.Stop) -> Text {
  match stop {
    :too_short(pass, length, needed) => "pass {pass} gets {report.meters(length)} of rope and needs {report.meters(needed)}, so raise sample_m"
    :too_long(pass) =>
      "pass {pass} would deliver over {report.meters(line.max_length)}, so lower sample_m"
    :nothing_left(pass) => "pass {pass} delivers nothing: the fibers are too short or too few"
  }
}

fn main() -> u8 {
  options = cli.read<Options>("rollers") catch e { return cli.report(e) }
  output = run(options.command) catch e {
    message = match e {
      io.Error(reason) => "{reason}"
      json.Error(reason) => "{reason}"
      carding.TooManyFibers(_) =>
        "the sample has over {carding.max_fibers.with_commas()} fibers, so lower sample_m"
      line.Stop(stop) => explain(stop)
    }

    return io.report(2, "rollers: {system.unquoted_line(message)}")
  }

  io.write_stdout(output) catch e { return io.report(3, "rollers: output was lost: {e}") }

  0
}
