import cli
import io
import ./mill

// Follows alpaca fibers through a mill's rollers.
data Options { command: Command }

type Command =
  | example  // print a mill file to start from

Options is cli.Cli { command as "COMMAND" }

fn main() -> u8 {
  options = cli.read<Options>("rollers") catch e { return cli.report(e) }
  output = match options.command {
    :example => mill.example
  }

  io.write_stdout(output) catch e { return io.report(3, "rollers: output was lost: {e}") }

  0
}
