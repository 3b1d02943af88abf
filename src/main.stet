// The command, which reads a script, runs it and prints what it asks for.
import cli
import io
import system
import ./driver { Driver }
import ./network { Faults, Percent }
import ./script { Script }

// Runs a script in which several nodes write to related tables and merge their changes over a
// faulty network. Prints the tables, and explains each row that was restored or hidden.
data Options {
  script: cli.File?,          // the script, or standard input if there's none
  seed: Int = 1,              // chooses the network's faults
  loss: Percent = 20,         // the percent chance that a message is lost
  duplication: Percent = 10,  // the percent chance that a message arrives twice
  delay: Percent = 30,        // the percent chance in each round that a message waits
}

Options is cli.Cli { script as "SCRIPT" }

const write_refused: u8 = 1
const bad_input: u8 = 2
const output_lost: u8 = 3

fn report_error(exit_code: u8, message: Str) -> u8 {
  io.report(exit_code, "intact: {system.unquoted_line(message)}")
}

// A refused write doesn't stop the run, since the next seed might have let it through.
fn run(parsed: Script, options: Options) -> u8 {
  faults = Faults { loss: options.loss, duplication: options.duplication, delay: options.delay }
  var simulation = Driver.new(parsed.schema, faults, options.seed)
  var exit_code: u8 = 0, separator = ""
  for step in parsed.steps {
    output = simulation.perform(step) catch refusal {
      node = parsed.schema.nodes.key_at(refusal.node)
      exit_code = report_error(
        write_refused,
        "line {step.line_number}: {node} refused, since {refusal.reason}",
      )
      continue
    }

    if output is some(text) {
      io.write_stdout(separator + text)
      separator = "\n"
    }
  }

  exit_code
}

fn main() -> u8 {
  options = cli.read<Options>("intact") catch e { return cli.report(e) }
  input = io.reader_or_stdin(options.script?.path()).read_all() catch e {
    return report_error(bad_input, "{e}")
  }

  text = input.utf8() else return report_error(bad_input, "the script isn't UTF-8")
  parsed = script.parse(text) catch bad {
    return report_error(bad_input, "line {bad.line_number}: {bad.message}")
  }

  run(parsed, options) catch e { report_error(output_lost, "the output is incomplete: {e}") }
}
