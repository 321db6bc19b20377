// The command line. This is the only module that reads or writes anything.

import cli
import io
import ./comparison { Comparison }
import ./plan { Plan }
import ./report

const no_quote_qualifies: u8 = 1
const bad_input: u8 = 2
const output_lost: u8 = 3

// Compares insurance quotes by what the company still pays. PLAN is a JSON file, or - for standard
// input, with claim_counts, claim_sizes, bad_year_one_in, risk_limit and quotes.
data Options { command: Command }

type Command =
  | compare(plan: cli.FileOrDash)  // show each quote's costs, and recommend one

Options is cli.Cli { command as "COMMAND" }

fn read_plan(file: cli.FileOrDash) -> Plan {
  Plan.parse(io.reader_or_stdin(file.path()).read_all())
}

fn compare(plan: Plan) -> u8 {
  comparison = Comparison(plan)
  io.with_stdout(add => add(report.comparison_text(plan, comparison))) catch e {
    return io.report(output_lost, "losses: the output is incomplete: {e}")
  }

  if comparison.recommended is none { no_quote_qualifies } else { 0 }
}

fn main() -> u8 {
  options = cli.read<Options>("losses") catch e { return cli.report(e) }
  match options.command {
    :compare(file) => compare(read_plan(file))
  } catch e {
    io.report(bad_input, "losses: {e}")
  }
}
