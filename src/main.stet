// The command line. This is the only module that reads or writes anything.

must only panic explicitly

import cli
import io
import ./comparison { Comparison }
import ./definition { amounts_fit }
import ./distribution { Distribution }
import ./export
import ./plan { Plan }
import ./policy { uninsured }
import ./report

const no_quote_qualifies: u8 = 1
const bad_input: u8 = 2
const output_lost: u8 = 3

// Compares insurance quotes by what the company still pays. PLAN is a JSON file, or - for standard
// input, with claim_counts, claim_sizes, bad_year_one_in, risk_limit and quotes.
data Options { command: Command }

type Command =
  | compare(plan: cli.FileOrDash)                  // show each quote's costs, and recommend one
  | distribution(plan: cli.FileOrDash, Selection)  // print the odds of each year's loss, as CSV

data Selection {
  quote: Text?,  // print what the company pays under this quote instead
}

Options is cli.Cli { command as "COMMAND" }
Selection is cli.Cli { quote as "--quote NAME" }

fn read_plan(file: cli.FileOrDash) -> Plan {
  Plan.parse(io.reader_or_stdin(file.path()).read_all())
}

fn report_lost_output(cause: io.Error) -> u8 {
  io.report(output_lost, "losses: the output is incomplete: {cause}")
}

fn compare(plan: Plan) -> u8 {
  proved require amounts_fit(plan)

  comparison = Comparison(plan)
  text = report.comparison_text(plan, comparison)
  io.with_stdout(add => add(text)) catch e { return report_lost_output(e) }

  if comparison.recommended is none { no_quote_qualifies } else { 0 }
}

fn print_losses(plan: Plan) -> u8 {
  proved require amounts_fit(plan)

  losses = Distribution(plan.risk(), uninsured)
  io.with_stdout(add => export.write_losses(losses, add)) catch e { return report_lost_output(e) }

  0
}

fn print_costs(plan: Plan, name: Str) -> u8 {
  proved require amounts_fit(plan)

  quote = plan.find_quote(name) else return io.report(bad_input, "losses: no quote is named {name}")
  losses = Distribution(plan.risk(), quote.policy())
  io.with_stdout(add => export.write_costs(losses, quote.premium, add)) catch e {
    return report_lost_output(e)
  }

  0
}

fn run(command: Command) -> u8 {
  match command {
    :compare(file) => compare(read_plan(file))
    :distribution(file, Selection { quote: none }) => print_losses(read_plan(file))
    :distribution(file, Selection { quote: some(name) }) => print_costs(read_plan(file), name)
  }
}

fn main() -> u8 {
  options = cli.read<Options>("losses") catch e { return cli.report(e) }
  run(options.command) catch e { io.report(bad_input, "losses: {e}") }
}
