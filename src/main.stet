// The command line. This is the only module that reads or writes anything.
//
// A `run_` function is a whole command, and returns its exit code. A `print_` function is only a
// command's last step, which writes what it has worked out.

must only panic explicitly

import cli
import io
import system
import ./breakdown { Breakdown, is_right_breakdown }
import ./comparison { Comparison, Renewal, follows_renewal, is_right_comparison }
import ./definition { amounts_fit, stated_losses, stated_terms }
import ./distribution { Distribution, costs_fit, is_distribution_of }
import ./export
import ./names { list_of_names }
import ./plan { Plan, Quote }
import ./policy { Money }
import ./report

const no_quote_qualifies: u8 = 1
const bad_input: u8 = 2
const output_lost: u8 = 3

// Compares insurance quotes by what the company still pays. PLAN is a JSON file, or - for standard
// input, with kinds (or just claim_counts and claim_sizes), bad_year_one_in, risk_limit and quotes.
// At renewal, give compare --current NAME [--margin AMOUNT] to stay unless a change is worth it.
data Options { command: Command }

type Command =
  // show each quote's costs, and recommend one
  | compare(plan: cli.FileOrDash, CompareOptions)
  // print the odds of each year's loss, as CSV
  | distribution(plan: cli.FileOrDash, DistributionOptions)
  // show where a quote's cost comes from
  | breakdown(plan: cli.FileOrDash, BreakdownOptions)

data CompareOptions {
  current: Text?,  // the current insurer's quote, to stay with if it's within the risk limit
  margin: Money?,  // the average saving that a change has to beat, by default 0
} where margin is none or current is not none, "--margin needs --current"

data DistributionOptions {
  quote: Text?,  // print what the company pays under this quote instead
}

data BreakdownOptions {
  quote: Text,  // the quote to break down
}

Options is cli.Cli { command as "COMMAND" }
CompareOptions is cli.Cli { current as "--current NAME", margin as "--margin AMOUNT" }
DistributionOptions is cli.Cli { quote as "--quote NAME" }
BreakdownOptions is cli.Cli { quote as "--quote NAME" }

fn read_plan(file: cli.FileOrDash) -> Plan {
  claim if succeeds { amounts_fit(result) and Plan.parse returned result }

  Plan.parse(io.reader_or_stdin(file.path()).read_all())
}

fn report_lost_output(cause: io.Error) -> u8 {
  io.report(output_lost, "losses: the output is incomplete: {cause}")
}

fn report_unknown_quote(plan: Plan, name: Str) -> u8 {
  known = system.unquoted_line(list_of_names(plan.quote_names()))
  io.report(bad_input, "losses: no quote is named {name} (the plan has {known})")
}

fn print_comparison(plan: Plan, comparison: Comparison) {
  proved require is_right_comparison(comparison, plan)
  claim if succeeds {
    io.printed() == report.comparison_text(plan, comparison).bytes
  }

  text = report.comparison_text(plan, comparison)
  io.with_stdout(add => add(text))
}

fn print_loss_distribution(losses: Distribution) {
  claim if succeeds { io.printed() == export.losses_csv(losses) }

  io.with_stdout(add => export.write_losses(losses, add))
}

fn print_cost_distribution(losses: Distribution, premium: Money) {
  proved require costs_fit(losses, premium)
  claim if succeeds { io.printed() == export.costs_csv(losses, premium) }

  io.with_stdout(add => export.write_costs(losses, premium, add))
}

fn print_breakdown(plan: Plan, quote: Quote, breakdown: Breakdown) {
  proved require is_right_breakdown(breakdown, plan, quote)
  claim if succeeds {
    io.printed() == report.breakdown_text(plan, quote, breakdown).bytes
  }

  text = report.breakdown_text(plan, quote, breakdown)
  io.with_stdout(add => add(text))
}

fn run_compare(plan: Plan, options: CompareOptions) -> u8 {
  proved require amounts_fit(plan)

  spec is_unknown = options.current is some(name) and plan.quote_position(name) is none

  claim print_comparison.calls.size == if is_unknown { 0 } else { 1 }
  claim (result == 2) == is_unknown
  claim never uses Stdout except [print_comparison]
  claim (result == 3) == (print_comparison failed _)
  claim if result != 2 and result != 3 {
    any print_comparison(reported, comparison) returned _ {
      reported == plan and result == if comparison.recommended() is none { 1 } else { 0 }
    }
  }

  // The report is for the quote and the margin that were asked for.
  claim before print_comparison(_, comparison) {
    if options.current is some(name) {
      plan.quote_position(name) is some(current)
        and follows_renewal(
          comparison,
          Renewal { current, margin: options.margin else 0 },
          plan.risk_limit,
        )
    } else {
      follows_renewal(comparison, none, plan.risk_limit)
    }
  }

  var renewal: Renewal? = none
  if options.current is some(name) {
    current = plan.quote_position(name) else return report_unknown_quote(plan, name)
    renewal = Renewal { current, margin: options.margin else 0 }
  }

  comparison = Comparison(plan, renewal)
  print_comparison(plan, comparison) catch e { return report_lost_output(e) }

  if comparison.recommended() is none { no_quote_qualifies } else { 0 }
}

fn run_loss_distribution(plan: Plan) -> u8 {
  proved require amounts_fit(plan)
  claim result == if print_loss_distribution failed _ { 3 } else { 0 }
  claim if result == 0 {
    any Distribution.new(_) returned losses {
      is_distribution_of(losses, stated_losses(plan)) and io.printed() == export.losses_csv(losses)
    }
  }

  losses = Distribution(plan.without_insurance())
  print_loss_distribution(losses) catch e { return report_lost_output(e) }

  0
}

fn run_cost_distribution(plan: Plan, name: Str) -> u8 {
  proved require amounts_fit(plan)
  claim result
    == if plan.find_quote(name) is none {
      2
    } else if print_cost_distribution failed _ {
      3
    } else {
      0
    }

  claim if result == 0 {
    plan.find_quote(name) is some(quote)
      and any Distribution.new(_) returned losses {
        is_distribution_of(losses, stated_terms(plan, quote))
          and io.printed() == export.costs_csv(losses, quote.premium)
      }
  }

  quote = plan.find_quote(name) else return report_unknown_quote(plan, name)
  losses = Distribution(plan.insurance(quote))
  print_cost_distribution(losses, quote.premium) catch e { return report_lost_output(e) }

  0
}

fn run_breakdown(plan: Plan, name: Str) -> u8 {
  proved require amounts_fit(plan)
  claim never uses Stdout except [print_breakdown]
  claim print_breakdown.calls.size == if plan.find_quote(name) is none { 0 } else { 1 }
  claim before print_breakdown(shown, quote, _) { shown == plan and plan.find_quote(name) == quote }
  claim result
    == if plan.find_quote(name) is none { 2 } else if print_breakdown failed _ { 3 } else { 0 }

  quote = plan.find_quote(name) else return report_unknown_quote(plan, name)
  breakdown = Breakdown(plan, quote)
  print_breakdown(plan, quote, breakdown) catch e { return report_lost_output(e) }

  0
}

fn run_help(lines: [LogLine]) -> u8 {
  claim result == if io.with_stdout failed _ { 3 } else { 0 }

  io.with_stdout(add => for line in lines { add("{line.unquoted()}\n") }) catch e {
    return report_lost_output(e)
  }

  0
}

fn run(command: Command) -> u8 {
  claim if io.with_stdout failed _ { succeeds and result == 3 }
  claim fails == (read_plan failed _)

  // The command that was asked for gives the exit code, and nothing else prints.
  claim never uses Stdout except [
    run_compare,
    run_loss_distribution,
    run_cost_distribution,
    run_breakdown,
  ]
  claim run_compare.calls.size
      + run_loss_distribution.calls.size
      + run_cost_distribution.calls.size
      + run_breakdown.calls.size
    == if succeeds { 1 } else { 0 }
  claim if succeeds {
    any read_plan(_) returned plan {
      match command {
        :compare(_, options) => run_compare(plan, options) returned result
        :distribution(_, DistributionOptions { quote: none }) =>
          run_loss_distribution(plan) returned result
        :distribution(_, DistributionOptions { quote: some(name) }) =>
          run_cost_distribution(plan, name) returned result
        :breakdown(_, options) => run_breakdown(plan, options.quote) returned result
      }
    }
  }

  match command {
    :compare(file, options) => run_compare(read_plan(file), options)
    :distribution(file, DistributionOptions { quote: none }) =>
      run_loss_distribution(read_plan(file))
    :distribution(file, DistributionOptions { quote: some(name) }) =>
      run_cost_distribution(read_plan(file), name)
    :breakdown(file, options) => run_breakdown(read_plan(file), options.quote)
  }
}

fn main() -> u8 {
  // The harm that must never happen: a script takes half a report or table for the whole one.
  claim if io.with_stdout failed _ { result == 3 }

  // Nothing is printed in any other way, since cli.read only prints if it's told to.
  claim never uses Stdout except [io.with_stdout, cli.read]
  claim before cli.read(prints_help: prints) { not prints }

  // Nor may a script take bad input, or a plan with no safe quote, for a success.
  claim every cli.read<Options>(_, _, _, _, _) failed e { e.reason is :help or result == 2 }
  claim if run failed _ { result == 2 }
  claim every run(_) returned code { result == code }

  // A good command line is run once, and that's all that is printed.
  claim run.calls.size == if cli.read returned _ { 1 } else { 0 }
  claim before run_help(_) { cli.read failed _ }
  claim before run(command) {
    any cli.read<Options>(_, _, _, _, _) returned options { options.command == command }
  }

  claim never uses Stdout except [run, run_help, cli.read]

  options = cli.read<Options>("losses", prints_help: false) catch e {
    if e.reason is :help { return run_help(e.help) }
    return io.report(bad_input, "losses: {e} (see --help)")
  }

  run(options.command) catch e { io.report(bad_input, "losses: {e}") }
}
