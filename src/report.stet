// Words a comparison or a breakdown for people to read.

import unicode
import ./breakdown { Breakdown, KindFigures }
import ./comparison { Assessment, Comparison, Renewal, is_rarely_exceeded, is_right_comparison }
import ./definition { amounts_fit }
import ./fraction { written_amount, written_chance }
import ./plan { Plan, Quote }
import ./policy { Money }

const headings: List<Text> = [
  "Quote",
  "Premium",
  "Expected cost",
  "Bad-year cost",
  "Worst year",
  "Cover runs out",
  "Risk limit",
]

const alignments: List<unicode.Align> = [:left, :right, :right, :right, :right, :right, :left]

// True if each cell shows what its heading says.
spec fn is_row_for(cells: [Text], assessment: Assessment, risk_limit: Int) -> Bool {
  spec measures = assessment.measures
  spec excess = measures.bad_year_cost - risk_limit
  spec standing = if excess > 0 {
    "over by ".bytes + decimal_with_commas(excess)
  } else {
    "within".bytes
  }

  cells.size == 7
    and cells[0] == assessment.quote.name
    and cells[1] == decimal_with_commas(assessment.quote.premium)
    and cells[2] == written_amount(measures.expected_cost)
    and cells[3] == decimal_with_commas(measures.bad_year_cost)
    and cells[4] == decimal_with_commas(measures.worst_year_cost)
    and cells[5] == written_chance(measures.exhaustion_chance)
    and cells[6] == standing
}

spec fn says_within(cells: [Text]) -> Bool { cells.size == 7 and cells[6] == "within" }

fn row(assessment: Assessment, risk_limit: Money) -> List<Text> {
  claim is_row_for(result, assessment, risk_limit)
  claim says_within(result) == (assessment.measures.bad_year_cost <= risk_limit)

  measures = assessment.measures
  standing = if assessment.is_within(risk_limit) {
    "within"
  } else {
    "over by {(measures.bad_year_cost - risk_limit).with_commas()}"
  }

  [
    assessment.quote.name,
    assessment.quote.premium.with_commas(),
    measures.expected_cost.amount_text(),
    measures.bad_year_cost.with_commas(),
    measures.worst_year_cost.with_commas(),
    measures.exhaustion_chance.percent_text(),
    standing,
  ]
}

// Returns the headings, and then a row for each quote.
fn table_rows(plan: Plan, comparison: Comparison) -> List<List<Text>> {
  claim result.size == comparison.assessments.size + 1 and result[0] == headings
  claim every at, assessment in comparison.assessments {
    is_row_for(result[at + 1], assessment, plan.risk_limit)
  }

  // The harm that must never happen: a quote that's too risky is marked as safe, or the reverse.
  claim if is_right_comparison(comparison, plan) {
    every at, quote in plan.quotes {
      says_within(result[at + 1]) == is_rarely_exceeded(plan.risk_limit, plan, quote)
    }
  }

  // Nor may the table contradict the verdict below it.
  claim if is_right_comparison(comparison, plan) {
    match comparison.recommended() {
      some(at) => says_within(result[at + 1]) and result[at + 1][0] == plan.quotes[at].name
      none => every cells in result[1..] { not says_within(cells) }
    }
  }

  var rows: List<List<Text>> = [headings]
  for assessment in comparison.assessments { rows.push(row(assessment, plan.risk_limit)) }
  rows
}

spec fn stated_staying(current: Str, cheapest: Str, margin: Int) -> [u8] {
  "Recommended: {current}, the current quote, since changing to {cheapest} saves no more than ".bytes
    + decimal_with_commas(margin)
    + ".".bytes
}

fn verdict(comparison: Comparison) -> Text {
  proved require comparison.staying is none or comparison.cheapest is not none
  claim match comparison.recommended() {
    some(at) => result.starts_with("Recommended: {comparison.assessments[at].quote.name}, the ")
    none => result.starts_with("No quote ")
  }

  claim if comparison.cheapest is some(at) {
    spec cheapest = comparison.assessments[at].quote.name
    match comparison.staying {
      some(renewal) => result == stated_staying(
        comparison.assessments[renewal.current].quote.name,
        cheapest,
        renewal.margin,
      )
      none => result == "Recommended: {cheapest}, the cheapest on average within the risk limit."
    }
  }

  at = comparison.cheapest else return "No quote is within the risk limit, so none is recommended."
  cheapest = comparison.assessments[at].quote.name
  renewal = comparison.staying
    else return "Recommended: {cheapest}, the cheapest on average within the risk limit."
  current = comparison.assessments[renewal.current].quote.name
  margin = renewal.margin.with_commas()
  "Recommended: {current}, the current quote, since changing to {cheapest} saves no more than {margin}."
}

spec fn stated_limit(plan: Plan) -> [u8] {
  "Each cost is the premium plus the losses that the company keeps.\nRisk limit: a 1-in-".bytes
    + decimal_with_commas(plan.bad_year_one_in)
    + " bad year may cost at most ".bytes
    + decimal_with_commas(plan.risk_limit)
    + ".\n".bytes
}

pub fn comparison_text(plan: Plan, comparison: Comparison) -> Text {
  proved require is_right_comparison(comparison, plan)
  claim result
    == stated_limit(plan)
      + "\n{unicode.format_table(table_rows(plan, comparison), alignments)}\n{verdict(comparison)}\n".bytes

  quotes = unicode.format_table(table_rows(plan, comparison), alignments)
  one_in = plan.bad_year_one_in.with_commas()

  """
    Each cost is the premium plus the losses that the company keeps.
    Risk limit: a 1-in-{one_in} bad year may cost at most {plan.risk_limit.with_commas()}.

    {quotes}
    {verdict(comparison)}

    """
}

// The rest of what's above the verdict, `stated_limit`, is made from the plan alone.
pub proof fn renewal_leaves_the_table_alone(plan: Plan, renewal: Renewal) {
  require amounts_fit(plan) and renewal.current < plan.quotes.size
  claim table_rows(plan, Comparison(plan, renewal)) == table_rows(plan, Comparison(plan, none))
  claim Comparison(plan, renewal).cheapest == Comparison(plan, none).cheapest
}

const kind_headings: List<Text> = ["Kind", "Expected loss", "Expected kept", "Limit runs out"]
const kind_alignments: List<unicode.Align> = [:left, :right, :right, :right]

// True if each cell shows what its heading says.
spec fn is_kind_row_for(cells: [Text], name: Str, figures: KindFigures) -> Bool {
  spec runs_out = match figures.exhaustion_chance {
    some(chance) => written_chance(chance)
    none => "no cover".bytes
  }

  cells.size == 4
    and cells[0] == name
    and cells[1] == written_amount(figures.expected_loss)
    and cells[2] == written_amount(figures.expected_kept)
    and cells[3] == runs_out
}

fn kind_row(name: Str, figures: KindFigures) -> List<Text> {
  claim is_kind_row_for(result, name, figures)

  runs_out = if figures.exhaustion_chance is some(chance) {
    chance.percent_text()
  } else {
    "no cover"
  }

  [name, figures.expected_loss.amount_text(), figures.expected_kept.amount_text(), runs_out]
}

// Returns the headings, and then a row for each kind.
fn kind_rows(plan: Plan, breakdown: Breakdown) -> List<List<Text>> {
  proved require breakdown.kinds.size == plan.kinds.size
  claim result.size == plan.kinds.size + 1 and result[0] == kind_headings
  claim every at, kind in plan.kinds {
    is_kind_row_for(result[at + 1], kind.name, breakdown.kinds[at])
  }

  var rows: List<List<Text>> = [kind_headings]
  for at, kind in plan.kinds { rows.push(kind_row(kind.name, breakdown.kinds[at])) }
  rows
}

spec fn stated_totals(quote: Quote, breakdown: Breakdown) -> [u8] {
  "\nKept beyond the quote's annual limit: ".bytes
    + written_amount(breakdown.beyond_limit)
    + "\nPremium: ".bytes
    + decimal_with_commas(quote.premium)
    + "\nExpected cost: ".bytes
    + written_amount(breakdown.expected_cost)
    + "\n".bytes
}

pub fn breakdown_text(plan: Plan, quote: Quote, breakdown: Breakdown) -> Text {
  proved require breakdown.kinds.size == plan.kinds.size
  claim result
    == unicode.format_table(kind_rows(plan, breakdown), kind_alignments).bytes
      + stated_totals(quote, breakdown)

  """
    {unicode.format_table(kind_rows(plan, breakdown), kind_alignments)}
    Kept beyond the quote's annual limit: {breakdown.beyond_limit.amount_text()}
    Premium: {quote.premium.with_commas()}
    Expected cost: {breakdown.expected_cost.amount_text()}

    """
}
