// Words a comparison for people to read.

import unicode
import ./comparison { Assessment, Comparison }
import ./plan { Plan }
import ./policy { Money }

const headings: List<Text> = [
  "Quote",
  "Premium",
  "Expected cost",
  "Bad-year cost",
  "Worst year",
  "Cover runs out",
  "Risk limit",
]

fn row(assessment: Assessment, risk_limit: Money) -> List<Text> {
  measures = assessment.measures
  standing = if assessment.is_within(risk_limit) {
    "within"
  } else {
    "over by {(measures.bad_year_cost - risk_limit).with_commas()}"
  }

  [
    assessment.quote.name,
    assessment.quote.premium.with_commas(),
    measures.expected_cost.amount_text(),
    measures.bad_year_cost.with_commas(),
    measures.worst_year_cost.with_commas(),
    measures.exhaustion_chance.percent_text(),
    standing,
  ]
}

fn verdict(comparison: Comparison) -> Text {
  at = comparison.recommended
    else return "No quote is within the risk limit, so none is recommended."
  name = comparison.assessments[at].quote.name
  "Recommended: {name}, the cheapest on average within the risk limit."
}

pub fn comparison_text(plan: Plan, comparison: Comparison) -> Text {
  var rows: List<List<Text>> = [headings]
  for assessment in comparison.assessments { rows.push(row(assessment, plan.risk_limit)) }
  quotes = unicode.format_table(rows, [:left, :right, :right, :right, :right, :right, :left])
  one_in = plan.bad_year_one_in.with_commas()

  """
    Each cost is the premium plus the losses that the company keeps.
    Risk limit: a 1-in-{one_in} bad year may cost at most {plan.risk_limit.with_commas()}.

    {quotes}
    {verdict(comparison)}

    """
}
