// How a year goes on after one of its kinds. This is only for claims. The countdown and the
// distribution are both proved in these terms, so the countdown needn't know who uses its endings.

import ./definition { Question, Year, answer, possible_years }
import ./insurance { InsuredKind }
import ./policy { Policy }

// One question about a year, with how the year stands before one kind, and the kinds after it.
pub spec data Sequel {
  question: Question,
  later: List<InsuredKind>,
  kept: Int,
  quote_cover_left: Int,
  is_exhausted: Bool,
}

// Adds up the answers for every way that the year can go on, once the one kind has ended this way.
pub spec fn Sequel.after(self, kept: Int, owed: Int, is_at_limit: Bool) -> Int {
  paid = min(owed, @quote_cover_left)
  is_exhausted = @is_exhausted or (is_at_limit and owed > 0) or paid == @quote_cover_left
  with_kinds_to_come(
    @question,
    @later,
    @kept + kept + owed - paid,
    @quote_cover_left - paid,
    is_exhausted,
  )
}

// The same, if the one kind has this year.
pub spec fn Sequel.after_year(self, year: Year, policy: Policy) -> Int {
  paid = year.payment(policy)
  @after(year.loss() - paid, paid, paid == policy.annual_limit)
}

// Adds up the answers for every way that a year can go on, with these kinds still to come.
pub spec fn with_kinds_to_come(
  question: Question,
  kinds: [InsuredKind],
  kept: Int,
  quote_cover_left: Int,
  is_exhausted: Bool,
) -> Int {
  decreases kinds.size

  if kinds.is_empty() { return answer(question, kept, is_exhausted) }
  possible_years(kinds[0].risk).sum(year => {
    owed = year.payment(kinds[0].policy)
    paid = min(owed, quote_cover_left)
    runs_out = (owed == kinds[0].policy.annual_limit and owed > 0) or paid == quote_cover_left
    year.weight * with_kinds_to_come(
      question,
      kinds[1..],
      kept + year.loss() - paid,
      quote_cover_left - paid,
      is_exhausted or runs_out,
    )
  })
}
