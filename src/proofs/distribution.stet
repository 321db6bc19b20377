// Why the kinds can take turns at the quote's limit, with years counted together between turns.
part of distribution

// One question about a year that has this standing before one kind, and these kinds after it.
pub spec data Sequel {
  question: Question,
  later: List<InsuredKind>,
  kept: Int,
  cover_left: Int,
  is_exhausted: Bool,
}

// Adds up the answers for every way that the year can go on, once the one kind has ended this way.
pub spec fn Sequel.after(self, kept: Int, owed: Int, is_at_limit: Bool) -> Int {
  paid = min(owed, @cover_left)
  is_exhausted = @is_exhausted or (is_at_limit and owed > 0) or paid == @cover_left
  ahead(@question, @later, @kept + kept + owed - paid, @cover_left - paid, is_exhausted)
}

// Adds up the answers for every way that a year can go on, with these kinds still to come.
spec fn ahead(
  question: Question,
  kinds: [InsuredKind],
  kept: Int,
  cover_left: Int,
  is_exhausted: Bool,
) -> Int {
  decreases kinds.size

  if kinds.is_empty() { return answer(question, kept, is_exhausted) }
  possible_years(kinds[0].risk).sum(year => {
    owed = year.payment(kinds[0].policy)
    paid = min(owed, cover_left)
    runs_out = (owed == kinds[0].policy.annual_limit and owed > 0) or paid == cover_left
    year.weight * ahead(
      question,
      kinds[1..],
      kept + year.loss() - paid,
      cover_left - paid,
      is_exhausted or runs_out,
    )
  })
}

spec fn sum_ahead(
  question: Question,
  kinds: [InsuredKind],
  years: [MapEntry<Standing, Nat>],
) -> Int {
  years.sum(year => {
    year.value.value()
      * ahead(question, kinds, year.key.kept, year.key.cover_left, year.key.is_exhausted)
  })
}

// If no two outcomes end the same way, only one counts towards each ending.
proof fn each_has_its_whole_weight(outcomes: [Outcome]) {
  require outcomes.all_distinct(outcome => (outcome.kept, outcome.is_exhausted))
  claim every at, own in outcomes {
    over_outcomes(:ends_with(own.kept, own.is_exhausted), outcomes) == own.weight.value()
  } by {
    spec question = Question.ends_with(own.kept, own.is_exhausted)
    sum_differs_at(
      outcomes,
      at,
      outcome => outcome.weight.value() * answer(question, outcome.kept, outcome.is_exhausted),
      _ => 0,
    )
  }
}

// The total that chances are out of is never 0, so a claim about them can't hold for that reason.
proof fn some_year_happens(insurance: Insurance) { claim over_years(:any_year, insurance) > 0 }
