// Why the outcomes have all of the definition's weight.
part of distribution

// If no two outcomes end the same way, only one counts towards each ending.
proof fn each_has_its_whole_weight(outcomes: [Outcome]) {
  require outcomes.all_distinct(outcome => (outcome.kept, outcome.is_exhausted))
  claim every at, own in outcomes {
    over_outcomes(:ends_with(own.kept, own.is_exhausted), outcomes) == own.weight.value()
  } by {
    spec question = Question.ends_with(own.kept, own.is_exhausted)
    sum_differs_at(
      outcomes,
      at,
      outcome => outcome.weight.value() * answer(question, outcome.kept, outcome.is_exhausted),
      _ => 0,
    )
  }
}

proof fn some_sequence_happens(risk: Risk, policy: Policy, claims: Int, loss: Int, owed: Int) {
  decreases claims
  claim over_sequences(:any_year, risk.claim_sizes, policy, claims, loss, owed) > 0

  if claims > 0 {
    prove every row in risk.claim_sizes {
      spec next_owed = owed + per_claim_payment(policy, row.size)
      over_sequences(:any_year, risk.claim_sizes, policy, claims - 1, loss + row.size, next_owed)
        > 0
    } by {
      spec next_owed = owed + per_claim_payment(policy, row.size)
      some_sequence_happens(risk, policy, claims - 1, loss + row.size, next_owed)
    }
  }
}

// The total that chances are out of is never 0, so a claim about them can't hold for that reason.
proof fn some_year_happens(risk: Risk, policy: Policy) {
  claim over_years(:any_year, risk, policy) > 0

  prove every row in risk.claim_counts { over_count(:any_year, risk, policy, row) > 0 } by {
    some_sequence_happens(risk, policy, row.claims, 0, 0)
  }
}
