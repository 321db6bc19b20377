// Checks the definition itself against the year's losses before any insurance.
part of definition

proof fn sequences_keep_less(
  sizes: [SizeOdds],
  policy: Policy,
  amount: Money,
  claims: Int,
  loss: Int,
  owed: Int,
) {
  decreases claims
  require owed >= 0

  spec question = Question.keeps_more_than(amount)
  claim over_sequences(question, sizes, policy, claims, loss, owed)
    <= over_sequences(question, sizes, no_cover(), claims, loss, 0)

  if claims > 0 {
    prove every row in sizes {
      spec next_owed = owed + per_claim_payment(policy, row.size)
      row.odds * over_sequences(question, sizes, policy, claims - 1, loss + row.size, next_owed)
        <= row.odds * over_sequences(question, sizes, no_cover(), claims - 1, loss + row.size, 0)
    } by {
      spec next_owed = owed + per_claim_payment(policy, row.size)
      sequences_keep_less(sizes, policy, amount, claims - 1, loss + row.size, next_owed)
    }
  }
}

proof fn sequences_keep_the_rest(
  sizes: [SizeOdds],
  policy: Policy,
  amount: Money,
  claims: Int,
  loss: Int,
  owed: Int,
) {
  decreases claims
  require owed >= 0

  spec loses_more = Question.keeps_more_than(amount)
  spec keeps_the_rest = Question.keeps_more_than(amount - policy.annual_limit)
  claim over_sequences(loses_more, sizes, no_cover(), claims, loss, 0)
    <= over_sequences(keeps_the_rest, sizes, policy, claims, loss, owed)

  if claims > 0 {
    prove every row in sizes {
      spec next_owed = owed + per_claim_payment(policy, row.size)
      row.odds * over_sequences(loses_more, sizes, no_cover(), claims - 1, loss + row.size, 0)
        <= row.odds
          * over_sequences(keeps_the_rest, sizes, policy, claims - 1, loss + row.size, next_owed)
    } by {
      spec next_owed = owed + per_claim_payment(policy, row.size)
      sequences_keep_the_rest(sizes, policy, amount, claims - 1, loss + row.size, next_owed)
    }
  }
}
