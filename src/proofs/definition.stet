// Checks the definition itself against the year's losses before any insurance.
part of definition

proof fn sequences_are_bounded(
  sizes: [SizeOdds],
  policy: Policy,
  amount: Money,
  claims: Int,
  loss: Int,
  owed: Int,
) {
  decreases claims
  require owed >= 0, amount + policy.annual_limit <= Int.max_value()

  spec over_amount = Question.keeps_more_than(amount)
  spec over_cover = Question.keeps_more_than(amount + policy.annual_limit)
  claim over_sequences(over_cover, sizes, no_cover(), claims, loss, 0)
    <= over_sequences(over_amount, sizes, policy, claims, loss, owed)
    <= over_sequences(over_amount, sizes, no_cover(), claims, loss, 0)

  if claims > 0 {
    prove every row in sizes {
      spec next_owed = owed + per_claim_payment(policy, row.size)
      row.odds * over_sequences(over_cover, sizes, no_cover(), claims - 1, loss + row.size, 0)
        <= row.odds
          * over_sequences(over_amount, sizes, policy, claims - 1, loss + row.size, next_owed)
        <= row.odds * over_sequences(over_amount, sizes, no_cover(), claims - 1, loss + row.size, 0)
    } by {
      spec next_owed = owed + per_claim_payment(policy, row.size)
      sequences_are_bounded(sizes, policy, amount, claims - 1, loss + row.size, next_owed)
    }
  }
}
