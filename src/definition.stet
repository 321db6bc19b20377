// What the program's figures mean, in the spec's words. This is only for claims, and is kept apart
// from the code that it judges: it reads the plan's fields, and calls none of the program's
// functions. It goes through every sequence of claims, and applies the annual limit at year's end.

part proofs/definition

import big
import ./plan { Plan, Quote }
import ./policy { Money, Policy }
import ./risk { CountOdds, Risk, SizeOdds }

// Something to add up over all the years. Each one but `amount_kept` picks out some of them.
pub type Question =
  | any_year
  | ends_with(kept: Int, is_exhausted: Bool)
  | keeps_more_than(Int)
  | exhausts_cover
  | amount_kept

pub spec fn answer(question: Question, kept: Int, is_exhausted: Bool) -> Int {
  match question {
    :any_year => 1
    :ends_with(amount, exhausted) => if kept == amount and is_exhausted == exhausted {
      1
    } else {
      0
    }
    :keeps_more_than(amount) => if kept > amount { 1 } else { 0 }
    :exhausts_cover => if is_exhausted { 1 } else { 0 }
    :amount_kept => kept
  }
}

pub spec fn per_claim_payment(policy: Policy, size: Int) -> Int {
  min(max(size - policy.deductible, 0), policy.claim_limit)
}

// Adds up the answers for every way that `claims` more claims can go, each times the product of its
// sizes' odds. The claims so far came to `loss`, of which the per-claim terms allow `owed`.
pub spec fn over_sequences(
  question: Question,
  sizes: [SizeOdds],
  policy: Policy,
  claims: Int,
  loss: Int,
  owed: Int,
) -> Int {
  decreases claims

  if claims <= 0 {
    paid = min(owed, policy.annual_limit)
    return answer(question, loss - paid, paid == policy.annual_limit)
  }

  sizes.sum(row => {
    next_owed = owed + per_claim_payment(policy, row.size)
    row.odds * over_sequences(question, sizes, policy, claims - 1, loss + row.size, next_owed)
  })
}

// The highest number of claims that any row gives.
pub spec fn longest_year(counts: [CountOdds]) -> Int {
  claim every row in counts { row.claims <= result }
  claim counts.is_empty() or any row in counts { row.claims == result }

  last = counts.last() else return 0
  max(longest_year(counts[..counts.size - 1]), last.claims)
}

pub spec fn largest_size(sizes: [SizeOdds]) -> Int {
  claim result >= 0 and every row in sizes { row.size <= result }
  claim sizes.is_empty() or any row in sizes { row.size == result }

  last = sizes.last() else return 0
  max(largest_size(sizes[..sizes.size - 1]), last.size)
}

pub spec fn largest_loss(risk: Risk) -> Int {
  longest_year(risk.claim_counts) * largest_size(risk.claim_sizes)
}

// `over_sequences` for all the years that have one row's number of claims. A sequence of n claims
// has its chance over the nth power of the size odds' sum, so the power here puts years of every
// length over the same denominator.
pub spec fn over_count(question: Question, risk: Risk, policy: Policy, row: CountOdds) -> Int {
  missing_claims = longest_year(risk.claim_counts) - row.claims
  scale = big.power(risk.claim_sizes.sum(size => size.odds), missing_claims)
  row.odds * scale * over_sequences(question, risk.claim_sizes, policy, row.claims, 0, 0)
}

// Divided by its value for `any_year`, this is the question's chance or average.
pub spec fn over_years(question: Question, risk: Risk, policy: Policy) -> Int {
  risk.claim_counts.sum(row => over_count(question, risk, policy, row))
}

pub spec fn stated_risk(plan: Plan) -> Risk {
  Risk { claim_counts: plan.claim_counts, claim_sizes: plan.claim_sizes }
}

pub spec fn stated_terms(quote: Quote) -> Policy {
  Policy {
    deductible: quote.deductible,
    claim_limit: quote.claim_limit,
    annual_limit: quote.annual_limit,
  }
}

// Under these terms, the company keeps the whole of every loss.
pub spec fn no_cover() -> Policy { Policy { deductible: 0, claim_limit: 0, annual_limit: 0 } }

// `over_years` for the plan's odds and the quote's terms.
pub spec fn under_quote(question: Question, plan: Plan, quote: Quote) -> Int {
  over_years(question, stated_risk(plan), stated_terms(quote))
}

// True if each quote's premium and the largest loss together fit in 64 bits.
pub spec fn amounts_fit(plan: Plan) -> Bool {
  every quote in plan.quotes {
    quote.premium + largest_loss(stated_risk(plan)) <= Int.max_value()
  }
}

// The harm that must never happen: the odds have the company keep more than it lost.
pub proof fn cover_never_hurts(risk: Risk, policy: Policy, amount: Money) {
  spec question = Question.keeps_more_than(amount)
  claim over_years(question, risk, policy) <= over_years(question, risk, no_cover())

  prove every row in risk.claim_counts {
    over_count(question, risk, policy, row) <= over_count(question, risk, no_cover(), row)
  } by {
    sequences_keep_less(risk.claim_sizes, policy, amount, row.claims, 0, 0)
  }
}

// Nor may they count on more from the insurer than its annual limit.
pub proof fn cover_helps_by_at_most_its_limit(risk: Risk, policy: Policy, loss: Money) {
  spec loses_more = Question.keeps_more_than(loss)
  spec keeps_the_rest = Question.keeps_more_than(loss - policy.annual_limit)
  claim over_years(loses_more, risk, no_cover()) <= over_years(keeps_the_rest, risk, policy)

  prove every row in risk.claim_counts {
    over_count(loses_more, risk, no_cover(), row) <= over_count(keeps_the_rest, risk, policy, row)
  } by {
    sequences_keep_the_rest(risk.claim_sizes, policy, loss, row.claims, 0, 0)
  }
}
