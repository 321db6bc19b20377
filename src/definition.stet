// What the program's figures mean, in the spec's words. This is only for claims, and is kept apart
// from the code that it judges: it reads the plan's fields, and calls none of the program's
// functions. It lists every sequence of claims, and applies the annual limits at year's end.

part proofs/definition

import big
import ./insurance { Insurance, InsuredKind }
import ./plan { Kind, Plan, Quote }
import ./policy { Money, Policy }
import ./risk { CountOdds, Risk, SizeOdds }

// Something to add up over all the years. Each one but `amount_kept` picks out some of them.
pub type Question =
  | any_year
  | ends_with(kept: Int, is_exhausted: Bool)
  | keeps_more_than(Int)
  | exhausts_cover
  | amount_kept

pub spec fn answer(question: Question, kept: Int, is_exhausted: Bool) -> Int {
  match question {
    :any_year => 1
    :ends_with(amount, exhausted) => if kept == amount and is_exhausted == exhausted {
      1
    } else {
      0
    }
    :keeps_more_than(amount) => if kept > amount { 1 } else { 0 }
    :exhausts_cover => if is_exhausted { 1 } else { 0 }
    :amount_kept => kept
  }
}

pub spec fn per_claim_payment(policy: Policy, size: Int) -> Int {
  min(max(size - policy.deductible, 0), policy.claim_limit)
}

// The highest number of claims that any row gives.
pub spec fn longest_year(counts: [CountOdds]) -> Int {
  claim every row in counts { row.claims <= result }
  claim counts.is_empty() or any row in counts { row.claims == result }

  last = counts.last() else return 0
  max(longest_year(counts[..counts.size - 1]), last.claims)
}

pub spec fn largest_size(sizes: [SizeOdds]) -> Int {
  claim result >= 0 and every row in sizes { row.size <= result }
  claim sizes.is_empty() or any row in sizes { row.size == result }

  last = sizes.last() else return 0
  max(largest_size(sizes[..sizes.size - 1]), last.size)
}

pub spec fn largest_loss(risk: Risk) -> Int {
  longest_year(risk.claim_counts) * largest_size(risk.claim_sizes)
}

pub spec fn largest_total(kinds: [InsuredKind]) -> Int {
  kinds.sum(kind => largest_loss(kind.risk))
}

// One kind's claims in a year, in the order in which they happen.
pub spec data Year { claims: List<Int>, weight: Int }

pub spec fn Year.loss(self) -> Int { @claims.sum() }

pub spec fn Year.owed(self, policy: Policy) -> Int {
  @claims.sum(size => per_claim_payment(policy, size))
}

// What the insurer pays under the kind's own three terms.
pub spec fn Year.payment(self, policy: Policy) -> Int { min(@owed(policy), policy.annual_limit) }

pub spec fn Year.with_claim(self, row: SizeOdds) -> Year {
  Year { claims: @claims + [row.size], weight: @weight * row.odds }
}

// Every way for `start` to have this many more claims.
pub spec fn sequences(start: Year, sizes: [SizeOdds], claims: Int) -> [Year] {
  decreases claims

  if claims <= 0 { return [start] }
  sizes.flat_map(row => sequences(start.with_claim(row), sizes, claims - 1))
}

// A sequence of n claims has its chance over the nth power of the size odds' sum, so the power here
// puts years of every length over the same denominator.
pub spec fn before_any_claim(risk: Risk, row: CountOdds) -> Year {
  missing_claims = longest_year(risk.claim_counts) - row.claims
  scale = big.power(risk.claim_sizes.sum(size => size.odds), missing_claims)
  Year { claims: [], weight: row.odds * scale }
}

// The years that have one row's number of claims.
pub spec fn years_with_count(risk: Risk, row: CountOdds) -> [Year] {
  sequences(before_any_claim(risk, row), risk.claim_sizes, row.claims)
}

pub spec fn possible_years(risk: Risk) -> [Year] {
  risk.claim_counts.flat_map(row => years_with_count(risk, row))
}

// What the kinds so far have lost, and what their own terms pay.
pub spec data Totals { loss: Int, owed: Int, has_spent_a_limit: Bool }

pub spec fn Totals.plus(self, year: Year, policy: Policy) -> Totals {
  is_spent = policy.annual_limit > 0 and year.payment(policy) == policy.annual_limit
  Totals {
    loss: @loss + year.loss(),
    owed: @owed + year.payment(policy),
    has_spent_a_limit: @has_spent_a_limit or is_spent,
  }
}

// Adds up the answers for every way to choose a year of each kind, each times the product of those
// years' weights. `limit` is the quote's annual limit.
pub spec fn over_kinds(
  question: Question,
  kinds: [InsuredKind],
  limit: Int,
  so_far: Totals,
) -> Int {
  decreases kinds.size

  if kinds.is_empty() {
    paid = min(so_far.owed, limit)
    return answer(question, so_far.loss - paid, paid == limit or so_far.has_spent_a_limit)
  }

  possible_years(kinds[0].risk).sum(year => {
    year.weight * over_kinds(question, kinds[1..], limit, so_far.plus(year, kinds[0].policy))
  })
}

pub spec fn nothing_yet() -> Totals { Totals { loss: 0, owed: 0, has_spent_a_limit: false } }

// Divided by its value for `any_year`, this is the question's chance or average.
pub spec fn over_years(question: Question, insurance: Insurance) -> Int {
  over_kinds(question, insurance.kinds, insurance.annual_limit, nothing_yet())
}

// Something to add up over one kind's years, under its own three terms alone.
pub type OwnQuestion = any_year | amount_lost | amount_kept | reaches_limit

pub spec fn own_answer(question: OwnQuestion, year: Year, policy: Policy) -> Int {
  match question {
    :any_year => 1
    :amount_lost => year.loss()
    :amount_kept => year.loss() - year.payment(policy)
    :reaches_limit => if year.owed(policy) >= policy.annual_limit { 1 } else { 0 }
  }
}

pub spec fn over_own_years(question: OwnQuestion, kind: InsuredKind) -> Int {
  possible_years(kind.risk).sum(year => year.weight * own_answer(question, year, kind.policy))
}

// Adds up, as `over_kinds` does, how far the kinds' payments go beyond the quote's annual limit.
pub spec fn weighted_beyond(kinds: [InsuredKind], limit: Int, owed: Int) -> Int {
  decreases kinds.size

  if kinds.is_empty() { return max(owed - limit, 0) }
  possible_years(kinds[0].risk).sum(year => {
    year.weight * weighted_beyond(kinds[1..], limit, owed + year.payment(kinds[0].policy))
  })
}

pub spec fn stated_risk(kind: Kind) -> Risk {
  Risk { claim_counts: kind.claim_counts, claim_sizes: kind.claim_sizes }
}

// Under these terms, the company keeps the whole of every loss.
pub spec fn no_cover() -> Policy { Policy { deductible: 0, claim_limit: 0, annual_limit: 0 } }

// The highest limit that there can be, which stands for having none.
pub spec fn unlimited() -> Int { Int.max_value() }

// Each of the plan's kinds, under the quote's terms for it.
pub spec fn stated_terms(plan: Plan, quote: Quote) -> Insurance {
  kinds = range_list(0, plan.kinds.size).map(at => {
    InsuredKind {
      risk: stated_risk(plan.kinds[at]),
      policy: quote.policies.get(at) else no_cover(),
    }
  })

  Insurance { kinds, annual_limit: quote.annual_limit }
}

// Each of the plan's kinds, with no cover.
pub spec fn stated_losses(plan: Plan) -> Insurance {
  kinds = plan.kinds.map(kind => InsuredKind { risk: stated_risk(kind), policy: no_cover() })
  Insurance { kinds, annual_limit: 0 }
}

// `over_years` for the plan's odds and the quote's terms.
pub spec fn under_quote(question: Question, plan: Plan, quote: Quote) -> Int {
  over_years(question, stated_terms(plan, quote))
}

pub spec fn largest_stated_loss(kinds: [Kind]) -> Int {
  kinds.sum(kind => largest_loss(stated_risk(kind)))
}

// True if each quote's premium and the largest loss together fit in 64 bits.
pub spec fn amounts_fit(plan: Plan) -> Bool {
  every quote in plan.quotes {
    quote.premium + largest_stated_loss(plan.kinds) <= Int.max_value()
  }
}

// True if `bare` has the same kinds of loss, and pays nothing for any of them.
pub spec fn is_uninsured(bare: [InsuredKind], kinds: [InsuredKind]) -> Bool {
  bare.size == kinds.size
    and every at, kind in kinds { bare[at].risk == kind.risk and bare[at].policy == no_cover() }
}

// The harm that must never happen: the odds have the company keep more than it lost.
pub proof fn cover_never_hurts(insurance: Insurance, bare: Insurance, amount: Money) {
  require is_uninsured(bare.kinds, insurance.kinds)

  spec question = Question.keeps_more_than(amount)
  claim over_years(question, insurance) <= over_years(question, bare)

  kinds_keep_less(
    insurance.kinds,
    insurance.annual_limit,
    nothing_yet(),
    bare.kinds,
    bare.annual_limit,
    nothing_yet(),
    amount,
  )
}

// Nor may they count on more from the insurer than the quote's annual limit.
pub proof fn cover_helps_by_at_most_its_limit(insurance: Insurance, bare: Insurance, loss: Money) {
  require is_uninsured(bare.kinds, insurance.kinds)

  spec keeps_the_rest = Question.keeps_more_than(loss - insurance.annual_limit)
  claim over_years(:keeps_more_than(loss), bare) <= over_years(keeps_the_rest, insurance)

  kinds_keep_less(
    insurance.kinds,
    insurance.annual_limit,
    nothing_yet(),
    bare.kinds,
    bare.annual_limit,
    nothing_yet(),
    loss,
  )
}

// A year counts the same whichever order its claims come in.
pub proof fn order_of_claims_is_irrelevant(a: Year, b: Year, policy: Policy) {
  require is_permutation(a.claims, b.claims)
  claim a.loss() == b.loss() and a.owed(policy) == b.owed(policy)
}

// No figure depends on the order of the kinds, though they take turns at the quote's limit.
pub proof fn order_of_kinds_is_irrelevant(question: Question, a: Insurance, b: Insurance) {
  require is_permutation(a.kinds, b.kinds), a.annual_limit == b.annual_limit
  claim over_years(question, a) == over_years(question, b)

  any_order_will_do(question, a.kinds, b.kinds, a.annual_limit, nothing_yet())
}
