// A slow, plain model for tests. It lists every sequence of claims, and follows the spec's words
// without calling the program's own code.

import big { Nat }
import ./fraction { Fraction }
import ./insurance { Insurance, InsuredKind }
import ./policy { Policy }
import ./risk { CountOdds, Risk, SizeOdds }

// These are small, so that every year can be listed and amounts often meet a limit exactly.
pub type Amount = Int where 0 <= it <= 12
pub type FewClaims = Int where 0 <= it <= 4
pub type SmallOdds = Int where 1 <= it <= 5
pub type Counts = List<(FewClaims, SmallOdds)> where 1 <= it.size <= 4
pub type Sizes = List<(Amount, SmallOdds)> where 1 <= it.size <= 4

pub data Tables { counts: Counts, sizes: Sizes }

pub fn Tables.risk(self) -> Risk {
  risk_of(@counts.map(row => pair(row)), @sizes.map(row => pair(row)))
}

pub data Terms { deductible: Amount, claim_limit: Amount, annual_limit: Amount }

pub fn Terms.policy(self) -> Policy {
  Policy { deductible: @deductible, claim_limit: @claim_limit, annual_limit: @annual_limit }
}

// Quotes, each as its premium and its terms.
pub type Offers = List<(Amount, Terms)> where 1 <= it.size <= 4

pub type ShortPeriod = Int where 2 <= it <= 40
pub type LowLimit = Int where 0 <= it <= 40

// Takes each table as pairs of a value and its odds.
pub fn risk_of(counts: [(Int, Int)], sizes: [(Int, Int)]) -> Risk {
  Risk {
    claim_counts: counts.map(((claims, odds)) => CountOdds { claims, odds }),
    claim_sizes: sizes.map(((size, odds)) => SizeOdds { size, odds }),
  }
}

// Widens a drawn row, which Stet doesn't do for a whole list.
fn pair(row: (Int, Int)) -> (Int, Int) { row }

// As a plan without kinds is read: the annual limit is the quote's, and the kind has none of its
// own.
pub fn without_kinds(risk: Risk, terms: Policy) -> Insurance {
  policy = Policy { ..terms, annual_limit: Int.max_value() }
  Insurance { kinds: [InsuredKind { risk, policy }], annual_limit: terms.annual_limit }
}

pub fn equals(fraction: Fraction, numerator: Int, denominator: Int) -> Bool {
  fraction.numerator.mul(Nat.from_u64(u64(denominator)))
    == fraction.denominator.mul(Nat.from_u64(u64(numerator)))
}

pub data Year { claims: List<Int>, weight: Int }

pub fn Year.paid_by_insurer(self, policy: Policy) -> Int {
  owed = @claims.sum(loss => min(max(loss - policy.deductible, 0), policy.claim_limit))
  min(owed, policy.annual_limit)
}

pub fn Year.kept(self, policy: Policy) -> Int { @claims.sum() - @paid_by_insurer(policy) }

// Lists each year. Weights are in proportion to chances.
pub fn all_years(risk: Risk) -> List<Year> {
  size_odds = risk.claim_sizes.sum(row => row.odds)
  most_claims = risk.claim_counts.map(row => row.claims).max() else never
  risk.claim_counts.flat_map(count => {
    var years: List<Year> = [
      Year { claims: [], weight: count.odds * size_odds.pow(most_claims - count.claims) },
    ]
    for _ in 0..count.claims {
      years = years.flat_map(year => risk.claim_sizes.map(row => {
        Year { claims: year.claims + [row.size], weight: year.weight * row.odds }
      }))
    }

    years
  })
}

// These are smaller still, since every year of each kind meets every year of the others.
pub type FewerClaims = Int where 0 <= it <= 2
pub type ShortCounts = List<(FewerClaims, SmallOdds)> where 1 <= it.size <= 2
pub type ShortSizes = List<(Amount, SmallOdds)> where 1 <= it.size <= 3
pub type SharedLimit = Int where 0 <= it <= 40

pub data SmallKind { counts: ShortCounts, sizes: ShortSizes, terms: Terms }
pub type SmallKinds = List<SmallKind> where 1 <= it.size <= 3

pub fn SmallKind.risk(self) -> Risk {
  risk_of(@counts.map(row => pair(row)), @sizes.map(row => pair(row)))
}

pub fn insurance_of(kinds: [SmallKind], annual_limit: Int) -> Insurance {
  insured = kinds.map(kind => InsuredKind { risk: kind.risk(), policy: kind.terms.policy() })
  Insurance { kinds: insured, annual_limit }
}

// A year of all the kinds together. `owed` is the sum of what their own terms pay.
pub data WholeYear { loss: Int, owed: Int, has_spent_a_limit: Bool, weight: Int }

pub fn WholeYear.kept(self, annual_limit: Int) -> Int { @loss - min(@owed, annual_limit) }

pub fn WholeYear.runs_out(self, annual_limit: Int) -> Bool {
  @owed >= annual_limit or @has_spent_a_limit
}

// Lists each way to choose a year of every kind.
pub fn whole_years(kinds: [InsuredKind]) -> List<WholeYear> {
  var wholes: List<WholeYear> = [
    WholeYear { loss: 0, owed: 0, has_spent_a_limit: false, weight: 1 },
  ]
  for kind in kinds {
    limit = kind.policy.annual_limit
    wholes = all_years(kind.risk).flat_map(year => wholes.map(whole => {
      paid = year.paid_by_insurer(kind.policy)
      WholeYear {
        loss: whole.loss + year.claims.sum(),
        owed: whole.owed + paid,
        has_spent_a_limit: whole.has_spent_a_limit or (limit > 0 and paid == limit),
        weight: whole.weight * year.weight,
      }
    }))
  }

  wholes
}
