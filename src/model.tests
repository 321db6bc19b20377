// A slow, plain model for tests. It lists every sequence of claims, and follows the spec's words
// without calling the program's own code.

import ./policy { Policy }
import ./risk { CountOdds, Risk, SizeOdds }

// These are small, so that every year can be listed and amounts often meet a limit exactly.
pub type Amount = Int where 0 <= it <= 12
pub type FewClaims = Int where 0 <= it <= 4
pub type SmallOdds = Int where 1 <= it <= 5
pub type Counts = List<(FewClaims, SmallOdds)> where 1 <= it.size <= 4
pub type Sizes = List<(Amount, SmallOdds)> where 1 <= it.size <= 4

pub data Tables { counts: Counts, sizes: Sizes }

pub fn Tables.risk(self) -> Risk {
  Risk {
    claim_counts: @counts.map(((claims, odds)) => CountOdds { claims, odds }),
    claim_sizes: @sizes.map(((size, odds)) => SizeOdds { size, odds }),
  }
}

pub data Terms { deductible: Amount, claim_limit: Amount, annual_limit: Amount }

pub fn Terms.policy(self) -> Policy {
  Policy { deductible: @deductible, claim_limit: @claim_limit, annual_limit: @annual_limit }
}

// Takes each table as pairs of a value and its odds.
pub fn risk_of(counts: [(Int, Int)], sizes: [(Int, Int)]) -> Risk {
  Risk {
    claim_counts: counts.map(((claims, odds)) => CountOdds { claims, odds }),
    claim_sizes: sizes.map(((size, odds)) => SizeOdds { size, odds }),
  }
}

pub data Year { claims: List<Int>, weight: Int }

pub fn Year.paid_by_insurer(self, policy: Policy) -> Int {
  owed = @claims.sum(loss => min(max(loss - policy.deductible, 0), policy.claim_limit))
  min(owed, policy.annual_limit)
}

pub fn Year.kept(self, policy: Policy) -> Int { @claims.sum() - @paid_by_insurer(policy) }

// Lists each year of up to four claims. Weights are in proportion to chances.
pub fn all_years(risk: Risk) -> List<Year> {
  size_odds = risk.claim_sizes.sum(row => row.odds)
  risk.claim_counts.flat_map(count => {
    var years: List<Year> = [
      Year { claims: [], weight: count.odds * size_odds.pow(4 - count.claims) },
    ]
    for _ in 0..count.claims {
      years = years.flat_map(year => risk.claim_sizes.map(row => {
        Year { claims: year.claims + [row.size], weight: year.weight * row.odds }
      }))
    }

    years
  })
}
