// The odds for the number and size of a year's claims.

import ./policy { Money }

// Odds are relative to the others in their table, so 3 and 1 mean 75% and 25%.
pub type Odds = Int where it >= 1

pub type ClaimCount = Int where it >= 0

pub data CountOdds { claims: ClaimCount, odds: Odds }
pub data SizeOdds { size: Money, odds: Odds }

pub data Risk { claim_counts: List<CountOdds>, claim_sizes: List<SizeOdds> }
  where claim_counts.size > 0 and claim_sizes.size > 0

pub fn Risk.most_claims(self) -> ClaimCount {
  @claim_counts.map(row => row.claims).max() else panic("a table has at least one row")
}

pub fn Risk.largest_claim(self) -> Money {
  @claim_sizes.map(row => row.size).max() else panic("a table has at least one row")
}
