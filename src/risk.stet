// The odds for the number and size of a year's claims.

import json { Json }
import ./definition { largest_size, longest_year }
import ./policy { ClaimCount, Money }

// Odds are relative to the others in their table, so 3 and 1 mean 75% and 25%.
pub type Odds = Int where it >= 1

pub data CountOdds is Json { claims: ClaimCount, odds: Odds }
pub data SizeOdds is Json { size: Money, odds: Odds }

// Rows may come in any order, and the odds of rows with the same value add up.
pub type CountTable = List<CountOdds> where it.size > 0, "needs at least one row"
pub type SizeTable = List<SizeOdds> where it.size > 0, "needs at least one row"

pub data Risk { claim_counts: CountTable, claim_sizes: SizeTable }

pub fn Risk.most_claims(self) -> ClaimCount {
  claim result == longest_year(@claim_counts)

  @claim_counts.map(row => row.claims).max() else never
}

pub fn Risk.largest_claim(self) -> Money {
  claim result == largest_size(@claim_sizes)

  @claim_sizes.map(row => row.size).max() else never
}

// The N of a 1-in-N year.
pub type ReturnPeriod = Int where it >= 2
