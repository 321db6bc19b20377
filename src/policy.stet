// How a policy divides losses between the company and the insurer.

// An amount in whole money units.
pub type Money = Int where it >= 0

pub data Policy { deductible: Money, claim_limit: Money, annual_limit: Money }

pub const uninsured = Policy { deductible: 0, claim_limit: 0, annual_limit: 0 }

// Who pays what for one claim.
pub data Shares { company: Money, insurer: Money }

// What the insurer owes for a claim under the per-claim terms, before the annual limit applies.
pub fn Policy.owed(self, loss: Money) -> Money {
  if loss <= @deductible { 0 } else { min(loss - @deductible, @claim_limit) }
}

// Divides a claim when `cover_left` of the annual limit is still unused.
pub fn Policy.divide(self, loss: Money, cover_left: Money) -> Shares {
  claim result.company + result.insurer == loss
  claim result.insurer <= @claim_limit and result.insurer <= cover_left
  claim result.company >= min(loss, @deductible)

  // The company pays more than its deductible only once a limit has been reached.
  claim result.company <= @deductible or result.insurer == min(@claim_limit, cover_left)

  insurer = min(@owed(loss), cover_left)
  Shares { company: loss - insurer, insurer }
}
