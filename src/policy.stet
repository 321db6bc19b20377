// How a policy divides losses between the company and the insurer.

// An amount in whole money units.
pub type Money = Int where it >= 0

pub type ClaimCount = Int where it >= 0

pub data Policy { deductible: Money, claim_limit: Money, annual_limit: Money }

// A limit that never cuts a payment, since a plan is refused if it could lose more than this.
pub const no_limit: Money = Int.max_value()

pub const uninsured = Policy { deductible: 0, claim_limit: 0, annual_limit: 0 }

// Who pays what.
pub data Shares { company: Money, insurer: Money }

// What the insurer owes for a claim under the per-claim terms, before the annual limit applies.
pub fn Policy.owed(self, loss: Money) -> Money {
  if loss <= @deductible { 0 } else { min(loss - @deductible, @claim_limit) }
}

// Divides a claim, or several of the same size, when `cover_left` of the annual limit is unused.
pub fn Policy.divide(self, loss: Money, cover_left: Money, claims: ClaimCount = 1) -> Shares {
  proved require claims * loss <= Int.max_value()
  claim result.company + result.insurer == claims * loss
  claim result.insurer <= claims * @claim_limit and result.insurer <= cover_left
  claim result.company >= claims * min(loss, @deductible)

  // The company pays more than its deductibles only once a limit has been reached.
  claim result.company <= claims * @deductible
    or result.insurer == min(claims * @claim_limit, cover_left)

  insurer = min(claims * @owed(loss), cover_left)
  Shares { company: claims * loss - insurer, insurer }
}
