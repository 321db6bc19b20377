// What a quote covers: each kind of loss under its own policy, and all of them under one limit.

import ./policy { Money, Policy }
import ./risk { Risk }

pub data InsuredKind { risk: Risk, policy: Policy }

// The kinds are independent of each other. `annual_limit` caps the sum of their policies' payments.
pub data Insurance { kinds: List<InsuredKind>, annual_limit: Money }

// One kind, under its own three terms and no others.
pub fn InsuredKind.alone(take self) -> Insurance {
  Insurance { annual_limit: @policy.annual_limit, kinds: [self] }
}

// The same kind, with an annual limit that's no higher than the quote's. It's paid just the same,
// but its years can be counted together as soon as they reach that limit.
pub fn InsuredKind.within(self, quote_limit: Money) -> InsuredKind {
  annual_limit = min(@policy.annual_limit, quote_limit)
  InsuredKind { risk: @risk, policy: Policy { ..@policy, annual_limit } }
}
