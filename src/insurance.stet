// What a quote covers: each kind of loss under its own policy, and all of them under one limit.

import ./policy { Money, Policy }
import ./risk { Risk }

pub data InsuredKind { risk: Risk, policy: Policy }

// The kinds are independent of each other. `annual_limit` caps the sum of their policies' payments.
pub data Insurance { kinds: List<InsuredKind>, annual_limit: Money }

// One kind, under its own three terms and no others.
pub fn InsuredKind.alone(take self) -> Insurance {
  Insurance { annual_limit: @policy.annual_limit, kinds: [self] }
}
