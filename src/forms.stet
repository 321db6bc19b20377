// How a plan is written in JSON. Every term is required, since a quote would look better than it is
// if one were forgotten.
part of plan

pub data PlainQuote is Json {
  name: Name,
  premium: Money,
  deductible: Money,
  claim_limit: Money,
  annual_limit: Money,
}

// A plan that doesn't tell kinds of loss apart.
pub data PlainPlan is Json {
  claim_counts: CountTable,
  claim_sizes: SizeTable,
  bad_year_one_in: ReturnPeriod,
  risk_limit: Money,
  quotes: Quotes<PlainQuote>,
}

// It counts as one kind, whose annual limit is the quote's.
spec fn PlainPlan.says(self, plan: Plan) -> Bool {
  plan.kinds == [Kind { name: "All", claim_counts: @claim_counts, claim_sizes: @claim_sizes }]
    and plan.bad_year_one_in == @bad_year_one_in
    and plan.risk_limit == @risk_limit
    and plan.quotes.size == @quotes.size
    and every at, written in @quotes {
      spec quote = plan.quotes[at]
      quote.name == written.name
        and quote.premium == written.premium
        and quote.annual_limit == written.annual_limit
        and every policy in quote.policies {
          policy.deductible == written.deductible
            and policy.claim_limit == written.claim_limit
            and policy.annual_limit == written.annual_limit
        }
    }
}

pub fn PlainPlan.plan(self) -> Plan {
  claim @says(result)

  all = Kind { name: "All", claim_counts: @claim_counts, claim_sizes: @claim_sizes }
  quotes = @quotes.map(quote => {
    policy = Policy {
      deductible: quote.deductible,
      claim_limit: quote.claim_limit,
      annual_limit: quote.annual_limit,
    }

    Quote {
      name: quote.name,
      premium: quote.premium,
      annual_limit: quote.annual_limit,
      policies: [policy],
    }
  })

  Plan { kinds: [all], bad_year_one_in: @bad_year_one_in, risk_limit: @risk_limit, quotes }
}
