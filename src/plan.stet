// Reads and checks what the finance department supplies: the odds, the risk limit and the quotes.

part forms

import json { Json }
import system
import ./definition {
  amounts_fit, largest_stated_loss, largest_total, stated_losses, stated_risk, stated_terms,
  unlimited,
}
import ./insurance { Insurance, InsuredKind }
import ./names {
  Name, are_different, are_keys_of, check_names, control_code, is_unambiguous, name_key,
}
import ./policy { Money, Policy, no_limit, uninsured }
import ./risk { CountTable, ReturnPeriod, Risk, SizeTable }

// A kind of loss, such as theft or fire.
pub data Kind is Json { name: Name, claim_counts: CountTable, claim_sizes: SizeTable }

pub fn Kind.risk(self) -> Risk {
  claim result == stated_risk(self)

  Risk { claim_counts: @claim_counts, claim_sizes: @claim_sizes }
}

// `policies` has the terms for each of the plan's kinds, in their order.
pub data Quote { name: Name, premium: Money, annual_limit: Money, policies: List<Policy> }

pub type Kinds = List<Kind> where it.size > 0, "needs at least one kind"
pub type Quotes<T> = List<T> where it.size > 0, "needs at least one quote"

// The two ways to write a plan. A plain one doesn't tell kinds of loss apart, so it's read as a
// single kind that has no annual limit but the quote's. Only a breakdown treats the two
// differently.
pub type Form = plain | with_kinds

pub data Plan {
  form: Form,
  kinds: Kinds,
  bad_year_one_in: ReturnPeriod,
  risk_limit: Money,
  quotes: Quotes<Quote>,
}
  where every quote in quotes { quote.policies.size == kinds.size },
    form is :with_kinds
      or (kinds.size == 1 and every quote in quotes {
        every policy in quote.policies { policy.annual_limit == no_limit }
      })

pub fn Plan.insurance(self, quote: Quote) -> Insurance {
  proved require quote.policies.size == @kinds.size
  claim result == stated_terms(self, quote)
  claim largest_total(result.kinds) == largest_stated_loss(@kinds)

  kinds = List.filled_by(@kinds.size, at => InsuredKind {
    risk: @kinds[at].risk(),
    policy: quote.policies[at],
  })

  Insurance { kinds, annual_limit: quote.annual_limit }
}

pub fn Plan.without_insurance(self) -> Insurance {
  claim result == stated_losses(self)
  claim largest_total(result.kinds) == largest_stated_loss(@kinds)

  Insurance {
    kinds: @kinds.map(kind => InsuredKind { risk: kind.risk(), policy: uninsured }),
    annual_limit: 0,
  }
}

pub fn Plan.quote_names(self) -> List<Name> { @quotes.map(quote => quote.name) }

pub fn Plan.quote_position(self, name: Str) -> Size? {
  claim match result {
    some(at) => at < @quotes.size and name_key(@quotes[at].name) == name_key(name)
    none => every quote in @quotes { name_key(quote.name) != name_key(name) }
  }

  @quotes.find_where(quote => name_key(quote.name) == name_key(name))
}

pub fn Plan.find_quote(self, name: Str) -> read Quote? {
  claim match result {
    some(found) => @quotes.has(found) and name_key(found.name) == name_key(name)
    none => every quote in @quotes { name_key(quote.name) != name_key(name) }
  }

  @quotes[try @quote_position(name)]
}

pub data InvalidPlan { message: Text }

pub InvalidPlan is Shown {
  fn text(self) -> LogLine { system.unquoted_line(@message) }
}

fn repeated_name(name: Str, noun: Str) -> InvalidPlan {
  InvalidPlan { message: "two {noun} are named \"{name}\"" }
}

// No amount that's worked out later is more than the largest premium plus the largest loss.
fn check_amounts_fit(plan: Plan) {
  claim succeeds == amounts_fit(plan)

  var worst = i128(plan.quotes.map(quote => quote.premium).max() else never)
  spec premium = worst
  for at, kind in plan.kinds {
    invariant worst == premium + largest_stated_loss(plan.kinds[..at]) and worst <= Int.max_value()

    risk = kind.risk()
    worst += i128(risk.most_claims()) * risk.largest_claim()
    if worst > Int.max_value() {
      most = Int.max_value().with_commas()
      fail InvalidPlan {
        message: "the worst year's losses and a premium add up to more than {most}",
      }
    }
  }
}

spec fn is_acceptable(plan: Plan) -> Bool {
  are_different(plan.kinds.map(kind => kind.name))
    and are_different(plan.quotes.map(quote => quote.name))
    and amounts_fit(plan)
}

pub fn Plan.parse(source: [u8]) -> Plan {
  spec text = json.unmarked(source)
  claim if succeeds { is_acceptable(result) }
  claim if succeeds { is_written_in(text, result) }

  // The harm that must never happen: a name could mean either of two quotes, or of two kinds.
  claim if succeeds {
    is_unambiguous(result.quotes.map(quote => quote.name))
      and is_unambiguous(result.kinds.map(kind => kind.name))
  }

  // A plan that's written correctly is never refused.
  claim every plan: Plan {
    if is_utf8(text) and is_written_in(text, plan) and is_acceptable(plan) {
      succeeds and result == plan
    }
  }

  plan = read_either_form(source)
  if check_names(plan.quote_names()) is :repeated(name) { fail repeated_name(name, "quotes") }
  check_amounts_fit(plan)
  plan
}
