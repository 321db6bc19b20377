// Reads and checks what the finance department supplies: the odds, the risk limit and the quotes.

import json { Json }
import system
import unicode
import ./definition { amounts_fit, stated_risk, stated_policy }
import ./insurance { Insurance, InsuredKind }
import ./measures { ReturnPeriod }
import ./policy { Money, Policy }
import ./risk { CountTable, Risk, SizeTable }

pub type Name = Text where is_name(it), "can't be blank or hold control characters"

// Names are compared by what a reader sees, since the report tells quotes apart by nothing else.
fn name_key(name: Str) -> Text {
  var visible = ""
  for char in name.chars {
    if unicode.is_default_ignorable(char) { continue }
    visible.push_char(if char.is_space() { ' ' } else { char })
  }

  unicode.name_key(visible)
}

fn is_name(text: Str) -> Bool {
  not name_key(text).is_empty() and not text.char_list().any(char => char.is_unsafe_to_print())
}

// Every term is required, since a quote would look better than it is if one were forgotten.
pub data Quote is Json {
  name: Name,
  premium: Money,
  deductible: Money,
  claim_limit: Money,
  annual_limit: Money,
}

pub fn Quote.policy(self) -> Policy {
  claim result == stated_policy(self)

  Policy { deductible: @deductible, claim_limit: @claim_limit, annual_limit: @annual_limit }
}

pub type Quotes = List<Quote> where it.size > 0, "needs at least one quote"

pub data Plan is Json {
  claim_counts: CountTable,
  claim_sizes: SizeTable,
  bad_year_one_in: ReturnPeriod,
  risk_limit: Money,
  quotes: Quotes,
}

pub fn Plan.risk(self) -> Risk {
  claim result == stated_risk(self)

  Risk { claim_counts: @claim_counts, claim_sizes: @claim_sizes }
}

pub fn Plan.under(self, policy: Policy) -> Insurance {
  InsuredKind { risk: @risk(), policy }.alone()
}

pub fn Plan.find_quote(self, name: Str) -> read Quote? {
  claim match result {
    some(found) => @quotes.has(found) and name_key(found.name) == name_key(name)
    none => every quote in @quotes { name_key(quote.name) != name_key(name) }
  }

  @quotes.first_where(quote => name_key(quote.name) == name_key(name))
}

pub data InvalidPlan { message: Text }

pub InvalidPlan is Shown {
  fn text(self) -> LogLine { system.unquoted_line(@message) }
}

spec fn have_own_names(quotes: [Quote]) -> Bool {
  every later in 0..quotes.size {
    every earlier in 0..later {
      name_key(quotes[earlier].name) != name_key(quotes[later].name)
    }
  }
}

fn check_names(quotes: [Quote]) {
  claim succeeds == have_own_names(quotes)

  var seen = Set<Text>()
  for at, quote in quotes {
    // The names so far are all different, and `seen` holds just their keys.
    invariant have_own_names(quotes[..at])
    invariant every i in 0..at { seen.has(name_key(quotes[i].name)) }
    invariant every key in seen {
      any i in 0..at { name_key(quotes[i].name) == key }
    }

    if not seen.add(name_key(quote.name)) {
      fail InvalidPlan { message: "two quotes are named \"{quote.name}\"" }
    }
  }
}

// No amount that's worked out later is more than the largest premium plus the largest loss.
fn check_amounts_fit(plan: Plan) {
  claim succeeds == amounts_fit(plan)

  risk = plan.risk()
  largest_loss = i128(risk.most_claims()) * risk.largest_claim()
  if plan.quotes.any(quote => largest_loss + quote.premium > Int.max_value()) {
    most = Int.max_value().with_commas()
    fail InvalidPlan { message: "the worst year's losses and a premium add up to more than {most}" }
  }
}

pub fn Plan.parse(source: [u8]) -> Plan {
  claim if succeeds { amounts_fit(result) and have_own_names(result.quotes) }
  claim if succeeds { json.means_strictly(json.unmarked(source), result) }

  // A plan that's written correctly is never refused.
  claim every plan: Plan {
    spec text = json.unmarked(source)
    if is_utf8(text)
        and json.means_strictly(text, plan)
        and have_own_names(plan.quotes)
        and amounts_fit(plan) {
      succeeds and result == plan
    }
  }

  plan = json.decode_strict<Plan>(source) catch e { fail InvalidPlan { message: "{e}" } }
  check_names(plan.quotes)
  check_amounts_fit(plan)
  plan
}
