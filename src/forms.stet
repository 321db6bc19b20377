// The two ways to write a plan in JSON. Every term is required, since a quote would look better
// than it is if one were forgotten.
part of plan

pub data PlainQuote is Json {
  name: Name,
  premium: Money,
  deductible: Money,
  claim_limit: Money,
  annual_limit: Money,
}

// A plan that doesn't tell kinds of loss apart.
pub data PlainPlan is Json {
  claim_counts: CountTable,
  claim_sizes: SizeTable,
  bad_year_one_in: ReturnPeriod,
  risk_limit: Money,
  quotes: Quotes<PlainQuote>,
}

// It counts as one kind, which has no annual limit but the quote's.
spec fn PlainPlan.says(self, plan: Plan) -> Bool {
  plan.kinds == [Kind { name: "All", claim_counts: @claim_counts, claim_sizes: @claim_sizes }]
    and plan.form is :plain
    and plan.bad_year_one_in == @bad_year_one_in
    and plan.risk_limit == @risk_limit
    and plan.quotes.size == @quotes.size
    and every at, written in @quotes {
      spec quote = plan.quotes[at]
      quote.name == written.name
        and quote.premium == written.premium
        and quote.annual_limit == written.annual_limit
        and every policy in quote.policies {
          policy.deductible == written.deductible
            and policy.claim_limit == written.claim_limit
            and policy.annual_limit == unlimited()
        }
    }
}

pub fn PlainPlan.plan(self) -> Plan {
  claim @says(result)
  claim every plan: Plan {
    if @says(plan) { result == plan }
  }

  all = Kind { name: "All", claim_counts: @claim_counts, claim_sizes: @claim_sizes }
  quotes = @quotes.map(quote => {
    policy = Policy {
      deductible: quote.deductible,
      claim_limit: quote.claim_limit,
      annual_limit: no_limit,
    }

    Quote {
      name: quote.name,
      premium: quote.premium,
      annual_limit: quote.annual_limit,
      policies: [policy],
    }
  })

  Plan {
    form: :plain,
    kinds: [all],
    bad_year_one_in: @bad_year_one_in,
    risk_limit: @risk_limit,
    quotes,
  }
}

// A quote's terms for the kind that's named.
data Cover is Json { kind: Name, deductible: Money, claim_limit: Money, annual_limit: Money }

data QuoteWithCover is Json { name: Name, premium: Money, annual_limit: Money, cover: List<Cover> }

data PlanWithKinds is Json {
  kinds: Kinds,
  bad_year_one_in: ReturnPeriod,
  risk_limit: Money,
  quotes: Quotes<QuoteWithCover>,
}

spec fn Cover.stated_policy(self) -> Policy {
  Policy { deductible: @deductible, claim_limit: @claim_limit, annual_limit: @annual_limit }
}

spec fn Cover.is_for(self, kind: Kind) -> Bool { name_key(@kind) == name_key(kind.name) }

spec fn has_no_repeat(covers: [Cover]) -> Bool {
  every later in 0..covers.size {
    every earlier in 0..later {
      name_key(covers[earlier].kind) != name_key(covers[later].kind)
    }
  }
}

// True if the cover names each of the kinds once, in any order, and nothing else.
spec fn lists_each_once(covers: [Cover], kinds: [Kind]) -> Bool {
  has_no_repeat(covers)
    and every cover in covers {
      any kind in kinds { cover.is_for(kind) }
    }
    and every kind in kinds {
      any cover in covers { cover.is_for(kind) }
    }
}

spec fn are_policies_of(policies: [Policy], covers: [Cover], kinds: [Kind]) -> Bool {
  policies.size == kinds.size and every at, kind in kinds {
    every cover in covers {
      if cover.is_for(kind) { policies[at] == cover.stated_policy() }
    }
  }
}

spec fn QuoteWithCover.says(self, kinds: [Kind], quote: Quote) -> Bool {
  quote.name == @name
    and quote.premium == @premium
    and quote.annual_limit == @annual_limit
    and lists_each_once(@cover, kinds)
    and are_policies_of(quote.policies, @cover, kinds)
}

spec fn PlanWithKinds.says(self, plan: Plan) -> Bool {
  plan.kinds == @kinds
    and plan.form is :with_kinds
    and plan.bad_year_one_in == @bad_year_one_in
    and plan.risk_limit == @risk_limit
    and plan.quotes.size == @quotes.size
    and every at, written in @quotes { written.says(@kinds, plan.quotes[at]) }
}

fn QuoteWithCover.refusal(self, problem: Str) -> InvalidPlan {
  InvalidPlan { message: "quote \"{@name}\" {problem}" }
}

// Puts the cover in the order of `kinds`, whose names have these keys.
fn QuoteWithCover.quote(self, kinds: [Kind], keys: Set<Text>) -> Quote {
  proved require are_keys_of(keys, kinds.map(kind => kind.name))
  claim succeeds == lists_each_once(@cover, kinds)
  claim if succeeds { @says(kinds, result) }

  var by_kind = Map<Text, Policy>()
  for at, cover in @cover {
    invariant has_no_repeat(@cover[..at])
    invariant every i in 0..at { keys.has(name_key(@cover[i].kind)) }
    invariant every i in 0..at {
      by_kind.get(name_key(@cover[i].kind)) == @cover[i].stated_policy()
    }

    invariant every key, _ in by_kind {
      any i in 0..at { name_key(@cover[i].kind) == key }
    }

    key = name_key(cover.kind)
    if not keys.has(key) {
      fail @refusal("covers \"{cover.kind}\", which isn't one of the kinds")
    }

    if by_kind.has(key) { fail @refusal("covers \"{cover.kind}\" twice") }
    by_kind[key] = Policy {
      deductible: cover.deductible,
      claim_limit: cover.claim_limit,
      annual_limit: cover.annual_limit,
    }
  }

  var policies = List<Policy>()
  for at, kind in kinds {
    invariant are_policies_of(policies, @cover, kinds[..at])

    policy = by_kind.get(name_key(kind.name)) else fail @refusal(
      "doesn't list \"{kind.name}\" in its cover (give zeros if it isn't covered)"
    )
    policies.push(policy)
  }

  Quote { name: @name, premium: @premium, annual_limit: @annual_limit, policies }
}

fn PlanWithKinds.plan(self) -> Plan {
  claim succeeds
    == (are_different(@kinds.map(kind => kind.name))
      and every quote in @quotes { lists_each_once(quote.cover, @kinds) })
  claim if succeeds { @says(result) }

  keys = match check_names(@kinds.map(kind => kind.name)) {
    :distinct(keys) => keys
    :repeated(name) => fail repeated_name(name, "kinds")
  }

  var quotes = List<Quote>()
  for at, written in @quotes {
    // Each quote so far is the one that's written at its position.
    invariant quotes.size == at
    invariant every i in 0..at { @quotes[i].says(@kinds, quotes[i]) }

    quotes.push(written.quote(@kinds, keys))
  }

  Plan {
    form: :with_kinds,
    kinds: @kinds,
    bad_year_one_in: @bad_year_one_in,
    risk_limit: @risk_limit,
    quotes,
  }
}

spec fn is_plain(text: [u8]) -> Bool {
  any plain: PlainPlan { json.means_strictly(text, plain) }
}

// True if this JSON says just what the plan holds, in one form or the other.
spec fn is_written_in(text: [u8], plan: Plan) -> Bool {
  if is_plain(text) {
    any written: PlainPlan { json.means_strictly(text, written) and written.says(plan) }
  } else {
    any written: PlanWithKinds { json.means_strictly(text, written) and written.says(plan) }
  }
}

fn mentions_kinds(source: [u8]) -> Bool {
  document = json.parse_with(source, json.Options { allow_duplicates: true }) catch _ {
    return false
  }

  document.root().get("kinds") is not none
}

// Returns the JSON string that starts at this offset, if one does.
fn string_at(source: [u8], start: Size) -> Text? {
  if source.get(start) != '"' { return none }
  var is_escaped = false
  for at in start + 1..source.size {
    if source[at] == '"' and not is_escaped {
      return json.unquote(try source[start..at + 1].utf8())
    }

    is_escaped = source[at] == '\\' and not is_escaped
  }

  none
}

// Returns the name that this error refuses, if it's about one. The error has only the value's
// offset, and a `where` can't put the value in its message, so that one string is read again.
//
// An error has its own message only if it comes from a `where`. Every string in a plan is a Name,
// so a string that fails a `where` is a refused name.
fn refused_name(cause: json.Error, source: [u8]) -> Text? {
  if cause.has_own_message() { string_at(source, try cause.offset) } else { none }
}

fn explanation(cause: json.Error, source: [u8]) -> Text {
  if refused_name(cause, source) is some(name) and control_code(name) is some(code) {
    return "{cause}, but has {code}"
  }

  "{cause}"
}

// If neither form fits, the complaint is about the one that seems to be meant.
fn read_either_form(source: [u8]) -> Plan {
  spec text = json.unmarked(source)
  claim if succeeds {
    is_written_in(text, result) and are_different(result.kinds.map(kind => kind.name))
  }

  claim every plan: Plan {
    if is_utf8(text)
        and is_written_in(text, plan)
        and are_different(plan.kinds.map(kind => kind.name)) {
      succeeds and result == plan
    }
  }

  plain = json.decode_strict<PlainPlan>(source) catch not_plain {
    with_kinds = json.decode_strict<PlanWithKinds>(source) catch e {
      fail InvalidPlan {
        message: explanation(if mentions_kinds(source) { e } else { not_plain }, source),
      }
    }

    return with_kinds.plan()
  }

  plain.plan()
}
