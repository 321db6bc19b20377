// Why the kinds can take turns at the quote's limit, with years counted together between turns.
part of distribution

spec fn over_standings(
  question: Question,
  kinds: [InsuredKind],
  years: [MapEntry<Standing, Nat>],
) -> Int {
  years.sum(year => year.value.value() * year.key.with_kinds_to_come(question, kinds))
}

// Using up the quote's limit kind by kind is the same as applying it at year's end.
proof fn quote_limit_can_wait(
  question: Question,
  kinds: [InsuredKind],
  limit: Int,
  so_far: Totals,
) {
  decreases kinds.size

  spec paid = min(so_far.owed, limit)
  claim over_kinds(question, kinds, limit, so_far) == with_kinds_to_come(
    question,
    kinds,
    so_far.loss - paid,
    limit - paid,
    paid == limit or so_far.has_spent_a_limit,
  )

  if not kinds.is_empty() {
    spec sequel = Sequel {
      question,
      later: kinds[1..],
      kept: so_far.loss - paid,
      quote_cover_left: limit - paid,
      is_exhausted: paid == limit or so_far.has_spent_a_limit,
    }

    prove every year in possible_years(kinds[0].risk) {
      over_kinds(question, kinds[1..], limit, so_far.plus(year, kinds[0].policy))
        == sequel.after_year(year, kinds[0].policy)
    } by {
      quote_limit_can_wait(question, kinds[1..], limit, so_far.plus(year, kinds[0].policy))
    }
  }
}

spec fn ample_for(kind: InsuredKind) -> Int {
  claim result >= 1

  min(largest_owed(kind), kind.policy.annual_limit) + 1
}

spec fn ample_for_all(kinds: [InsuredKind]) -> Int {
  claim result >= kinds.size

  kinds.sum(kind => ample_for(kind))
}

// Any two amounts of cover that the remaining kinds can't use up lead to the same answers.
proof fn ample_cover_is_irrelevant(
  question: Question,
  kinds: [InsuredKind],
  kept: Int,
  a: Int,
  b: Int,
  is_exhausted: Bool,
) {
  decreases kinds.size
  require a >= ample_for_all(kinds), b >= ample_for_all(kinds)
  claim with_kinds_to_come(question, kinds, kept, a, is_exhausted)
    == with_kinds_to_come(question, kinds, kept, b, is_exhausted)

  if not kinds.is_empty() {
    spec policy = kinds[0].policy
    spec with_a = Sequel { question, later: kinds[1..], kept, quote_cover_left: a, is_exhausted }
    spec with_b = Sequel { ..with_a, quote_cover_left: b }
    years_are_within_bounds(kinds[0])
    prove every year in possible_years(kinds[0].risk) {
      with_a.after_year(year, policy) == with_b.after_year(year, policy)
    } by {
      spec paid = year.payment(policy)
      spec is_spent = paid == policy.annual_limit and paid > 0
      ample_cover_is_irrelevant(
        question,
        kinds[1..],
        kept + year.loss() - paid,
        a - paid,
        b - paid,
        is_exhausted or is_spent,
      )
    }
  }
}

spec fn Standing.before(self, question: Question, later: [InsuredKind]) -> Sequel {
  Sequel {
    question,
    later,
    kept: @kept,
    quote_cover_left: @quote_cover_left,
    is_exhausted: @is_exhausted,
  }
}

spec fn Standing.with_kinds_to_come(self, question: Question, kinds: [InsuredKind]) -> Int {
  with_kinds_to_come(question, kinds, @kept, @quote_cover_left, @is_exhausted)
}

// True if a year with this standing has ample cover after any payment that the horizon hides.
spec fn is_far_enough(
  horizon: Int,
  standing: Standing,
  kind: InsuredKind,
  ample_later: Int,
) -> Bool {
  spec limit = kind.policy.annual_limit
  horizon >= limit or standing.quote_cover_left - (limit - horizon) >= ample_later
}

// A year of the next kind ends the same way from this standing as from these amounts and `base`.
proof fn year_ends_alike(
  question: Question,
  standing: Standing,
  base: Standing,
  kept: Int,
  cover: Int,
  kinds: [InsuredKind],
  horizon: Horizon,
) {
  require kinds.size > 0

  spec kind = kinds[0]
  spec limit = kind.policy.annual_limit

  require is_far_enough(horizon, base, kind, ample_for_all(kinds[1..]))
  require (base == standing and kept == 0 and cover == limit)
    or (base == standing.base(kind)
      and kept == standing.kept
      and cover == min(standing.quote_cover_left, limit))

  spec view = View { sequel: base.before(question, kinds[1..]), kind, horizon }
  claim view.over_every_year(kept, cover) == standing.with_kinds_to_come(question, kinds)

  years_are_within_bounds(kind)
  prove every year in possible_years(kind.risk) {
    view.answer(kept, cover, year)
      == standing.before(question, kinds[1..]).after_year(year, kind.policy)
  } by {
    spec paid = min(year.owed(kind.policy), cover)
    if cover - paid > horizon {
      ample_cover_is_irrelevant(
        question,
        kinds[1..],
        standing.kept + year.loss() - paid,
        base.quote_cover_left,
        standing.quote_cover_left - paid,
        standing.is_exhausted,
      )
    }
  }
}

// So the kind's endings can stand for its years, even if they leave those payments out.
proof fn horizon_is_enough(standing: Standing, kinds: [InsuredKind], horizon: Horizon) {
  require kinds.size > 0

  spec kind = kinds[0]

  require is_far_enough(horizon, standing, kind, ample_for_all(kinds[1..]))

  claim every question: Question {
    spec view = View { sequel: standing.before(question, kinds[1..]), kind, horizon }
    view.over_every_year(0, kind.policy.annual_limit)
      == standing.with_kinds_to_come(question, kinds)
  } by {
    year_ends_alike(question, standing, standing, 0, kind.policy.annual_limit, kinds, horizon)
  }
}

// And a group's base and starts can stand for its years.
proof fn starts_are_enough(
  starts: [MapEntry<Progress, Nat>],
  group: [MapEntry<Standing, Nat>],
  base: Standing,
  kinds: [InsuredKind],
  horizon: Horizon,
) {
  require kinds.size > 0

  spec kind = kinds[0]

  require is_far_enough(horizon, base, kind, ample_for_all(kinds[1..]))
  require every year in group { year.key.base(kind) == base }
  require starts == group.map(year => year.key.start(year.value, kind))

  claim every question: Question {
    View { sequel: base.before(question, kinds[1..]), kind, horizon }.over_starts(starts)
      == over_standings(question, kinds, group)
  } by {
    spec view = View { sequel: base.before(question, kinds[1..]), kind, horizon }
    prove every year in group {
      spec cover = min(year.key.quote_cover_left, kind.policy.annual_limit)
      view.over_every_year(year.key.kept, cover) == year.key.with_kinds_to_come(question, kinds)
    } by {
      year_ends_alike(
        question,
        year.key,
        base,
        year.key.kept,
        min(year.key.quote_cover_left, kind.policy.annual_limit),
        kinds,
        horizon,
      )
    }
  }
}

// True if the first of these kinds can have its turn, and add years to `next` that keep at most
// `most_kept`.
spec fn can_take_a_turn(
  next: Standings,
  kinds: [InsuredKind],
  ample_later: Int,
  most_kept: Int,
) -> Bool {
  kinds.size > 0
    and ample_later == ample_for_all(kinds[1..])
    and ample_later < 1 << 64
    and are_possible_up_to(next, most_kept, ample_later)
    and largest_loss(kinds[0].risk) <= most_kept <= Int.max_value()
}

// True if this year can happen, and can't keep more than `most_kept` after the kind.
spec fn stays_within(year: MapEntry<Standing, Nat>, kind: InsuredKind, most_kept: Int) -> Bool {
  year.value.value() > 0 and year.key.kept + largest_loss(kind.risk) <= most_kept
}

// True if that holds for each of these years, and they all have this base.
spec fn is_group(
  group: [MapEntry<Standing, Nat>],
  base: Standing,
  kind: InsuredKind,
  most_kept: Int,
) -> Bool {
  group.size > 0 and every year in group {
    stays_within(year, kind, most_kept) and year.key.base(kind) == base
  }
}

// True if the endings can stand for the first kind's years, after this standing.
spec fn are_endings_for(endings: [Ending], standing: Standing, kinds: [InsuredKind]) -> Bool {
  kinds.size > 0
    and every ending in endings {
      ending.weight.value() > 0 and ending.kept + ending.paid <= largest_loss(kinds[0].risk)
    }
    and every question: Question {
      over_endings(standing.before(question, kinds[1..]), endings)
        == standing.with_kinds_to_come(question, kinds)
    }
}

// True if `next` holds `before`, and also the group after a year of the first kind.
spec fn has_moved_on(
  next: Standings,
  before: Standings,
  group: [MapEntry<Standing, Nat>],
  kinds: [InsuredKind],
) -> Bool {
  kinds.size > 0 and every question: Question {
    over_standings(question, kinds[1..], next.entry_list())
      == over_standings(question, kinds[1..], before.entry_list())
        + over_standings(question, kinds, group)
  }
}

spec fn over_groups(
  question: Question,
  kinds: [InsuredKind],
  groups: [MapEntry<Standing, List<MapEntry<Standing, Nat>>>],
) -> Int {
  groups.sum(group => over_standings(question, kinds, group.value))
}

// True if the groups hold just these years, each under its own base.
spec fn are_groups_of(groups: Groups, years: [MapEntry<Standing, Nat>], kind: InsuredKind) -> Bool {
  every base, group in groups {
    group.size > 0 and every year in group { year.key.base(kind) == base and years.has(year) }
  }
    and every question: Question, kinds: List<InsuredKind> {
      over_groups(question, kinds, groups.entry_list()) == over_standings(question, kinds, years)
    }
}

spec fn Standing.kept_when_paired(self, ending: Ending) -> Int {
  @kept + ending.kept + max(ending.paid - @quote_cover_left, 0)
}

// One amount of cover can stand for all those that are ample.
proof fn ample_cover_can_merge(
  standing: Standing,
  ending: Ending,
  ample_later: i128,
  later: [InsuredKind],
) {
  require ample_later == ample_for_all(later)
  require standing.kept_when_paired(ending) <= Int.max_value()

  spec merged = standing.paired_with(ending, ample_later)
  claim every question: Question {
    merged.with_kinds_to_come(question, later)
      == standing.before(question, later).after(ending.kept, ending.paid, ending.is_at_limit)
  } by {
    spec quote_cover_left = standing.quote_cover_left - min(ending.paid, standing.quote_cover_left)
    if quote_cover_left > ample_later {
      ample_cover_is_irrelevant(
        question, later, merged.kept, quote_cover_left, ample_later, merged.is_exhausted,
      )
    }
  }
}

// True if `next` holds `before`, and also the years with one standing after each of these endings.
spec fn holds_endings(
  next: Standings,
  before: Standings,
  standing: Standing,
  weight: Nat,
  endings: [Ending],
  later: [InsuredKind],
) -> Bool {
  every question: Question {
    spec added = weight.value() * over_endings(standing.before(question, later), endings)
    over_standings(question, later, next.entry_list())
      == over_standings(question, later, before.entry_list()) + added
  }
}

proof fn amounts_are_bounded(kinds: [InsuredKind]) {
  claim every kind in kinds { 0 <= largest_loss(kind.risk) <= largest_total(kinds) }
  claim ample_for_all(kinds) <= largest_total(kinds) + kinds.size
}

// True if each of these years can happen, and is within these amounts.
spec fn are_possible_up_to(years: Standings, most_kept: Int, most_cover: Int) -> Bool {
  every standing, weight in years {
    weight.value() > 0 and standing.kept <= most_kept and standing.quote_cover_left <= most_cover
  }
}

// If no two outcomes end the same way, only one counts towards each ending.
proof fn each_has_its_whole_weight(outcomes: [Outcome]) {
  require outcomes.all_distinct(outcome => (outcome.kept, outcome.is_exhausted))
  claim every at, own in outcomes {
    over_outcomes(:ends_with(own.kept, own.is_exhausted), outcomes) == own.weight.value()
  } by {
    spec question = Question.ends_with(own.kept, own.is_exhausted)
    sum_differs_at(
      outcomes,
      at,
      outcome => outcome.weight.value() * answer(question, outcome.kept, outcome.is_exhausted),
      _ => 0,
    )
  }
}

spec fn are_within(capped: [InsuredKind], kinds: [InsuredKind], limit: Money) -> Bool {
  capped.size == kinds.size and every at, kind in kinds { capped[at] == kind.within(limit) }
}

// True if the two have lost the same, and the quote's limit makes the same of what they're owed.
spec fn are_paid_alike(a: Totals, b: Totals, limit: Int) -> Bool {
  a.loss == b.loss
    and a.owed >= 0
    and b.owed >= 0
    and (a == b or (a.owed >= limit and b.owed >= limit))
}

proof fn capped_kinds_end_alike(
  question: Question,
  kinds: [InsuredKind],
  capped: [InsuredKind],
  limit: Money,
  a: Totals,
  b: Totals,
) {
  decreases kinds.size
  require are_within(capped, kinds, limit), are_paid_alike(a, b, limit)
  claim over_kinds(question, capped, limit, a) == over_kinds(question, kinds, limit, b)

  if not kinds.is_empty() {
    prove every year in possible_years(kinds[0].risk) {
      over_kinds(question, capped[1..], limit, a.plus(year, capped[0].policy))
        == over_kinds(question, kinds[1..], limit, b.plus(year, kinds[0].policy))
    } by {
      capped_kinds_end_alike(
        question,
        kinds[1..],
        capped[1..],
        limit,
        a.plus(year, capped[0].policy),
        b.plus(year, kinds[0].policy),
      )
    }
  }
}

// The part of a kind's limit that's above the quote's changes nothing.
proof fn higher_limits_are_idle(kinds: [InsuredKind], capped: [InsuredKind], limit: Money) {
  require are_within(capped, kinds, limit)
  claim largest_total(capped) == largest_total(kinds)
  claim every question: Question {
    over_kinds(question, capped, limit, nothing_yet())
      == over_kinds(question, kinds, limit, nothing_yet())
  } by {
    capped_kinds_end_alike(question, kinds, capped, limit, nothing_yet(), nothing_yet())
  }
}
