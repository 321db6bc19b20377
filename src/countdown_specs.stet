// What the countdown promises of its endings, in terms that its callers' claims can use.
part of countdown

// What an ending says was paid, when this much really was.
pub spec fn reported(paid: Int, policy: Policy, horizon: Horizon) -> Int {
  if policy.annual_limit - paid <= horizon { paid } else { 0 }
}

// One kind, and what the rest of the year will make of it.
pub spec data View { sequel: Sequel, kind: InsuredKind, horizon: Horizon }

// The answer for one of the kind's years, if it starts with these amounts.
pub spec fn View.answer(self, kept: Int, cover_left: Int, year: Year) -> Int {
  paid = min(year.owed(@kind.policy), cover_left)
  in_all = @kind.policy.annual_limit - cover_left + paid
  @sequel.after(
    kept + year.loss() - paid,
    reported(in_all, @kind.policy, @horizon),
    paid == cover_left,
  )
}

pub spec fn View.over_listed(self, kept: Int, cover_left: Int, years: [Year]) -> Int {
  years.sum(year => year.weight * @answer(kept, cover_left, year))
}

pub spec fn View.over_every_year(self, kept: Int, cover_left: Int) -> Int {
  @over_listed(kept, cover_left, possible_years(@kind.risk))
}

pub spec fn View.over_starts(self, starts: [MapEntry<Progress, Nat>]) -> Int {
  starts.sum(start => start.value.value() * @over_every_year(start.key.kept, start.key.cover_left))
}

pub spec fn over_endings(sequel: Sequel, endings: [Ending]) -> Int {
  endings.sum(
    ending => ending.weight.value() * sequel.after(ending.kept, ending.paid, ending.is_at_limit)
  )
}

// True if, whatever the other kinds do, these endings give the same answers as the kind's years.
pub spec fn stand_for_every_year(endings: [Ending], kind: InsuredKind, horizon: Horizon) -> Bool {
  every sequel: Sequel {
    over_endings(sequel, endings)
      == View { sequel, kind, horizon }.over_every_year(0, kind.policy.annual_limit)
  }
}

// The same, for the years that begin with these starts.
pub spec fn stand_for_starts(
  endings: [Ending],
  starts: [MapEntry<Progress, Nat>],
  kind: InsuredKind,
  horizon: Horizon,
) -> Bool {
  every sequel: Sequel {
    over_endings(sequel, endings) == View { sequel, kind, horizon }.over_starts(starts)
  }
}

pub spec fn can_happen(endings: [Ending], kind: InsuredKind) -> Bool {
  every ending in endings {
    ending.weight.value() > 0 and ending.paid <= kind.policy.annual_limit
  }
}

// True if each start can happen, and no year of the kind has it keep more than `most_kept`.
pub spec fn can_start(
  starts: [MapEntry<Progress, Nat>],
  kind: InsuredKind,
  most_kept: Int,
) -> Bool {
  every start in starts {
    start.value.value() > 0
      and start.key.cover_left <= kind.policy.annual_limit
      and start.key.kept + largest_loss(kind.risk) <= most_kept
  }
}
