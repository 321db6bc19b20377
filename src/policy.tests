const sample = Policy { deductible: 10, claim_limit: 100, annual_limit: 250 }

test "the company pays all of a claim up to the deductible" {
  loss = each(0, 9, 10)
  expect sample.divide(loss, 250) == Shares { company: loss, insurer: 0 }
}

test "the per-claim limit caps the payment after the deductible comes off" {
  expect sample.divide(11, 250) == Shares { company: 10, insurer: 1 }
  expect sample.divide(110, 250) == Shares { company: 10, insurer: 100 }
  expect sample.divide(500, 250) == Shares { company: 400, insurer: 100 }
}

test "the cover that's left caps what the per-claim terms allow" {
  expect sample.divide(500, 50) == Shares { company: 450, insurer: 50 }
  expect sample.divide(55, 50) == Shares { company: 10, insurer: 45 }
  expect sample.divide(500, 0) == Shares { company: 500, insurer: 0 }
}

test "each of several claims has its own deductible and limit, and they share the cover" {
  expect sample.divide(500, 250, claims: 0) == Shares { company: 0, insurer: 0 }
  expect sample.divide(500, 250, claims: 2) == Shares { company: 800, insurer: 200 }
  expect sample.divide(500, 250, claims: 3) == Shares { company: 1250, insurer: 250 }
}
