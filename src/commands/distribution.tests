// The CSV that `distribution` prints.

import server/scenarios { CommandResult, run_command }
import ../main { expect_output, with_tool }
import ../model { risk_of }
import ../plans { ash_plan, plain_plan, plain_quote, small_plan }

test "prints the distribution of the year's losses" with scenarios {
  expected = """
    loss,chance,weight,out_of
    0,0.25,16,64
    10,0.375,24,64
    20,0.140625,9,64
    100,0.125,8,64
    110,0.09375,6,64
    200,0.015625,1,64

    """
  with_tool(() => {
    expect run_command("distribution -", input: small_plan()) == CommandResult { stdout: expected }
  })
}

test "prints the distribution of a quote's cost" with scenarios {
  expected = """
    kept,cost,cover_runs_out,chance,weight,out_of
    0,5,false,0.25,16,64
    10,15,false,0.375,24,64
    20,25,false,0.140625,9,64
    50,55,false,0.125,8,64
    60,65,false,0.09375,6,64
    130,135,true,0.015625,1,64

    """
  with_tool(() => {
    expect run_command("distribution - --quote ash", input: small_plan())
      == CommandResult { stdout: expected }
    expect run_command("distribution - --quote Oak", input: small_plan()) == CommandResult {
      exit_code: 2,
      stderr: "losses: no quote is named Oak (the plan has \"Ash\")\n",
    }
  })
}

test "prints the distributions of all the kinds together" with scenarios {
  losses = """
    loss,chance,weight,out_of
    0,0.25,4,16
    80,0.25,4,16
    100,0.1875,3,16
    180,0.1875,3,16
    500,0.0625,1,16
    580,0.0625,1,16

    """
  expect_output("distribution -", ash_plan(), losses)

  costs = """
    kept,cost,cover_runs_out,chance,weight,out_of
    0,50,false,0.25,4,16
    30,80,true,0.25,4,16
    50,100,false,0.1875,3,16
    80,130,true,0.1875,3,16
    200,250,false,0.0625,1,16
    260,310,true,0.0625,1,16

    """
  expect_output("distribution - --quote Ash", ash_plan(), costs)
}

test "years with no claim share a row with years whose claim is paid in full" with scenarios {
  full = plain_quote("Full", premium: 50, deductible: 0, claim_limit: 500, annual_limit: 2000)
  input = plain_plan(risk_of([(0, 1), (1, 3)], [(100, 4), (900, 1)]), [full])
  costs = """
    kept,cost,cover_runs_out,chance,weight,out_of
    0,50,false,0.85,17,20
    400,450,false,0.15,3,20

    """
  expect_output("distribution - --quote Full", input, costs)
}

test "years with no claim share a row with years whose claims have a size of 0" with scenarios {
  ash = plain_quote("Ash", premium: 30, deductible: 20, claim_limit: 500, annual_limit: 1000)
  input = plain_plan(risk_of([(0, 2), (1, 2), (2, 1)], [(0, 1), (100, 1)]), [ash])
  losses = """
    loss,chance,weight,out_of
    0,0.65,13,20
    100,0.3,6,20
    200,0.05,1,20

    """
  expect_output("distribution -", input, losses)

  costs = """
    kept,cost,cover_runs_out,chance,weight,out_of
    0,30,false,0.65,13,20
    20,50,false,0.3,6,20
    40,70,false,0.05,1,20

    """
  expect_output("distribution - --quote Ash", input, costs)
}

test "a cost that's certain has the only row" with scenarios {
  whole = plain_quote("Whole", premium: 150, deductible: 0, claim_limit: 1000, annual_limit: 1000)
  input = plain_plan(risk_of([(0, 1), (1, 2), (2, 1)], [(100, 1)]), [whole])
  costs = """
    kept,cost,cover_runs_out,chance,weight,out_of
    0,150,false,1,4,4

    """
  expect_output("distribution - --quote Whole", input, costs)
}

test "a cost has one row where the cover lasts, and then one where it runs out" with scenarios {
  tight = plain_quote("Tight", premium: 120, deductible: 0, claim_limit: 200, annual_limit: 300)
  oak = plain_quote("Oak", premium: 80, deductible: 50, claim_limit: 200, annual_limit: 300)
  input = plain_plan(risk_of([(0, 1), (1, 2), (2, 1)], [(100, 3), (200, 1)]), [tight, oak])
  comparison = """
    Each cost is the premium plus the losses that the company keeps.
    Risk limit: a 1-in-10 bad year may cost at most 200.

    Quote  Premium  Expected cost  Bad-year cost  Worst year  Cover runs out  Risk limit
    Tight      120         121.56            120         220          10.94%  within
    Oak         80         130.00            180         180           1.56%  within

    Recommended: Tight, the cheapest on average within the risk limit.

    """
  expect_output("compare -", input, comparison)

  costs = """
    kept,cost,cover_runs_out,chance,weight,out_of
    0,120,false,0.890625,57,64
    0,120,true,0.09375,6,64
    100,220,true,0.015625,1,64

    """
  expect_output("distribution - --quote Tight", input, costs)
}

test "the odds of repeated rows add up, and a small chance has an exponent" with scenarios {
  risk = risk_of([(2, 1), (0, 2), (0, 1)], [(700, 1), (10, 2000), (10, 499)])
  ash = plain_quote("Ash", premium: 5, deductible: 0, claim_limit: 0, annual_limit: 0)
  losses = """
    loss,chance,weight,out_of
    0,0.75,18750000,25000000
    20,0.24980004,6245001,25000000
    710,0.00019992,4998,25000000
    1400,4e-8,1,25000000

    """
  expect_output("distribution -", plain_plan(risk, [ash]), losses)
}

test "a chance that's too small for its column still has its exact weight" with scenarios {
  ash = plain_quote("Ash", premium: 0, deductible: 0, claim_limit: 0, annual_limit: 0)
  input = plain_plan(risk_of([(100, 1)], [(0, 9999), (7, 1)]), [ash])
  with_tool(() => {
    expect run_command("distribution -", input: input).stdout
      .ends_with("\n700,0,1,1{"0".repeat(400)}\n")
  })
}
