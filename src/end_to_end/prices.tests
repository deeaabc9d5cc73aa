// What the work costs, and how prices and budgets change the plan.
import server/scenarios { run_command }
import /src/main { with_tool }
import ./helpers { expect_plan, refusal, run_on }

test "a budget with no price is refused, and so is a comma in an amount" with scenarios {
  with_tool(() => {
    expect run_on("step 1; segment Gate, Summit, 1.2; destination Summit; budget 500")
      == refusal("line 4: a budget needs a price, so add a line: price AMOUNT[, visit AMOUNT]")
    expect run_on("step 1; price 1,200; segment Gate, Summit, 1.2; destination Summit")
      == refusal("line 2: expected: price AMOUNT[, visit AMOUNT]")
  })
}

// It has one rounding, which adds two signs at A, replaces one at B and only removes one at Y.
const fixed_work = """
  step 1; tolerance 0; segment A, B, 1; segment B, C, 1; segment Y, Z, 1
  destination B, from A; destination C, from A; sign Y, C, 1; sign B, C, 5;
  """

test "the cost is given in the summary, and post by post" with scenarios {
  summary = """
    Keep 0, replace 1, remove 1, add 2.
      Cost 599,999,999.97, for 3 new signs and 3 visits.
      No rounding does better.
    """
  ending = """
    COST BY POST
      Post  New signs            Cost
      A             2  299,999,999.98
      B             1  199,999,999.99
      Y             0  100,000,000.00

    """

  with_tool(() => {
    result = run_on(fixed_work + "price 99999999.99, visit 100000000")
    expect result.exit_code == 0
    expect result.stdout.contains(summary) and result.stdout.ends_with(ending)
  })
}

test "a budget may be spent exactly, but a cent more has its own exit code" with scenarios {
  (budget, exit_code, line) = each(
    ("1200", 0, "Within the budget of 1,200.00."),
    ("1199.99", 4, "Over the budget of 1,199.99 by 0.01."),
  )

  with_tool(() => {
    result = run_on(fixed_work + "price 400; budget {budget}")
    expect result.exit_code == exit_code
    expect result.stdout.contains("Cost 1,200.00, for 3 new signs and 3 visits.\n  {line}\n  No ")
  })
}

test "the help explains prices, budgets and going over one" with scenarios {
  with_tool(() => {
    help = run_command("--help").stdout
    expect ["price 40, visit 120", "budget 2000", "exits with 4"].all(words => help.contains(words))
  })
}

const disagreeing_signs = """
  step 1; segment Gate, Fork, 1.3; segment Fork, Saddle, 1.4; segment Saddle, Summit, 2.3
  destination Saddle; destination Summit; destination Gate
  sign Gate, Saddle, 2; sign Gate, Summit, 5
  sign Fork, Saddle, 2; sign Fork, Summit, 4; sign Fork, Gate, 2
  sign Saddle, Summit, 2; sign Saddle, Gate, 3
  sign Summit, Saddle, 3; sign Summit, Gate, 5;
  """

test "more signs are replaced if that saves a visit" with scenarios {
  summary = """
    Outside the permitted error of 1 mi: none.
    Keep 5, replace 4, remove 0, add 0.
    Cost 400.00, for 4 new signs and 2 visits.
    No rounding does better.
    """
  work = """
    REPLACEMENT LIST
      Post    Work     Old sign     New sign                Why
      Fork    replace  Saddle 2 mi  Saddle 1 mi via Saddle  to agree with the rounded segments
      Fork    replace  Gate 2 mi    Gate 1 mi via Gate      to agree with the rounded segments
      Saddle  replace  Summit 2 mi  Summit 3 mi via Summit  to agree with the rounded segments
      Saddle  replace  Gate 3 mi    Gate 2 mi via Fork      to agree with the rounded segments

    COST BY POST
      Post    New signs    Cost
      Fork            2  200.00
      Saddle          2  200.00

    """

  with_tool(() => expect_plan(disagreeing_signs + "price 40, visit 120", 0, summary, work))
}

test "if visits are free, the fewest signs are replaced" with scenarios {
  summary = """
    Outside the permitted error of 1 mi: none.
    Keep 6, replace 3, remove 0, add 0.
    Cost 120.00, for 3 new signs and 3 visits.
    No rounding does better.
    """
  work = """
    REPLACEMENT LIST
      Post    Work     Old sign     New sign                Why
      Gate    replace  Saddle 2 mi  Saddle 3 mi via Fork    to agree with the rounded segments
      Fork    replace  Gate 2 mi    Gate 1 mi via Gate      to agree with the rounded segments
      Summit  replace  Saddle 3 mi  Saddle 2 mi via Saddle  to agree with the rounded segments

    COST BY POST
      Post    New signs   Cost
      Gate            1  40.00
      Fork            1  40.00
      Summit          1  40.00

    """

  with_tool(() => expect_plan(disagreeing_signs + "price 40", 0, summary, work))
}

const short_signs = """
  step 1; price 42.5, visit 120; destination Summit
  segment Gate, Bridge, 1.2; segment Bridge, Fork, 1.4
  segment Fork, Saddle, 1.4; segment Saddle, Summit, 1.4
  sign Gate, Summit, 4; sign Bridge, Summit, 3; sign Fork, Summit, 2; sign Saddle, Summit, 1;
  """

test "a budget of 0 leaves signs that agree alone, though they're outside" with scenarios {
  summary = """
    Outside the permitted error of 1 mi: 2 signs.
    Keep 4, replace 0, remove 0, add 0.
    Cost 0.00, for 0 new signs and 0 visits.
    Within the budget of 0.00.
    No rounding does better.
    """
  work = """
    REPLACEMENT LIST
      Nothing needs changing.

    """

  with_tool(() => expect_plan(short_signs + "budget 0", 1, summary, work))
}

test "a small budget buys what accuracy it can" with scenarios {
  summary = """
    Outside the permitted error of 1 mi: 1 sign.
    Keep 3, replace 1, remove 0, add 0.
    Cost 162.50, for 1 new sign and 1 visit.
    Within the budget of 162.50.
    No rounding does better.
    """
  work = """
    REPLACEMENT LIST
      Post  Work     Old sign     New sign                Why
      Gate  replace  Summit 4 mi  Summit 5 mi via Bridge  outside the permitted error

    COST BY POST
      Post  New signs    Cost
      Gate          1  162.50

    """

  with_tool(() => expect_plan(short_signs + "budget 162.5", 1, summary, work))
}

test "a large budget is only spent as far as accuracy needs" with scenarios {
  summary = """
    Outside the permitted error of 1 mi: none.
    Keep 2, replace 2, remove 0, add 0.
    Cost 325.00, for 2 new signs and 2 visits.
    Within the budget of 5,000.00.
    No rounding does better.
    """
  work = """
    REPLACEMENT LIST
      Post    Work     Old sign     New sign                Why
      Gate    replace  Summit 4 mi  Summit 5 mi via Bridge  outside the permitted error
      Bridge  replace  Summit 3 mi  Summit 4 mi via Fork    outside the permitted error

    COST BY POST
      Post    New signs    Cost
      Gate            1  162.50
      Bridge          1  162.50

    """

  with_tool(() => expect_plan(short_signs + "budget 5000", 0, summary, work))
}

test "if nothing fits the budget, the cheapest plan is printed whole" with scenarios {
  park = """
    step 1; price 42.5, visit 600; budget 1000
    segment Gate, Bridge, 1.2; segment Bridge, Fork, 1.4; segment Fork, Saddle, 1.4
    segment Saddle, Summit, 1.4; segment Island, Dock, 0.9; destination Summit, from Gate
    sign Gate, Summit, 4; sign Bridge, Summit, 3; sign Saddle, Summit, 1; sign Dock, Summit, 7
    """
  summary = """
    Outside the permitted error of 1 mi: 2 signs.
    Keep 3, replace 0, remove 1, add 1.
    Cost 1,242.50, for 1 new sign and 2 visits.
    Over the budget of 1,000.00 by 242.50.
    No rounding does better.
    """
  work = """
    REPLACEMENT LIST
      Post  Work    Old sign     New sign                Why
      Fork  add     -            Summit 2 mi via Saddle
      Dock  remove  Summit 7 mi  -                       no trail leads there

    COST BY POST
      Post  New signs    Cost
      Fork          1  642.50
      Dock          0  600.00

    """

  with_tool(() => expect_plan(park, 4, summary, work))
}
