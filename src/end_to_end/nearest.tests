// Parks with a `nearest` line.
import server/scenarios { CommandResult, run_command }
import /src/main { with_tool }
import ./helpers { expect_plan, refusal, run_on }

test "with nearest 1, each post shows just its nearest destination" with scenarios {
  park = """
    step 0.5; nearest 1
    segment Gate, Dock, 0.6; segment Dock, Fork, 1.1; segment Fork, Lake, 1.95
    segment Lake, Summit, 0.9
    destination Gate; destination Dock; destination Lake; destination Summit
    """
  expected = """
    SUMMARY
      5 signs on 5 posts, rounded to 0.5 mi.
      Outside the permitted error of 0.5 mi: none.
      Keep 0, replace 0, remove 0, add 5.
      No rounding does better.

    SEGMENTS
      Between  And     Measured  Rounded
      Gate     Dock      0.6 mi   0.5 mi
      Dock     Fork      1.1 mi   1.0 mi
      Fork     Lake     1.95 mi   2.0 mi
      Lake     Summit    0.9 mi   1.0 mi

    POST WORDING
      Gate
        Dock  0.5 mi  via Dock
      Dock
        Gate  0.5 mi  via Gate
      Fork
        Dock  1.0 mi  via Dock
      Lake
        Summit  1.0 mi  via Summit
      Summit
        Lake  1.0 mi  via Lake

    REPLACEMENT LIST
      Post    Work  Old sign  New sign                  Why
      Gate    add   -         Dock 0.5 mi via Dock
      Dock    add   -         Gate 0.5 mi via Gate
      Fork    add   -         Dock 1.0 mi via Dock
      Lake    add   -         Summit 1.0 mi via Summit
      Summit  add   -         Lake 1.0 mi via Lake

    """

  with_tool(() => {
    expect run_on(park) == CommandResult { exit_code: 0, stdout: expected }
  })
}

test "of two destinations that are equally near, the earlier line comes first" with scenarios {
  park = """
    step 0.5; nearest 1
    segment Gate, Dock, 0.6; segment Dock, Fork, 1.1; segment Fork, Lake, 1.1
    segment Lake, Summit, 0.9; segment Dock, Bench, 1.15; segment Bench, Lake, 1.2
    destination Summit; destination Lake; destination Gate; destination Dock
    """
  expected = """
    SUMMARY
      6 signs on 6 posts, rounded to 0.5 mi.
      Outside the permitted error of 0.5 mi: none.
      Keep 0, replace 0, remove 0, add 6.
      No rounding does better.

    SEGMENTS
      Between  And     Measured  Rounded
      Gate     Dock      0.6 mi   0.5 mi
      Dock     Fork      1.1 mi   1.0 mi
      Fork     Lake      1.1 mi   1.0 mi
      Lake     Summit    0.9 mi   1.0 mi
      Dock     Bench    1.15 mi   1.0 mi
      Bench    Lake      1.2 mi   1.0 mi

    POST WORDING
      Gate
        Dock  0.5 mi  via Dock
      Dock
        Gate  0.5 mi  via Gate
      Fork
        Lake  1.0 mi  via Lake
      Lake
        Summit  1.0 mi  via Summit
      Summit
        Lake  1.0 mi  via Lake
      Bench
        Dock  1.0 mi  via Dock

    REPLACEMENT LIST
      Post    Work  Old sign  New sign                  Why
      Gate    add   -         Dock 0.5 mi via Dock
      Dock    add   -         Gate 0.5 mi via Gate
      Fork    add   -         Lake 1.0 mi via Lake
      Lake    add   -         Summit 1.0 mi via Summit
      Summit  add   -         Lake 1.0 mi via Lake
      Bench   add   -         Dock 1.0 mi via Dock

    """

  with_tool(() => {
    expect run_on(park) == CommandResult { exit_code: 0, stdout: expected }
  })
}

test "a destination with a from is signed as before, and isn't one of the nearest" with scenarios {
  park = """
    step 0.5; nearest 1
    segment Gate, Dock, 0.6; segment Dock, Fork, 1.1; segment Fork, Lake, 1.95
    segment Lake, Summit, 0.9; segment Fork, Spring, 0.4
    destination Gate; destination Dock; destination Lake; destination Summit
    destination Spring, from Dock
    sign Lake, Spring, 2.5
    """
  expected = """
    SUMMARY
      9 signs on 6 posts, rounded to 0.5 mi.
      Outside the permitted error of 0.5 mi: none.
      Keep 1, replace 0, remove 0, add 8.
      No rounding does better.

    SEGMENTS
      Between  And     Measured  Rounded
      Gate     Dock      0.6 mi   0.5 mi
      Dock     Fork      1.1 mi   1.0 mi
      Fork     Lake     1.95 mi   2.0 mi
      Lake     Summit    0.9 mi   1.0 mi
      Fork     Spring    0.4 mi   0.5 mi

    POST WORDING
      Gate
        Dock  0.5 mi  via Dock
      Dock
        Gate    0.5 mi  via Gate
        Spring  1.5 mi  via Fork
      Fork
        Dock    1.0 mi  via Dock
        Spring  0.5 mi  via Spring
      Lake
        Spring  2.5 mi  via Fork
        Summit  1.0 mi  via Summit
      Summit
        Lake  1.0 mi  via Lake
      Spring
        Dock  1.5 mi  via Fork

    REPLACEMENT LIST
      Post    Work  Old sign  New sign                  Why
      Gate    add   -         Dock 0.5 mi via Dock
      Dock    add   -         Gate 0.5 mi via Gate
      Dock    add   -         Spring 1.5 mi via Fork
      Fork    add   -         Dock 1.0 mi via Dock
      Fork    add   -         Spring 0.5 mi via Spring
      Lake    add   -         Summit 1.0 mi via Summit
      Summit  add   -         Lake 1.0 mi via Lake
      Spring  add   -         Dock 1.5 mi via Fork

    """

  with_tool(() => {
    expect run_on(park) == CommandResult { exit_code: 0, stdout: expected }
  })
}

test "a place that no trail leads to isn't one of the nearest, and is still reported"
    with scenarios {
  park = """
    step 0.5; nearest 2
    segment Gate, Dock, 0.6; segment Dock, Lake, 0.9; segment Lake, Summit, 2.1
    segment Summit, Hut, 0.4; segment Pier, Cove, 1.4
    destination Gate; destination Dock; destination Lake; destination Summit; destination Cove
    sign Pier, Gate, 2
    """
  expected = """
    SUMMARY
      11 signs on 6 posts, rounded to 0.5 mi.
      Outside the permitted error of 0.5 mi: none.
      Keep 0, replace 0, remove 1, add 11.
      No rounding does better.

    POSTS WITH NO ROUTE
      No trail leads to Gate from Pier, Cove.
      No trail leads to Dock from Pier, Cove.
      No trail leads to Lake from Pier, Cove.
      No trail leads to Summit from Pier, Cove.
      No trail leads to Cove from Gate, Dock, Lake, Summit, Hut.

    NAMES USED ONLY ONCE
      Hut is named only on line 6. Check its spelling.

    CONTRADICTIONS IN THE EXISTING SIGNS
      Pier says Gate 2.0 mi, but no trail leads there.

    SEGMENTS
      Between  And     Measured  Rounded
      Gate     Dock      0.6 mi   0.5 mi
      Dock     Lake      0.9 mi   1.0 mi
      Lake     Summit    2.1 mi   2.0 mi
      Summit   Hut       0.4 mi   0.5 mi
      Pier     Cove      1.4 mi   1.5 mi

    POST WORDING
      Gate
        Dock  0.5 mi  via Dock
        Lake  1.5 mi  via Dock
      Dock
        Gate  0.5 mi  via Gate
        Lake  1.0 mi  via Lake
      Lake
        Dock  1.0 mi  via Dock
        Gate  1.5 mi  via Dock
      Summit
        Lake  2.0 mi  via Lake
        Dock  3.0 mi  via Lake
      Hut
        Summit  0.5 mi  via Summit
        Lake    2.5 mi  via Summit
      Pier
        Cove  1.5 mi  via Cove

    REPLACEMENT LIST
      Post    Work    Old sign     New sign                  Why
      Gate    add     -            Dock 0.5 mi via Dock
      Gate    add     -            Lake 1.5 mi via Dock
      Dock    add     -            Gate 0.5 mi via Gate
      Dock    add     -            Lake 1.0 mi via Lake
      Lake    add     -            Gate 1.5 mi via Dock
      Lake    add     -            Dock 1.0 mi via Dock
      Summit  add     -            Dock 3.0 mi via Lake
      Summit  add     -            Lake 2.0 mi via Lake
      Hut     add     -            Lake 2.5 mi via Summit
      Hut     add     -            Summit 0.5 mi via Summit
      Pier    remove  Gate 2.0 mi  -                         no trail leads there
      Pier    add     -            Cove 1.5 mi via Cove

    """

  with_tool(() => {
    expect run_on(park) == CommandResult { exit_code: 0, stdout: expected }
  })
}

test "a sign for a farther destination is removed and priced, and contradicts nothing"
    with scenarios {
  park = """
    step 0.5; price 40, visit 120; budget 300; nearest 1
    segment Gate, Dock, 0.6; segment Dock, Fork, 1.1; segment Fork, Lake, 1.95
    segment Lake, Summit, 0.9
    destination Gate; destination Dock; destination Lake; destination Summit
    sign Gate, Dock, 0.5; sign Dock, Gate, 0.5; sign Fork, Dock, 1; sign Fork, Summit, 1, via Lake
    sign Lake, Summit, 1; sign Summit, Lake, 1.5; sign Gate, Lake, 3.5
    """
  expected = """
    SUMMARY
      5 signs on 5 posts, rounded to 0.5 mi.
      Outside the permitted error of 0.5 mi: none.
      Keep 4, replace 1, remove 2, add 0.
      Cost 400.00, for 1 new sign and 3 visits.
      Over the budget of 300.00 by 100.00.
      No rounding does better.

    CONTRADICTIONS IN THE EXISTING SIGNS
      The trail between Summit and Lake has 2 lengths:
        1.5 mi, as Summit says Lake 1.5 mi
        1.0 mi, as Lake says Summit 1.0 mi

    SEGMENTS
      Between  And     Measured  Rounded
      Gate     Dock      0.6 mi   0.5 mi
      Dock     Fork      1.1 mi   1.0 mi
      Fork     Lake     1.95 mi   2.0 mi
      Lake     Summit    0.9 mi   1.0 mi

    POST WORDING
      Gate
        Dock  0.5 mi  via Dock
      Dock
        Gate  0.5 mi  via Gate
      Fork
        Dock  1.0 mi  via Dock
      Lake
        Summit  1.0 mi  via Summit
      Summit
        Lake  1.0 mi  via Lake

    REPLACEMENT LIST
      Post    Work     Old sign                New sign              Why
      Gate    remove   Lake 3.5 mi             -                     not among the nearest
      Fork    remove   Summit 1.0 mi via Lake  -                     not among the nearest
      Summit  replace  Lake 1.5 mi             Lake 1.0 mi via Lake  outside the permitted error

    COST BY POST
      Post    New signs    Cost
      Gate            0  120.00
      Fork            0  120.00
      Summit          1  160.00

    """

  with_tool(() => {
    expect run_on(park) == CommandResult { exit_code: 4, stdout: expected }
  })
}

test "a farther destination's sign stays on a post that a route to it passes" with scenarios {
  park = """
    step 1; nearest 1; tolerance 0; destination Gate; destination Lake
    segment Gate, Bench, 1; segment Bench, Lake, 5; segment Bench, Well, 1
    sign Gate, Lake, 6; sign Bench, Gate, 1; sign Lake, Gate, 6; sign Well, Gate, 2
    sign Bench, Lake, 5; sign Well, Lake, 6
    """
  summary = """
    Outside the permitted error of 0 mi: none.
    Keep 5, replace 0, remove 1, add 0.
    No rounding does better.
    """
  work = """
    REPLACEMENT LIST
      Post  Work    Old sign   New sign  Why
      Well  remove  Lake 6 mi  -         not among the nearest

    """

  with_tool(() => {
    expect_plan(park, 0, summary, work)
    wrong = run_on(park.replace("sign Bench, Lake, 5", "sign Bench, Lake, 6")).stdout
    expect wrong.contains("Gate says Lake 6 mi, but further on Bench says Lake 6 mi.")
    expect wrong.contains("Keep 4, replace 1, remove 1, add 0.")
  })
}

test "a nearest line that's malformed or repeated is refused" with scenarios {
  park = """
    segment Gate, Dock, 0.6; segment Dock, Fork, 1.1; segment Fork, Lake, 1.95
    segment Lake, Summit, 0.9
    destination Gate; destination Dock; destination Lake; destination Summit;
    """
  number = each("0", "2.5")

  with_tool(() => {
    expect run_on("step 0.5; nearest {number};" + park)
      == refusal("line 2: \"{number}\" isn't a whole number from 1 to 1000000")
    expect run_on("step 0.5; nearest 1;" + park + "nearest 2")
      == refusal("line 11: the nearest is given twice")
  })
}

test "the help explains the nearest line" with scenarios {
  with_tool(() => {
    expect run_command("--help").stdout.contains("With `nearest 3`, each post")
  })
}
