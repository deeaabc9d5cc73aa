// Each post's wording, and the replacement list.
import server/scenarios { CommandResult }
import /src/main { with_tool }
import ./helpers { run_on }

test "a post's signs are grouped by their arrows, with the nearest first" with scenarios {
  park = """
    step 1; segment A, B, 2; segment B, C, 1; segment C, D, 2
    destination D, from B; destination A, from B; destination C, from B
    """
  expected = """
      B
        A  2 mi  via A
        C  1 mi  via C
        D  3 mi  via C
      C
    """

  with_tool(() => { expect run_on(park).stdout.contains(expected) })
}

test "each of six posts after from gets its sign, or is listed" with scenarios {
  park = """
    step 1
    segment A, Hub, 1
    segment B, Hub, 2
    segment C, Hub, 3
    segment D, Hub, 4
    segment X, Y, 1
    destination Hub, from A, B, C, D, X, Y
    """
  expected = """
    SUMMARY
      4 signs on 4 posts, rounded to 1 mi.
      Outside the permitted error of 1 mi: none.
      Keep 0, replace 0, remove 0, add 4.
      No rounding does better.

    POSTS WITH NO ROUTE
      No trail leads to Hub from X, Y.

    SEGMENTS
      Between  And  Measured  Rounded
      A        Hub      1 mi     1 mi
      B        Hub      2 mi     2 mi
      C        Hub      3 mi     3 mi
      D        Hub      4 mi     4 mi
      X        Y        1 mi     1 mi

    POST WORDING
      A
        Hub  1 mi  via Hub
      B
        Hub  2 mi  via Hub
      C
        Hub  3 mi  via Hub
      D
        Hub  4 mi  via Hub

    REPLACEMENT LIST
      Post  Work  Old sign  New sign          Why
      A     add   -         Hub 1 mi via Hub
      B     add   -         Hub 2 mi via Hub
      C     add   -         Hub 3 mi via Hub
      D     add   -         Hub 4 mi via Hub

    """

  with_tool(() => {
    expect run_on(park) == CommandResult { exit_code: 0, stdout: expected }
  })
}

test "the replacement list gives the work post by post" with scenarios {
  trail = "step 1; segment A, B, 1; segment B, C, 1; destination C;"
  expected = """
    REPLACEMENT LIST
      Post  Work     Old sign      New sign      Why
      A     replace  C 7 mi via B  C 2 mi via B  outside the permitted error
      B     remove   C 1.25 mi     -             the post has another sign for it

    """

  with_tool(() => {
    report = run_on(trail + "sign B, C, 1.25; sign B, C, 1; sign A, C, 7, via B").stdout
    expect report.contains("Keep 1, replace 1, remove 1, add 0.") and report.ends_with(expected)
    expect run_on(trail + "sign A, C, 2; sign B, C, 1").stdout
      .ends_with("Nothing needs changing.\n")
  })
}

test "a sign that's off the step or says 0 is replaced, with the reason" with scenarios {
  park = """
    step 0.5; tolerance 0.2; segment Gate, Ford, 1.1; segment Ford, Falls, 0.5; destination Falls
    sign Gate, Falls, 1.6; sign Ford, Falls, 0
    """
  expected = """
    SUMMARY
      2 signs on 2 posts, rounded to 0.5 mi.
      Outside the permitted error of 0.2 mi: none.
      Keep 0, replace 2, remove 0, add 0.
      No rounding does better.

    CONTRADICTIONS IN THE EXISTING SIGNS
      Ford says Falls 0.0 mi, but there's still a way to go.

    SEGMENTS
      Between  And    Measured  Rounded
      Gate     Ford     1.1 mi   1.0 mi
      Ford     Falls    0.5 mi   0.5 mi

    POST WORDING
      Gate
        Falls  1.5 mi  via Ford
      Ford
        Falls  0.5 mi  via Falls

    REPLACEMENT LIST
      Post  Work     Old sign      New sign                Why
      Gate  replace  Falls 1.6 mi  Falls 1.5 mi via Ford   not a multiple of the step
      Ford  replace  Falls 0.0 mi  Falls 0.5 mi via Falls  outside the permitted error

    """

  with_tool(() => {
    expect run_on(park) == CommandResult { exit_code: 0, stdout: expected }
  })
}
