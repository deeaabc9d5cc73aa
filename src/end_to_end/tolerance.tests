// The permitted error, and the signs that are left outside it.
import server/scenarios { CommandResult }
import /src/main { with_tool }
import ./helpers { refusal, run_on }

test "a sign that can't be made accurate is listed, and the exit code says so" with scenarios {
  expected = """
    SUMMARY
      2 signs on 2 posts, rounded to 0.5 mi.
      Outside the permitted error of 0.5 mi: 1 sign.
      Keep 0, replace 0, remove 0, add 2.
      No rounding does better.

    SIGNS OUTSIDE THE PERMITTED ERROR
      Post  Destination   Shows  Measured  Off by  Permitted
      Gate  Falls        1.0 mi    0.3 mi  0.7 mi     0.5 mi

    NAMES USED ONLY ONCE
      Gate is named only on line 2. Check its spelling.

    SEGMENTS
      Between  And    Measured  Rounded
      Gate     Ford     0.1 mi   0.5 mi
      Ford     Falls    0.2 mi   0.5 mi

    POST WORDING
      Gate
        Falls  1.0 mi  via Ford
      Ford
        Falls  0.5 mi  via Falls

    REPLACEMENT LIST
      Post  Work  Old sign  New sign                Why
      Gate  add   -         Falls 1.0 mi via Ford
      Ford  add   -         Falls 0.5 mi via Falls

    """

  with_tool(() => {
    expect run_on("step 0.5; segment Gate, Ford, 0.1; segment Ford, Falls, 0.2; destination Falls")
      == CommandResult { exit_code: 1, stdout: expected }
  })
}

test "a permitted error that's only a percentage is shown as one" with scenarios {
  with_tool(() => {
    expect run_on("step 1; tolerance 5%; segment A, B, 1; destination B").stdout
      .contains("Outside the permitted error of 5%: none.")
  })
}

test "a tolerance with a decimal comma is refused, with both of its meanings" with scenarios {
  park = "step 0.5; tolerance 2,5%; segment Gate, Lake, 1.2; destination Lake; sign Gate, Lake, 3"
  message =
    `line 2: a comma between two digits is unclear, so write "tolerance 2.5%" for one number`
      + ` or "tolerance 2, 5%" for a length and a percentage`
  with_tool(() => { expect run_on(park) == refusal(message) })
}

test "a comma needs no space after a length with a decimal point" with scenarios {
  park = """
    step 0.5; tolerance 0.3,5%; segment Gate, Lake, 1.2; destination Lake; sign Gate, Lake, 3
    """
  expected = """
    SUMMARY
      1 sign on 1 post, rounded to 0.5 mi.
      Outside the permitted error of 0.3 mi or 5%, whichever is more: none.
      Keep 0, replace 1, remove 0, add 0.
      No rounding does better.

    SEGMENTS
      Between  And   Measured  Rounded
      Gate     Lake    1.2 mi   1.0 mi

    POST WORDING
      Gate
        Lake  1.0 mi  via Lake

    REPLACEMENT LIST
      Post  Work     Old sign     New sign              Why
      Gate  replace  Lake 3.0 mi  Lake 1.0 mi via Lake  outside the permitted error

    """

  with_tool(() => {
    expect run_on(park) == CommandResult { exit_code: 0, stdout: expected }
  })
}
