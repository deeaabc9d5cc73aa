// These tests run the real main on a simulated machine.
import server/scenarios { CommandResult, run_command, start_command, write_file }
import ./end_to_end/helpers { refusal, run_on }

pub fn with_tool(scene: fn()) { scenarios.run(main, autostart: false, files: [], scene) }

test "a sign that can't be made accurate is listed, and the exit code says so" with scenarios {
  expected = """
    SUMMARY
      2 signs on 2 posts, rounded to 0.5 mi.
      Outside the permitted error of 0.5 mi: 1 sign.
      Keep 0, replace 0, remove 0, add 2.
      No rounding does better.

    SIGNS OUTSIDE THE PERMITTED ERROR
      Post  Destination   Shows  Measured  Off by  Permitted
      Gate  Falls        1.0 mi    0.3 mi  0.7 mi     0.5 mi

    NAMES USED ONLY ONCE
      Gate is named only on line 2. Check its spelling.

    SEGMENTS
      Between  And    Measured  Rounded
      Gate     Ford     0.1 mi   0.5 mi
      Ford     Falls    0.2 mi   0.5 mi

    POST WORDING
      Gate
        Falls  1.0 mi  via Ford
      Ford
        Falls  0.5 mi  via Falls

    REPLACEMENT LIST
      Post  Work  Old sign  New sign                Why
      Gate  add   -         Falls 1.0 mi via Ford
      Ford  add   -         Falls 0.5 mi via Falls

    """

  with_tool(() => {
    expect run_on("step 0.5; segment Gate, Ford, 0.1; segment Ford, Falls, 0.2; destination Falls")
      == CommandResult { exit_code: 1, stdout: expected }
  })
}

const cedar_ridge: [u8] = embed "../examples/cedar-ridge.txt"

test "the example in the README needs one sign replaced" with scenarios {
  expected = """
    SUMMARY
      12 signs on 6 posts, rounded to 0.5 mi.
      Outside the permitted error of 0.4 mi or 5%, whichever is more: none.
      Keep 5, replace 1, remove 0, add 6.
      No rounding does better.

    CONTRADICTIONS IN THE EXISTING SIGNS
      Trailhead says Summit 3.0 mi, but further on Footbridge says Summit 3.0 mi.

    SEGMENTS
    """

  with_tool(() => {
    result = run_command("--effort 10", input: cedar_ridge)
    expect result.exit_code == 0 and result.stdout.starts_with(expected)
  })
}

test "the replacement list gives the work post by post" with scenarios {
  trail = "step 1; segment A, B, 1; segment B, C, 1; destination C;"
  expected = """
    REPLACEMENT LIST
      Post  Work     Old sign      New sign      Why
      A     replace  C 7 mi via B  C 2 mi via B  outside the permitted error
      B     remove   C 1.25 mi     -             the post has another sign for it

    """

  with_tool(() => {
    report = run_on(trail + "sign B, C, 1.25; sign B, C, 1; sign A, C, 7, via B").stdout
    expect report.contains("Keep 1, replace 1, remove 1, add 0.") and report.ends_with(expected)
    expect run_on(trail + "sign A, C, 2; sign B, C, 1").stdout
      .ends_with("Nothing needs changing.\n")
  })
}

test "a post's signs are grouped by their arrows, with the nearest first" with scenarios {
  park = """
    step 1; segment A, B, 2; segment B, C, 1; segment C, D, 2
    destination D, from B; destination A, from B; destination C, from B
    """
  expected = """
      B
        A  2 mi  via A
        C  1 mi  via C
        D  3 mi  via C
      C
    """

  with_tool(() => { expect run_on(park).stdout.contains(expected) })
}

test "a park is read from a file or from standard input" with scenarios {
  park = "unit km\nstep 1\ntolerance 0.5, 2.5%\nsegment A, B, 1\ndestination B\n"
  with_tool(() => {
    write_file("park.txt", park)
    result = run_command("park.txt")
    expect result.stdout.contains("error of 0.5 km or 2.5%, whichever is more: none.")
    expect run_command("-", input: park) == result
  })
}

test "bad input is refused, with no report" with scenarios {
  with_tool(() => {
    expect run_command("nowhere") == refusal("\"nowhere\": no such file or folder")
    expect run_command("", input: [0xFF]) == refusal("the park file isn't UTF-8 text")
    expect run_on("") == refusal("the park has no step, so add a line: step LENGTH")
    expect run_on("# steps; step 0") == refusal("line 2: a step has to be longer than 0")
  })
}

test "an effort of nothing is refused" with scenarios {
  with_tool(() => {
    result = run_command("--effort 0", input: cedar_ridge)
    expect result.exit_code == 2 and result.stdout == "" and result.stderr.contains("--effort")
  })
}

test "a report that can't be written has its own exit code" with scenarios {
  with_tool(() => {
    process = start_command("")
    process.close_output()
    process.type_bytes(cedar_ridge)
    process.close_input()
    expect process.wait_for_exit(10s) == 3
    expect process.stderr().starts_with("trail-signs: output was lost")
  })
}

test "a permitted error that's only a percentage is shown as one" with scenarios {
  with_tool(() => {
    expect run_on("step 1; tolerance 5%; segment A, B, 1; destination B").stdout
      .contains("Outside the permitted error of 5%: none.")
  })
}

test "each of six posts after from gets its sign, or is listed" with scenarios {
  park = """
    step 1
    segment A, Hub, 1
    segment B, Hub, 2
    segment C, Hub, 3
    segment D, Hub, 4
    segment X, Y, 1
    destination Hub, from A, B, C, D, X, Y
    """
  expected = """
    SUMMARY
      4 signs on 4 posts, rounded to 1 mi.
      Outside the permitted error of 1 mi: none.
      Keep 0, replace 0, remove 0, add 4.
      No rounding does better.

    POSTS WITH NO ROUTE
      No trail leads to Hub from X, Y.

    SEGMENTS
      Between  And  Measured  Rounded
      A        Hub      1 mi     1 mi
      B        Hub      2 mi     2 mi
      C        Hub      3 mi     3 mi
      D        Hub      4 mi     4 mi
      X        Y        1 mi     1 mi

    POST WORDING
      A
        Hub  1 mi  via Hub
      B
        Hub  2 mi  via Hub
      C
        Hub  3 mi  via Hub
      D
        Hub  4 mi  via Hub

    REPLACEMENT LIST
      Post  Work  Old sign  New sign          Why
      A     add   -         Hub 1 mi via Hub
      B     add   -         Hub 2 mi via Hub
      C     add   -         Hub 3 mi via Hub
      D     add   -         Hub 4 mi via Hub

    """

  with_tool(() => {
    expect run_on(park) == CommandResult { exit_code: 0, stdout: expected }
  })
}

test "a tolerance with a decimal comma is refused, with both of its meanings" with scenarios {
  park = "step 0.5; tolerance 2,5%; segment Gate, Lake, 1.2; destination Lake; sign Gate, Lake, 3"
  message =
    `line 2: a comma between two digits is unclear, so write "tolerance 2.5%" for one number`
      + ` or "tolerance 2, 5%" for a length and a percentage`
  with_tool(() => { expect run_on(park) == refusal(message) })
}

test "a comma needs no space after a length with a decimal point" with scenarios {
  park = """
    step 0.5; tolerance 0.3,5%; segment Gate, Lake, 1.2; destination Lake; sign Gate, Lake, 3
    """
  expected = """
    SUMMARY
      1 sign on 1 post, rounded to 0.5 mi.
      Outside the permitted error of 0.3 mi or 5%, whichever is more: none.
      Keep 0, replace 1, remove 0, add 0.
      No rounding does better.

    SEGMENTS
      Between  And   Measured  Rounded
      Gate     Lake    1.2 mi   1.0 mi

    POST WORDING
      Gate
        Lake  1.0 mi  via Lake

    REPLACEMENT LIST
      Post  Work     Old sign     New sign              Why
      Gate  replace  Lake 3.0 mi  Lake 1.0 mi via Lake  outside the permitted error

    """

  with_tool(() => {
    expect run_on(park) == CommandResult { exit_code: 0, stdout: expected }
  })
}
