// These tests run the real main on a simulated machine.
import server/scenarios { CommandResult, run_command, start_command, write_file }
import ./end_to_end/helpers { refusal, run_on }

pub fn with_tool(scene: fn()) { scenarios.run(main, autostart: false, files: [], scene) }

test "a sign that can't be made accurate is listed, and the exit code says so" with scenarios {
  expected = """
    SUMMARY
      2 signs on 2 posts, rounded to 0.5 mi.
      Outside the permitted error of 0.5 mi: 1 sign.
      Keep 0, replace 0, remove 0, add 2.
      No rounding does better.

    SIGNS OUTSIDE THE PERMITTED ERROR
      Post  Destination   Shows  Measured  Off by  Permitted
      Gate  Falls        1.0 mi    0.3 mi  0.7 mi     0.5 mi

    NAMES USED ONLY ONCE
      Gate is named only on line 2. Check its spelling.

    SEGMENTS
      Between  And    Measured  Rounded
      Gate     Ford     0.1 mi   0.5 mi
      Ford     Falls    0.2 mi   0.5 mi

    POST WORDING
      Gate
        Falls  1.0 mi  via Ford
      Ford
        Falls  0.5 mi  via Falls

    REPLACEMENT LIST
      Post  Work  Old sign  New sign                Why
      Gate  add   -         Falls 1.0 mi via Ford
      Ford  add   -         Falls 0.5 mi via Falls

    """

  with_tool(() => {
    expect run_on("step 0.5; segment Gate, Ford, 0.1; segment Ford, Falls, 0.2; destination Falls")
      == CommandResult { exit_code: 1, stdout: expected }
  })
}

const cedar_ridge: [u8] = embed "../examples/cedar-ridge.txt"

test "the example in the README needs one sign replaced" with scenarios {
  expected = """
    SUMMARY
      12 signs on 6 posts, rounded to 0.5 mi.
      Outside the permitted error of 0.4 mi or 5%, whichever is more: none.
      Keep 5, replace 1, remove 0, add 6.
      No rounding does better.

    CONTRADICTIONS IN THE EXISTING SIGNS
      Trailhead says Summit 3.0 mi, but further on Footbridge says Summit 3.0 mi.

    SEGMENTS
    """

  with_tool(() => {
    result = run_command("--effort 10", input: cedar_ridge)
    expect result.exit_code == 0 and result.stdout.starts_with(expected)
  })
}

test "the replacement list gives the work post by post" with scenarios {
  trail = "step 1; segment A, B, 1; segment B, C, 1; destination C;"
  expected = """
    REPLACEMENT LIST
      Post  Work     Old sign      New sign      Why
      A     replace  C 7 mi via B  C 2 mi via B  outside the permitted error
      B     remove   C 1.25 mi     -             the post has another sign for it

    """

  with_tool(() => {
    report = run_on(trail + "sign B, C, 1.25; sign B, C, 1; sign A, C, 7, via B").stdout
    expect report.contains("Keep 1, replace 1, remove 1, add 0.") and report.ends_with(expected)
    expect run_on(trail + "sign A, C, 2; sign B, C, 1").stdout
      .ends_with("Nothing needs changing.\n")
  })
}

test "a post's signs are grouped by their arrows, with the nearest first" with scenarios {
  park = """
    step 1; segment A, B, 2; segment B, C, 1; segment C, D, 2
    destination D, from B; destination A, from B; destination C, from B
    """
  expected = """
      B
        A  2 mi  via A
        C  1 mi  via C
        D  3 mi  via C
      C
    """

  with_tool(() => { expect run_on(park).stdout.contains(expected) })
}

test "each kind of contradiction is explained" with scenarios {
  park = """
    step 1; destination A, from C; destination C, from A
    segment A, B, 1; segment B, C, 2; segment C, D, 1; segment Y, Z, 1
    sign Y, C, 9; sign B, A, 1, via C; sign D, C, 0
    sign A, C, 3; sign B, C, 3; sign C, A, 4; sign B, A, 2
    """
  expected = """
    CONTRADICTIONS IN THE EXISTING SIGNS
      Y says C 9 mi, but no trail leads there.
      B says A 1 mi via C, but the route is via A.
      D says C 0 mi, but there's still a way to go.
      A says C 3 mi, but further on B says C 3 mi.
      The trail between C and A has 2 lengths:
        4 mi, as C says A 4 mi
        3 mi, as A says C 3 mi
      The trail between C and B has 2 lengths:
        2 mi, as C says A 4 mi and B says A 2 mi
        3 mi, as B says C 3 mi

    SEGMENTS
    """

  with_tool(() => { expect run_on(park).stdout.contains(expected) })
}

test "a park is read from a file or from standard input" with scenarios {
  park = "unit km\nstep 1\ntolerance 0.5, 2.5%\nsegment A, B, 1\ndestination B\n"
  with_tool(() => {
    write_file("park.txt", park)
    result = run_command("park.txt")
    expect result.stdout.contains("error of 0.5 km or 2.5%, whichever is more: none.")
    expect run_command("-", input: park) == result
  })
}

test "bad input is refused, with no report" with scenarios {
  with_tool(() => {
    expect run_command("nowhere") == refusal("\"nowhere\": no such file or folder")
    expect run_command("", input: [0xFF]) == refusal("the park file isn't UTF-8 text")
    expect run_on("") == refusal("the park has no step, so add a line: step LENGTH")
    expect run_on("# steps; step 0") == refusal("line 2: a step has to be longer than 0")
  })
}

test "an effort of nothing is refused" with scenarios {
  with_tool(() => {
    result = run_command("--effort 0", input: cedar_ridge)
    expect result.exit_code == 2 and result.stdout == "" and result.stderr.contains("--effort")
  })
}

test "a report that can't be written has its own exit code" with scenarios {
  with_tool(() => {
    process = start_command("")
    process.close_output()
    process.type_bytes(cedar_ridge)
    process.close_input()
    expect process.wait_for_exit(10s) == 3
    expect process.stderr().starts_with("trail-signs: output was lost")
  })
}

test "a permitted error that's only a percentage is shown as one" with scenarios {
  with_tool(() => {
    expect run_on("step 1; tolerance 5%; segment A, B, 1; destination B").stdout
      .contains("Outside the permitted error of 5%: none.")
  })
}

test "each of six posts after from gets its sign, or is listed" with scenarios {
  park = """
    step 1
    segment A, Hub, 1
    segment B, Hub, 2
    segment C, Hub, 3
    segment D, Hub, 4
    segment X, Y, 1
    destination Hub, from A, B, C, D, X, Y
    """
  expected = """
    SUMMARY
      4 signs on 4 posts, rounded to 1 mi.
      Outside the permitted error of 1 mi: none.
      Keep 0, replace 0, remove 0, add 4.
      No rounding does better.

    POSTS WITH NO ROUTE
      No trail leads to Hub from X, Y.

    SEGMENTS
      Between  And  Measured  Rounded
      A        Hub      1 mi     1 mi
      B        Hub      2 mi     2 mi
      C        Hub      3 mi     3 mi
      D        Hub      4 mi     4 mi
      X        Y        1 mi     1 mi

    POST WORDING
      A
        Hub  1 mi  via Hub
      B
        Hub  2 mi  via Hub
      C
        Hub  3 mi  via Hub
      D
        Hub  4 mi  via Hub

    REPLACEMENT LIST
      Post  Work  Old sign  New sign          Why
      A     add   -         Hub 1 mi via Hub
      B     add   -         Hub 2 mi via Hub
      C     add   -         Hub 3 mi via Hub
      D     add   -         Hub 4 mi via Hub

    """

  with_tool(() => {
    expect run_on(park) == CommandResult { exit_code: 0, stdout: expected }
  })
}

test "a tolerance with a decimal comma is refused, with both of its meanings" with scenarios {
  park = "step 0.5; tolerance 2,5%; segment Gate, Lake, 1.2; destination Lake; sign Gate, Lake, 3"
  message =
    `line 2: a comma between two digits is unclear, so write "tolerance 2.5%" for one number`
      + ` or "tolerance 2, 5%" for a length and a percentage`
  with_tool(() => { expect run_on(park) == refusal(message) })
}

test "a comma needs no space after a length with a decimal point" with scenarios {
  park = """
    step 0.5; tolerance 0.3,5%; segment Gate, Lake, 1.2; destination Lake; sign Gate, Lake, 3
    """
  expected = """
    SUMMARY
      1 sign on 1 post, rounded to 0.5 mi.
      Outside the permitted error of 0.3 mi or 5%, whichever is more: none.
      Keep 0, replace 1, remove 0, add 0.
      No rounding does better.

    SEGMENTS
      Between  And   Measured  Rounded
      Gate     Lake    1.2 mi   1.0 mi

    POST WORDING
      Gate
        Lake  1.0 mi  via Lake

    REPLACEMENT LIST
      Post  Work     Old sign     New sign              Why
      Gate  replace  Lake 3.0 mi  Lake 1.0 mi via Lake  outside the permitted error

    """

  with_tool(() => {
    expect run_on(park) == CommandResult { exit_code: 0, stdout: expected }
  })
}

test "signs that agree by one of two equally short ways are no contradiction" with scenarios {
  park = """
    step 0.5; segment Gate, Fork, 1; segment Fork, East, 1.2; segment East, Lake, 0.7
    segment Fork, West, 0.7; segment West, Lake, 1.2; destination Lake, from Gate
    destination East, from Gate; sign Gate, Lake, 3, via Fork; sign Gate, East, 2, via Fork
    sign East, Lake, 0.5, via Lake
    """
  expected = """
    SUMMARY
      5 signs on 3 posts, rounded to 0.5 mi.
      Outside the permitted error of 0.5 mi: none.
      Keep 2, replace 1, remove 0, add 2.
      No rounding does better.

    SEGMENTS
      Between  And   Measured  Rounded
      Gate     Fork      1 mi   1.0 mi
      Fork     East    1.2 mi   1.0 mi
      East     Lake    0.7 mi   1.0 mi
      Fork     West    0.7 mi   0.5 mi
      West     Lake    1.2 mi   1.0 mi

    POST WORDING
      Gate
        East  2.0 mi  via Fork
        Lake  3.0 mi  via Fork
      Fork
        East  1.0 mi  via East
        Lake  2.0 mi  via East
      East
        Lake  1.0 mi  via Lake

    REPLACEMENT LIST
      Post  Work     Old sign              New sign              Why
      Fork  add      -                     Lake 2.0 mi via East
      Fork  add      -                     East 1.0 mi via East
      East  replace  Lake 0.5 mi via Lake  Lake 1.0 mi via Lake  to agree with the rounded segments

    """

  with_tool(() => {
    expect run_on(park) == CommandResult { exit_code: 0, stdout: expected }
  })
}

test "a distance that doesn't fall is named across a tie, if every way passes both signs"
    with scenarios {
  park = """
    step 0.5; segment Gate, Fork, 1; segment Fork, East, 1.2; segment East, Lake, 0.7
    segment Fork, West, 0.7; segment West, Lake, 1.2; segment Lake, Peak, 1.1
    destination Peak, from Gate; sign Gate, Peak, 4, via Fork; sign Lake, Peak, 4, via Peak
    """
  expected = """
    SUMMARY
      4 signs on 4 posts, rounded to 0.5 mi.
      Outside the permitted error of 0.5 mi: none.
      Keep 1, replace 1, remove 0, add 2.
      No rounding does better.

    CONTRADICTIONS IN THE EXISTING SIGNS
      Gate says Peak 4.0 mi, but further on Lake says Peak 4.0 mi.

    SEGMENTS
      Between  And   Measured  Rounded
      Gate     Fork      1 mi   1.0 mi
      Fork     East    1.2 mi   1.0 mi
      East     Lake    0.7 mi   1.0 mi
      Fork     West    0.7 mi   0.5 mi
      West     Lake    1.2 mi   1.0 mi
      Lake     Peak    1.1 mi   1.0 mi

    POST WORDING
      Gate
        Peak  4.0 mi  via Fork
      Fork
        Peak  3.0 mi  via East
      East
        Peak  2.0 mi  via Lake
      Lake
        Peak  1.0 mi  via Peak

    REPLACEMENT LIST
      Post  Work     Old sign              New sign              Why
      Fork  add      -                     Peak 3.0 mi via East
      East  add      -                     Peak 2.0 mi via Lake
      Lake  replace  Peak 4.0 mi via Peak  Peak 1.0 mi via Peak  outside the permitted error

    """

  with_tool(() => {
    expect run_on(park) == CommandResult { exit_code: 0, stdout: expected }
  })
}

test "an arrow that has no part in a conflict stays" with scenarios {
  park = """
    step 1; segment Lake, Hut, 1; segment Bench, East, 1; segment Lake, Fork, 1
    segment Camp, Lake, 1; segment Fork, East, 1; segment Fork, West, 1; segment East, Gate, 1
    segment West, Gate, 1; segment Lake, Bench, 1; destination Hut; destination Gate
    destination Camp; destination Lake; sign Gate, Lake, 3, via East; sign Gate, Camp, 4, via West
    sign Gate, Hut, 4, via West; sign Fork, Gate, 2, via West; sign East, Lake, 2, via Fork
    sign East, Camp, 3, via Fork; sign East, Hut, 3, via Fork
    """
  expected = """
    SUMMARY
      28 signs on 8 posts, rounded to 1 mi.
      Outside the permitted error of 1 mi: none.
      Keep 6, replace 1, remove 0, add 21.
      No rounding does better.

    CONTRADICTIONS IN THE EXISTING SIGNS
      Gate says Lake 3 mi via East, but the route is via West.

    SEGMENTS
      Between  And    Measured  Rounded
      Lake     Hut        1 mi     1 mi
      Bench    East       1 mi     1 mi
      Lake     Fork       1 mi     1 mi
      Camp     Lake       1 mi     1 mi
      Fork     East       1 mi     1 mi
      Fork     West       1 mi     1 mi
      East     Gate       1 mi     1 mi
      West     Gate       1 mi     1 mi
      Lake     Bench      1 mi     1 mi

    POST WORDING
      Lake
        Hut   1 mi  via Hut
        Gate  3 mi  via Fork
        Camp  1 mi  via Camp
      Hut
        Lake  1 mi  via Lake
        Camp  2 mi  via Lake
        Gate  4 mi  via Lake
      Bench
        Lake  1 mi  via Lake
        Hut   2 mi  via Lake
        Camp  2 mi  via Lake
        Gate  2 mi  via East
      East
        Lake  2 mi  via Fork
        Hut   3 mi  via Fork
        Camp  3 mi  via Fork
        Gate  1 mi  via Gate
      Fork
        Lake  1 mi  via Lake
        Hut   2 mi  via Lake
        Camp  2 mi  via Lake
        Gate  2 mi  via West
      Camp
        Lake  1 mi  via Lake
        Hut   2 mi  via Lake
        Gate  4 mi  via Lake
      West
        Lake  2 mi  via Fork
        Hut   3 mi  via Fork
        Camp  3 mi  via Fork
        Gate  1 mi  via Gate
      Gate
        Lake  3 mi  via West
        Hut   4 mi  via West
        Camp  4 mi  via West

    REPLACEMENT LIST
      Post   Work     Old sign            New sign            Why
      Lake   add      -                   Hut 1 mi via Hut
      Lake   add      -                   Gate 3 mi via Fork
      Lake   add      -                   Camp 1 mi via Camp
      Hut    add      -                   Gate 4 mi via Lake
      Hut    add      -                   Camp 2 mi via Lake
      Hut    add      -                   Lake 1 mi via Lake
      Bench  add      -                   Hut 2 mi via Lake
      Bench  add      -                   Gate 2 mi via East
      Bench  add      -                   Camp 2 mi via Lake
      Bench  add      -                   Lake 1 mi via Lake
      East   add      -                   Gate 1 mi via Gate
      Fork   add      -                   Hut 2 mi via Lake
      Fork   add      -                   Camp 2 mi via Lake
      Fork   add      -                   Lake 1 mi via Lake
      Camp   add      -                   Hut 2 mi via Lake
      Camp   add      -                   Gate 4 mi via Lake
      Camp   add      -                   Lake 1 mi via Lake
      West   add      -                   Hut 3 mi via Fork
      West   add      -                   Gate 1 mi via Gate
      West   add      -                   Camp 3 mi via Fork
      West   add      -                   Lake 2 mi via Fork
      Gate   replace  Lake 3 mi via East  Lake 3 mi via West  points off the route

    """

  with_tool(() => {
    expect run_on(park) == CommandResult { exit_code: 0, stdout: expected }
  })
}

test "arrows that can all be followed are" with scenarios {
  park = """
    step 1; segment Gate, Ford, 1; segment Gate, Fork, 1; segment Fork, Camp, 1
    segment Fork, Hut, 1; segment Hut, Lake, 1; segment Hut, Bench, 1; segment Bench, Peak, 1
    segment Ford, Camp, 1; segment Camp, Lake, 1; segment Lake, Peak, 1; destination Gate
    destination Lake; destination Camp; destination Hut; destination Peak; destination Fork
    sign Gate, Lake, 3, via Fork; sign Gate, Camp, 2, via Ford; sign Bench, Camp, 3, via Hut
    sign Camp, Hut, 2, via Fork; sign Peak, Fork, 3, via Lake; sign Bench, Lake, 2, via Peak
    sign Ford, Hut, 3, via Gate; sign Ford, Fork, 2, via Gate
    """
  expected = """
    SUMMARY
      42 signs on 8 posts, rounded to 1 mi.
      Outside the permitted error of 1 mi: none.
      Keep 8, replace 0, remove 0, add 34.
      No rounding does better.

    SEGMENTS
      Between  And    Measured  Rounded
      Gate     Ford       1 mi     1 mi
      Gate     Fork       1 mi     1 mi
      Fork     Camp       1 mi     1 mi
      Fork     Hut        1 mi     1 mi
      Hut      Lake       1 mi     1 mi
      Hut      Bench      1 mi     1 mi
      Bench    Peak       1 mi     1 mi
      Ford     Camp       1 mi     1 mi
      Camp     Lake       1 mi     1 mi
      Lake     Peak       1 mi     1 mi

    POST WORDING
      Gate
        Camp  2 mi  via Ford
        Fork  1 mi  via Fork
        Hut   2 mi  via Fork
        Lake  3 mi  via Fork
        Peak  4 mi  via Fork
      Ford
        Gate  1 mi  via Gate
        Fork  2 mi  via Gate
        Hut   3 mi  via Gate
        Camp  1 mi  via Camp
        Lake  2 mi  via Camp
        Peak  3 mi  via Camp
      Fork
        Gate  1 mi  via Gate
        Camp  1 mi  via Camp
        Hut   1 mi  via Hut
        Lake  2 mi  via Hut
        Peak  3 mi  via Hut
      Camp
        Gate  2 mi  via Ford
        Fork  1 mi  via Fork
        Hut   2 mi  via Fork
        Lake  1 mi  via Lake
        Peak  2 mi  via Lake
      Hut
        Fork  1 mi  via Fork
        Gate  2 mi  via Fork
        Camp  2 mi  via Fork
        Lake  1 mi  via Lake
        Peak  2 mi  via Lake
      Lake
        Camp  1 mi  via Camp
        Hut   1 mi  via Hut
        Fork  2 mi  via Hut
        Gate  3 mi  via Hut
        Peak  1 mi  via Peak
      Bench
        Hut   1 mi  via Hut
        Fork  2 mi  via Hut
        Gate  3 mi  via Hut
        Camp  3 mi  via Hut
        Peak  1 mi  via Peak
        Lake  2 mi  via Peak
      Peak
        Lake  1 mi  via Lake
        Camp  2 mi  via Lake
        Hut   2 mi  via Lake
        Fork  3 mi  via Lake
        Gate  4 mi  via Lake

    REPLACEMENT LIST
      Post   Work  Old sign  New sign            Why
      Gate   add   -         Hut 2 mi via Fork
      Gate   add   -         Peak 4 mi via Fork
      Gate   add   -         Fork 1 mi via Fork
      Ford   add   -         Gate 1 mi via Gate
      Ford   add   -         Lake 2 mi via Camp
      Ford   add   -         Camp 1 mi via Camp
      Ford   add   -         Peak 3 mi via Camp
      Fork   add   -         Gate 1 mi via Gate
      Fork   add   -         Lake 2 mi via Hut
      Fork   add   -         Camp 1 mi via Camp
      Fork   add   -         Hut 1 mi via Hut
      Fork   add   -         Peak 3 mi via Hut
      Camp   add   -         Gate 2 mi via Ford
      Camp   add   -         Lake 1 mi via Lake
      Camp   add   -         Peak 2 mi via Lake
      Camp   add   -         Fork 1 mi via Fork
      Hut    add   -         Gate 2 mi via Fork
      Hut    add   -         Lake 1 mi via Lake
      Hut    add   -         Camp 2 mi via Fork
      Hut    add   -         Peak 2 mi via Lake
      Hut    add   -         Fork 1 mi via Fork
      Lake   add   -         Gate 3 mi via Hut
      Lake   add   -         Camp 1 mi via Camp
      Lake   add   -         Hut 1 mi via Hut
      Lake   add   -         Peak 1 mi via Peak
      Lake   add   -         Fork 2 mi via Hut
      Bench  add   -         Gate 3 mi via Hut
      Bench  add   -         Hut 1 mi via Hut
      Bench  add   -         Peak 1 mi via Peak
      Bench  add   -         Fork 2 mi via Hut
      Peak   add   -         Gate 4 mi via Lake
      Peak   add   -         Lake 1 mi via Lake
      Peak   add   -         Camp 2 mi via Lake
      Peak   add   -         Hut 2 mi via Lake

    """

  with_tool(() => {
    expect run_on(park) == CommandResult { exit_code: 0, stdout: expected }
  })
}
