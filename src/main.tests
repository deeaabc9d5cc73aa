// The command's options, input and output. The files in end_to_end/ test what its reports say.
import server/scenarios { CommandResult, run_command, start_command, write_file }
import ./end_to_end/helpers { refusal, run_on }

// Runs a scene on a simulated machine that has the real main.
pub fn with_tool(scene: fn()) { scenarios.run(main, autostart: false, files: [], scene) }

const cedar_ridge: [u8] = embed "../examples/cedar-ridge.txt"

test "the example in the README needs one sign replaced" with scenarios {
  expected = """
    SUMMARY
      12 signs on 6 posts, rounded to 0.5 mi.
      Outside the permitted error of 0.4 mi or 5%, whichever is more: none.
      Keep 5, replace 1, remove 0, add 6.
      No rounding does better.

    CONTRADICTIONS IN THE EXISTING SIGNS
      Trailhead says Summit 3.0 mi, but further on Footbridge says Summit 3.0 mi.

    SEGMENTS
    """

  with_tool(() => {
    result = run_command("--effort 10", input: cedar_ridge)
    expect result.exit_code == 0 and result.stdout.starts_with(expected)
  })
}

test "a park is read from a file or from standard input" with scenarios {
  park = "unit km\nstep 1\ntolerance 0.5, 2.5%\nsegment A, B, 1\ndestination B\n"
  with_tool(() => {
    write_file("park.txt", park)
    result = run_command("park.txt")
    expect result.stdout.contains("error of 0.5 km or 2.5%, whichever is more: none.")
    expect run_command("-", input: park) == result
  })
}

test "a file may have comments, its own unit, and its lines in any order" with scenarios {
  park = """
    # Measured by wheel.
    sign GATE, hut, 3.25, via marker #4
    unit km
    step 0.25
    tolerance 10%
    segment Gate, Marker #4, 1.1  # along the river
    segment Marker #4, Hut, 2
    destination Hut

    """
  expected = """
    SUMMARY
      2 signs on 2 posts, rounded to 0.25 km.
      Outside the permitted error of 10%: none.
      Keep 1, replace 0, remove 0, add 1.
      No rounding does better.

    SEGMENTS
      Between    And        Measured  Rounded
      Gate       Marker #4    1.1 km  1.25 km
      Marker #4  Hut            2 km  2.00 km

    POST WORDING
      Gate
        Hut  3.25 km  via Marker #4
      Marker #4
        Hut  2.00 km  via Hut

    REPLACEMENT LIST
      Post       Work  Old sign  New sign             Why
      Marker #4  add   -         Hut 2.00 km via Hut

    """

  with_tool(() => {
    write_file("park.txt", park)
    expect run_command("--effort 3 park.txt") == CommandResult { exit_code: 0, stdout: expected }
  })
}

test "bad input is refused, with no report" with scenarios {
  with_tool(() => {
    expect run_command("nowhere") == refusal("\"nowhere\": no such file or folder")
    expect run_command("", input: [0xFF]) == refusal("the park file isn't UTF-8 text")
    expect run_on("") == refusal("the park has no step, so add a line: step LENGTH")
    expect run_on("# steps; step 0") == refusal("line 2: a step has to be longer than 0")
  })
}

test "a second segment between two posts is refused, and so is a sign for no destination"
    with scenarios {
  advice = "if this is another trail, give it a post of its own along the way"
  with_tool(() => {
    expect run_on("step 1; segment Gate, Lake, 1; segment Lake, Gate, 2; destination Lake")
      == refusal("line 3: line 2 already joins these posts; {advice}")
    expect run_on("step 1; segment Gate, Lake, 1; destination Lake; sign Lake, Gate, 1")
      == refusal(`line 4: "Gate" has no destination line`)
  })
}

test "an effort of nothing is refused" with scenarios {
  park = each(copy cedar_ridge, copy "step 1\nsegment Gate, Lake, 1\ndestination Lake\n".bytes)
  with_tool(() => {
    result = run_command("--effort 0", input: park)
    expect result.exit_code == 2 and result.stdout == "" and result.stderr.contains("--effort")
  })
}

test "a report that can't be written has its own exit code" with scenarios {
  with_tool(() => {
    process = start_command("")
    process.close_output()
    process.type_bytes(cedar_ridge)
    process.close_input()
    expect process.wait_for_exit(10s) == 3
    expect process.stderr().starts_with("trail-signs: output was lost")
  })
}
