// Signs that need a via, since routes tie at their posts.
import server/scenarios { CommandResult }
import /src/main { with_tool }
import ./helpers { refusal, run_on }

const tie_at_a =
  "step 1; segment A, B, 1; segment B, D, 1; segment A, C, 0.4; segment C, D, 1.6; destination D;"

const needs_via = `this sign needs a via, since equally short routes go next to "B" or "C"`

test "a sign at a tie is refused if it has no via" with scenarios {
  with_tool(() => {
    expect run_on(tie_at_a + "sign A, D, 2; sign B, D, 1; sign C, D, 2")
      == refusal("line 7: {needs_via}")
  })
}

test "the first sign that needs a via is reported, whatever its destination" with scenarios {
  signs = "destination A; sign A, D, 2, via B; sign B, D, 1;; sign D, A, 2; sign A, D, 2"
  with_tool(() => {
    expect run_on(tie_at_a + signs) == refusal("line 11: {needs_via}")
  })
}

test "every next post of a tie is named, however many there are" with scenarios {
  names = List.filled_by(2000, index => "Post {index}")
  segments = names.map(name => "segment A, {name}, 1; segment {name}, D, 1;").join("")
  with_tool(() => {
    result = run_on("step 1; destination D; sign A, D, 2;" + segments)
    expect result.exit_code == 2 and names.all(name => result.stderr.contains("\"{name}\""))
  })
}

test "any other mistake is reported before a missing via" with scenarios {
  with_tool(() => {
    expect run_on(tie_at_a + "sign A, D, 2; sign Z, D, 1")
      == refusal(`line 8: no segment starts or ends at "Z"`)
    expect run_on(tie_at_a.replace("step 1", "") + "sign A, D, 2")
      == refusal("the park has no step, so add a line: step LENGTH")
  })
}

test "routes that only part further on don't call for a via" with scenarios {
  park = """
    step 1
    segment Gate, A, 1
    segment A, B, 1
    segment B, D, 1
    segment A, C, 1
    segment C, D, 1
    destination D, from Gate
    sign Gate, D, 3
    sign A, D, 2, via C
    """
  expected = """
    SUMMARY
      3 signs on 3 posts, rounded to 1 mi.
      Outside the permitted error of 1 mi: none.
      Keep 2, replace 0, remove 0, add 1.
      No rounding does better.

    SEGMENTS
      Between  And  Measured  Rounded
      Gate     A        1 mi     1 mi
      A        B        1 mi     1 mi
      B        D        1 mi     1 mi
      A        C        1 mi     1 mi
      C        D        1 mi     1 mi

    POST WORDING
      Gate
        D  3 mi  via A
      A
        D  2 mi  via C
      C
        D  1 mi  via D

    REPLACEMENT LIST
      Post  Work  Old sign  New sign      Why
      C     add   -         D 1 mi via D

    """

  with_tool(() => {
    expect run_on(park) == CommandResult { exit_code: 0, stdout: expected }
  })
}

test "a sign for a farther destination still needs its via at a tie" with scenarios {
  park = tie_at_a + "sign A, D, 2; destination C; nearest 1"
  with_tool(() => {
    expect run_on(park) == refusal("line 7: {needs_via}")
    expect run_on(park.replace("A, D, 2", "A, D, 2, via B")).stdout
      .contains("not among the nearest")
  })
}
