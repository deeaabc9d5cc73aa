// What the report says about existing signs that disagree.
import server/scenarios { CommandResult }
import /src/main { with_tool }
import ./helpers { run_on }

test "each kind of contradiction is explained" with scenarios {
  park = """
    step 1; destination A, from C; destination C, from A
    segment A, B, 1; segment B, C, 2; segment C, D, 1; segment Y, Z, 1
    sign Y, C, 9; sign B, A, 1, via C; sign D, C, 0
    sign A, C, 3; sign B, C, 3; sign C, A, 4; sign B, A, 2
    """
  expected = """
    CONTRADICTIONS IN THE EXISTING SIGNS
      Y says C 9 mi, but no trail leads there.
      B says A 1 mi via C, but the route is via A.
      D says C 0 mi, but there's still a way to go.
      A says C 3 mi, but further on B says C 3 mi.
      The trail between C and A has 2 lengths:
        4 mi, as C says A 4 mi
        3 mi, as A says C 3 mi
      The trail between C and B has 2 lengths:
        2 mi, as C says A 4 mi and B says A 2 mi
        3 mi, as B says C 3 mi

    SEGMENTS
    """

  with_tool(() => { expect run_on(park).stdout.contains(expected) })
}

test "signs that agree by one of two equally short ways are no contradiction" with scenarios {
  park = """
    step 0.5; segment Gate, Fork, 1; segment Fork, East, 1.2; segment East, Lake, 0.7
    segment Fork, West, 0.7; segment West, Lake, 1.2; destination Lake, from Gate
    destination East, from Gate; sign Gate, Lake, 3, via Fork; sign Gate, East, 2, via Fork
    sign East, Lake, 0.5, via Lake
    """
  expected = """
    SUMMARY
      5 signs on 3 posts, rounded to 0.5 mi.
      Outside the permitted error of 0.5 mi: none.
      Keep 2, replace 1, remove 0, add 2.
      No rounding does better.

    SEGMENTS
      Between  And   Measured  Rounded
      Gate     Fork      1 mi   1.0 mi
      Fork     East    1.2 mi   1.0 mi
      East     Lake    0.7 mi   1.0 mi
      Fork     West    0.7 mi   0.5 mi
      West     Lake    1.2 mi   1.0 mi

    POST WORDING
      Gate
        East  2.0 mi  via Fork
        Lake  3.0 mi  via Fork
      Fork
        East  1.0 mi  via East
        Lake  2.0 mi  via East
      East
        Lake  1.0 mi  via Lake

    REPLACEMENT LIST
      Post  Work     Old sign              New sign              Why
      Fork  add      -                     Lake 2.0 mi via East
      Fork  add      -                     East 1.0 mi via East
      East  replace  Lake 0.5 mi via Lake  Lake 1.0 mi via Lake  to agree with the rounded segments

    """

  with_tool(() => {
    expect run_on(park) == CommandResult { exit_code: 0, stdout: expected }
  })
}

test "a distance that doesn't fall is named across a tie, if every way passes both signs"
    with scenarios {
  park = """
    step 0.5; segment Gate, Fork, 1; segment Fork, East, 1.2; segment East, Lake, 0.7
    segment Fork, West, 0.7; segment West, Lake, 1.2; segment Lake, Peak, 1.1
    destination Peak, from Gate; sign Gate, Peak, 4, via Fork; sign Lake, Peak, 4, via Peak
    """
  expected = """
    SUMMARY
      4 signs on 4 posts, rounded to 0.5 mi.
      Outside the permitted error of 0.5 mi: none.
      Keep 1, replace 1, remove 0, add 2.
      No rounding does better.

    CONTRADICTIONS IN THE EXISTING SIGNS
      Gate says Peak 4.0 mi, but further on Lake says Peak 4.0 mi.

    SEGMENTS
      Between  And   Measured  Rounded
      Gate     Fork      1 mi   1.0 mi
      Fork     East    1.2 mi   1.0 mi
      East     Lake    0.7 mi   1.0 mi
      Fork     West    0.7 mi   0.5 mi
      West     Lake    1.2 mi   1.0 mi
      Lake     Peak    1.1 mi   1.0 mi

    POST WORDING
      Gate
        Peak  4.0 mi  via Fork
      Fork
        Peak  3.0 mi  via East
      East
        Peak  2.0 mi  via Lake
      Lake
        Peak  1.0 mi  via Peak

    REPLACEMENT LIST
      Post  Work     Old sign              New sign              Why
      Fork  add      -                     Peak 3.0 mi via East
      East  add      -                     Peak 2.0 mi via Lake
      Lake  replace  Peak 4.0 mi via Peak  Peak 1.0 mi via Peak  outside the permitted error

    """

  with_tool(() => {
    expect run_on(park) == CommandResult { exit_code: 0, stdout: expected }
  })
}

test "two destinations' signs for each other have to agree, even across an open tie"
    with scenarios {
  park = """
    step 1; tolerance 0; segment Gate, Fork, 1; segment Fork, East, 1; segment Fork, West, 1
    segment East, Bench, 1; segment West, Bench, 1; segment Bench, Lake, 1
    destination Gate, from Lake; destination Lake, from Gate; sign Gate, Lake, 4; sign Lake, Gate, 5
    """
  expected = """
    SUMMARY
      8 signs on 5 posts, rounded to 1 mi.
      Outside the permitted error of 0 mi: none.
      Keep 1, replace 1, remove 0, add 6.
      No rounding does better.

    CONTRADICTIONS IN THE EXISTING SIGNS
      The trail between Lake and Gate has 2 lengths:
        5 mi, as Lake says Gate 5 mi
        4 mi, as Gate says Lake 4 mi

    SEGMENTS
      Between  And    Measured  Rounded
      Gate     Fork       1 mi     1 mi
      Fork     East       1 mi     1 mi
      Fork     West       1 mi     1 mi
      East     Bench      1 mi     1 mi
      West     Bench      1 mi     1 mi
      Bench    Lake       1 mi     1 mi

    POST WORDING
      Gate
        Lake  4 mi  via Fork
      Fork
        Gate  1 mi  via Gate
        Lake  3 mi  via East
      East
        Gate  2 mi  via Fork
        Lake  2 mi  via Bench
      Bench
        Gate  3 mi  via East
        Lake  1 mi  via Lake
      Lake
        Gate  4 mi  via Bench

    REPLACEMENT LIST
      Post   Work     Old sign   New sign             Why
      Fork   add      -          Gate 1 mi via Gate
      Fork   add      -          Lake 3 mi via East
      East   add      -          Gate 2 mi via Fork
      East   add      -          Lake 2 mi via Bench
      Bench  add      -          Gate 3 mi via East
      Bench  add      -          Lake 1 mi via Lake
      Lake   replace  Gate 5 mi  Gate 4 mi via Bench  outside the permitted error

    """

  with_tool(() => {
    expect run_on(park) == CommandResult { exit_code: 0, stdout: expected }
  })
}
