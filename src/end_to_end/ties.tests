// Which existing arrows stay, where routes tie.
import server/scenarios { CommandResult }
import /src/main { with_tool }
import ./helpers { run_on }

test "an arrow that has no part in a conflict stays" with scenarios {
  park = """
    step 1; segment Lake, Hut, 1; segment Bench, East, 1; segment Lake, Fork, 1
    segment Camp, Lake, 1; segment Fork, East, 1; segment Fork, West, 1; segment East, Gate, 1
    segment West, Gate, 1; segment Lake, Bench, 1; destination Hut; destination Gate
    destination Camp; destination Lake; sign Gate, Lake, 3, via East; sign Gate, Camp, 4, via West
    sign Gate, Hut, 4, via West; sign Fork, Gate, 2, via West; sign East, Lake, 2, via Fork
    sign East, Camp, 3, via Fork; sign East, Hut, 3, via Fork
    """
  expected = """
    SUMMARY
      28 signs on 8 posts, rounded to 1 mi.
      Outside the permitted error of 1 mi: none.
      Keep 6, replace 1, remove 0, add 21.
      No rounding does better.

    CONTRADICTIONS IN THE EXISTING SIGNS
      Gate says Lake 3 mi via East, but the route is via West.

    SEGMENTS
      Between  And    Measured  Rounded
      Lake     Hut        1 mi     1 mi
      Bench    East       1 mi     1 mi
      Lake     Fork       1 mi     1 mi
      Camp     Lake       1 mi     1 mi
      Fork     East       1 mi     1 mi
      Fork     West       1 mi     1 mi
      East     Gate       1 mi     1 mi
      West     Gate       1 mi     1 mi
      Lake     Bench      1 mi     1 mi

    POST WORDING
      Lake
        Hut   1 mi  via Hut
        Gate  3 mi  via Fork
        Camp  1 mi  via Camp
      Hut
        Lake  1 mi  via Lake
        Camp  2 mi  via Lake
        Gate  4 mi  via Lake
      Bench
        Lake  1 mi  via Lake
        Hut   2 mi  via Lake
        Camp  2 mi  via Lake
        Gate  2 mi  via East
      East
        Lake  2 mi  via Fork
        Hut   3 mi  via Fork
        Camp  3 mi  via Fork
        Gate  1 mi  via Gate
      Fork
        Lake  1 mi  via Lake
        Hut   2 mi  via Lake
        Camp  2 mi  via Lake
        Gate  2 mi  via West
      Camp
        Lake  1 mi  via Lake
        Hut   2 mi  via Lake
        Gate  4 mi  via Lake
      West
        Lake  2 mi  via Fork
        Hut   3 mi  via Fork
        Camp  3 mi  via Fork
        Gate  1 mi  via Gate
      Gate
        Lake  3 mi  via West
        Hut   4 mi  via West
        Camp  4 mi  via West

    REPLACEMENT LIST
      Post   Work     Old sign            New sign            Why
      Lake   add      -                   Hut 1 mi via Hut
      Lake   add      -                   Gate 3 mi via Fork
      Lake   add      -                   Camp 1 mi via Camp
      Hut    add      -                   Gate 4 mi via Lake
      Hut    add      -                   Camp 2 mi via Lake
      Hut    add      -                   Lake 1 mi via Lake
      Bench  add      -                   Hut 2 mi via Lake
      Bench  add      -                   Gate 2 mi via East
      Bench  add      -                   Camp 2 mi via Lake
      Bench  add      -                   Lake 1 mi via Lake
      East   add      -                   Gate 1 mi via Gate
      Fork   add      -                   Hut 2 mi via Lake
      Fork   add      -                   Camp 2 mi via Lake
      Fork   add      -                   Lake 1 mi via Lake
      Camp   add      -                   Hut 2 mi via Lake
      Camp   add      -                   Gate 4 mi via Lake
      Camp   add      -                   Lake 1 mi via Lake
      West   add      -                   Hut 3 mi via Fork
      West   add      -                   Gate 1 mi via Gate
      West   add      -                   Camp 3 mi via Fork
      West   add      -                   Lake 2 mi via Fork
      Gate   replace  Lake 3 mi via East  Lake 3 mi via West  points off the route

    """

  with_tool(() => {
    expect run_on(park) == CommandResult { exit_code: 0, stdout: expected }
  })
}

test "arrows that can all be followed are" with scenarios {
  park = """
    step 1; segment Gate, Ford, 1; segment Gate, Fork, 1; segment Fork, Camp, 1
    segment Fork, Hut, 1; segment Hut, Lake, 1; segment Hut, Bench, 1; segment Bench, Peak, 1
    segment Ford, Camp, 1; segment Camp, Lake, 1; segment Lake, Peak, 1; destination Gate
    destination Lake; destination Camp; destination Hut; destination Peak; destination Fork
    sign Gate, Lake, 3, via Fork; sign Gate, Camp, 2, via Ford; sign Bench, Camp, 3, via Hut
    sign Camp, Hut, 2, via Fork; sign Peak, Fork, 3, via Lake; sign Bench, Lake, 2, via Peak
    sign Ford, Hut, 3, via Gate; sign Ford, Fork, 2, via Gate
    """
  expected = """
    SUMMARY
      42 signs on 8 posts, rounded to 1 mi.
      Outside the permitted error of 1 mi: none.
      Keep 8, replace 0, remove 0, add 34.
      No rounding does better.

    SEGMENTS
      Between  And    Measured  Rounded
      Gate     Ford       1 mi     1 mi
      Gate     Fork       1 mi     1 mi
      Fork     Camp       1 mi     1 mi
      Fork     Hut        1 mi     1 mi
      Hut      Lake       1 mi     1 mi
      Hut      Bench      1 mi     1 mi
      Bench    Peak       1 mi     1 mi
      Ford     Camp       1 mi     1 mi
      Camp     Lake       1 mi     1 mi
      Lake     Peak       1 mi     1 mi

    POST WORDING
      Gate
        Camp  2 mi  via Ford
        Fork  1 mi  via Fork
        Hut   2 mi  via Fork
        Lake  3 mi  via Fork
        Peak  4 mi  via Fork
      Ford
        Gate  1 mi  via Gate
        Fork  2 mi  via Gate
        Hut   3 mi  via Gate
        Camp  1 mi  via Camp
        Lake  2 mi  via Camp
        Peak  3 mi  via Camp
      Fork
        Gate  1 mi  via Gate
        Camp  1 mi  via Camp
        Hut   1 mi  via Hut
        Lake  2 mi  via Hut
        Peak  3 mi  via Hut
      Camp
        Gate  2 mi  via Ford
        Fork  1 mi  via Fork
        Hut   2 mi  via Fork
        Lake  1 mi  via Lake
        Peak  2 mi  via Lake
      Hut
        Fork  1 mi  via Fork
        Gate  2 mi  via Fork
        Camp  2 mi  via Fork
        Lake  1 mi  via Lake
        Peak  2 mi  via Lake
      Lake
        Camp  1 mi  via Camp
        Hut   1 mi  via Hut
        Fork  2 mi  via Hut
        Gate  3 mi  via Hut
        Peak  1 mi  via Peak
      Bench
        Hut   1 mi  via Hut
        Fork  2 mi  via Hut
        Gate  3 mi  via Hut
        Camp  3 mi  via Hut
        Peak  1 mi  via Peak
        Lake  2 mi  via Peak
      Peak
        Lake  1 mi  via Lake
        Camp  2 mi  via Lake
        Hut   2 mi  via Lake
        Fork  3 mi  via Lake
        Gate  4 mi  via Lake

    REPLACEMENT LIST
      Post   Work  Old sign  New sign            Why
      Gate   add   -         Hut 2 mi via Fork
      Gate   add   -         Peak 4 mi via Fork
      Gate   add   -         Fork 1 mi via Fork
      Ford   add   -         Gate 1 mi via Gate
      Ford   add   -         Lake 2 mi via Camp
      Ford   add   -         Camp 1 mi via Camp
      Ford   add   -         Peak 3 mi via Camp
      Fork   add   -         Gate 1 mi via Gate
      Fork   add   -         Lake 2 mi via Hut
      Fork   add   -         Camp 1 mi via Camp
      Fork   add   -         Hut 1 mi via Hut
      Fork   add   -         Peak 3 mi via Hut
      Camp   add   -         Gate 2 mi via Ford
      Camp   add   -         Lake 1 mi via Lake
      Camp   add   -         Peak 2 mi via Lake
      Camp   add   -         Fork 1 mi via Fork
      Hut    add   -         Gate 2 mi via Fork
      Hut    add   -         Lake 1 mi via Lake
      Hut    add   -         Camp 2 mi via Fork
      Hut    add   -         Peak 2 mi via Lake
      Hut    add   -         Fork 1 mi via Fork
      Lake   add   -         Gate 3 mi via Hut
      Lake   add   -         Camp 1 mi via Camp
      Lake   add   -         Hut 1 mi via Hut
      Lake   add   -         Peak 1 mi via Peak
      Lake   add   -         Fork 2 mi via Hut
      Bench  add   -         Gate 3 mi via Hut
      Bench  add   -         Hut 1 mi via Hut
      Bench  add   -         Peak 1 mi via Peak
      Bench  add   -         Fork 2 mi via Hut
      Peak   add   -         Gate 4 mi via Lake
      Peak   add   -         Lake 1 mi via Lake
      Peak   add   -         Camp 2 mi via Lake
      Peak   add   -         Hut 2 mi via Lake

    """

  with_tool(() => {
    expect run_on(park) == CommandResult { exit_code: 0, stdout: expected }
  })
}

test "of a post's two arrows along equally short ways, the later one is removed" with scenarios {
  park = """
    step 1; tolerance 0; segment Gate, East, 1; segment East, Lake, 2; segment Gate, West, 2
    segment West, Lake, 1; destination Lake, from Gate
    sign Gate, Lake, 3, via West; sign Gate, Lake, 3, via East
    """
  expected = """
    SUMMARY
      2 signs on 2 posts, rounded to 1 mi.
      Outside the permitted error of 0 mi: none.
      Keep 1, replace 0, remove 1, add 1.
      No rounding does better.

    CONTRADICTIONS IN THE EXISTING SIGNS
      Gate says Lake 3 mi via East, but the route is via West.

    SEGMENTS
      Between  And   Measured  Rounded
      Gate     East      1 mi     1 mi
      East     Lake      2 mi     2 mi
      Gate     West      2 mi     2 mi
      West     Lake      1 mi     1 mi

    POST WORDING
      Gate
        Lake  3 mi  via West
      West
        Lake  1 mi  via Lake

    REPLACEMENT LIST
      Post  Work    Old sign            New sign            Why
      Gate  remove  Lake 3 mi via East  -                   the post has another sign for it
      West  add     -                   Lake 1 mi via Lake

    """

  with_tool(() => {
    expect run_on(park) == CommandResult { exit_code: 0, stdout: expected }
  })
}
