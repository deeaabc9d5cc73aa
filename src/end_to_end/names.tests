// Names that are misspelled, and spellings that count as the same.
import random
import server/scenarios { CommandResult }
import /src/main { with_tool }
import /src/sample_parks { random_park_text, with_needed_vias }
import ./helpers { run_on, section_of }

test "a misspelled post shows up as having no route" with scenarios {
  with_tool(() => {
    result = run_on("step 1; segment Gate, Frod, 1; segment Ford, Falls, 1; destination Falls")
    expect result.exit_code == 0
    expect result.stdout.contains("NO ROUTE\n  No trail leads to Falls from Gate, Frod.\n")
  })
}

test "a misspelled post on a loop is pointed out" with scenarios {
  park = """
    step 1
    segment Gate, Fork, 1
    segment Frok, Lake, 1
    segment Gate, Ridge, 2
    segment Ridge, Lake, 2
    destination Lake, from Gate
    sign Gate, Lake, 2, via Fork
    sign Fork, Lake, 1
    """
  expected = """
    SUMMARY
      3 signs on 3 posts, rounded to 1 mi.
      Outside the permitted error of 1 mi: none.
      Keep 0, replace 2, remove 0, add 1.
      No rounding does better.

    NAMES USED ONLY ONCE
      Frok is named only on line 3. Check its spelling.

    CONTRADICTIONS IN THE EXISTING SIGNS
      Gate says Lake 2 mi via Fork, but the route is via Ridge.

    SEGMENTS
      Between  And    Measured  Rounded
      Gate     Fork       1 mi     1 mi
      Frok     Lake       1 mi     1 mi
      Gate     Ridge      2 mi     2 mi
      Ridge    Lake       2 mi     2 mi

    POST WORDING
      Gate
        Lake  4 mi  via Ridge
      Fork
        Lake  5 mi  via Gate
      Ridge
        Lake  2 mi  via Lake

    REPLACEMENT LIST
      Post   Work     Old sign            New sign             Why
      Gate   replace  Lake 2 mi via Fork  Lake 4 mi via Ridge  points off the route
      Fork   replace  Lake 1 mi           Lake 5 mi via Gate   outside the permitted error
      Ridge  add      -                   Lake 2 mi via Lake

    """

  with_tool(() => {
    expect run_on(park) == CommandResult { exit_code: 0, stdout: expected }
  })
}

test "names used only once are listed in the file's order, and comments don't count"
    with scenarios {
  park = """
    # The Well is a dead end.
    step 1
    segment Well, Gate, 1
    segment GATE, Lake, 2
    segment Pier, Hut, 1
    destination lake
    """
  expected = """
    SUMMARY
      2 signs on 2 posts, rounded to 1 mi.
      Outside the permitted error of 1 mi: none.
      Keep 0, replace 0, remove 0, add 2.
      No rounding does better.

    POSTS WITH NO ROUTE
      No trail leads to Lake from Pier, Hut.

    NAMES USED ONLY ONCE
      Well is named only on line 3. Check its spelling.
      Pier is named only on line 5. Check its spelling.
      Hut is named only on line 5. Check its spelling.

    SEGMENTS
      Between  And   Measured  Rounded
      Well     Gate      1 mi     1 mi
      Gate     Lake      2 mi     2 mi
      Pier     Hut       1 mi     1 mi

    POST WORDING
      Well
        Lake  3 mi  via Gate
      Gate
        Lake  2 mi  via Lake

    REPLACEMENT LIST
      Post  Work  Old sign  New sign            Why
      Well  add   -         Lake 3 mi via Gate
      Gate  add   -         Lake 2 mi via Lake

    """

  with_tool(() => {
    expect run_on(park) == CommandResult { exit_code: 0, stdout: expected }
  })
}

// A model that counts words. In a generated park, those with a P are the names.
fn lone_name_warnings(text: Str) -> List<Text> {
  spaced = text.replace(",", " ")
  words = spaced.words().list()
  var warnings = List<Text>()
  for index, line in spaced.lines() {
    for word in line.words() {
      if word.starts_with("P") and words.count(other => other == word) == 1 {
        warnings.push("{word} is named only on line {index + 1}. Check its spelling.")
      }
    }
  }

  warnings
}

test "a slip in any segment is listed, among just the names used once" (seed: u32) with scenarios {
  var lines = random_park_text(seed, 8).lines().map(line => copy line), rng = random.new(seed)
  rng.shuffle(edit lines)
  at = lines.find_where(line => line.starts_with("segment")) else panic("a park has a segment")
  (right, wrong) = each(("segment P", "segment PX"), (", P", ", PX"))

  // Spurs keep both of the segment's posts in the park, for the other lines that name them.
  posts = lines[at].trim_prefix("segment ").split_text(", ").map(field => copy field)
  for post in posts[..2] { lines.push("segment {post}, {post}Spur, 1") }
  lines[at] = lines[at].replace(right, wrong)

  has_arrow = [(posts[0], posts[1]), (posts[1], posts[0])].any(((post, next)) => {
    lines.any(line => line.starts_with("sign {post},") and line.ends_with("via {next}"))
  })

  text = with_needed_vias(lines.join("\n"), seed)
  with_tool(() => {
    result = run_on(text)
    if has_arrow {
      // A via along the lost segment gives the slip away sooner.
      expect result.exit_code == 2 and result.stderr.contains("no segment joins")
      return
    }

    listed = section_of(result.stdout, "NAMES USED ONLY ONCE")
    expect listed.any(line => line.starts_with("PX") and line.contains("line {at + 1}."))
    expect listed == lone_name_warnings(text)
  })
}

test "any second mention of a name, however it's spelled, takes it off the list" with scenarios {
  park = "step 1; segment A, B, 1; segment B, Old Mill, 1; destination A;"
  name = each("Old Mill", "OLD\u{A0} mi\u{200B}ll")
  mention = each(
    "segment {name}, A, 1",
    "segment A, {name}, 1",
    "destination {name}",
    "destination B, from {name}",
    "destination B, from A, {name}",
    "sign {name}, A, 2",
    "sign B, A, 1, via {name}",
  )

  with_tool(() => {
    expect section_of(run_on(park + "# " + mention).stdout, "NAMES USED ONLY ONCE")
      == ["Old Mill is named only on line 3. Check its spelling."]
    result = run_on(park + mention)
    expect result.exit_code == 0 and not result.stdout.contains("NAMES USED ONLY ONCE")
  })
}

test "two kinds of apostrophe make one post" with scenarios {
  park = """
    step 1; segment Gate, Devil's Gap, 1; segment Devil's Gap, Hut, 3; segment Hut, Ford, 2
    segment Ford, Devil’s Gap, 2; segment Devil’s Gap, Lake, 1; destination Lake; destination Gate
    """
  expected = """
    SUMMARY
      8 signs on 5 posts, rounded to 1 mi.
      Outside the permitted error of 1 mi: none.
      Keep 0, replace 0, remove 0, add 8.
      No rounding does better.

    SEGMENTS
      Between      And          Measured  Rounded
      Gate         Devil's Gap      1 mi     1 mi
      Devil's Gap  Hut              3 mi     3 mi
      Hut          Ford             2 mi     2 mi
      Ford         Devil's Gap      2 mi     2 mi
      Devil's Gap  Lake             1 mi     1 mi

    POST WORDING
      Gate
        Lake  2 mi  via Devil's Gap
      Devil's Gap
        Gate  1 mi  via Gate
        Lake  1 mi  via Lake
      Hut
        Lake  4 mi  via Devil's Gap
        Gate  4 mi  via Devil's Gap
      Ford
        Lake  3 mi  via Devil's Gap
        Gate  3 mi  via Devil's Gap
      Lake
        Gate  2 mi  via Devil's Gap

    REPLACEMENT LIST
      Post         Work  Old sign  New sign                   Why
      Gate         add   -         Lake 2 mi via Devil's Gap
      Devil's Gap  add   -         Lake 1 mi via Lake
      Devil's Gap  add   -         Gate 1 mi via Gate
      Hut          add   -         Lake 4 mi via Devil's Gap
      Hut          add   -         Gate 4 mi via Devil's Gap
      Ford         add   -         Lake 3 mi via Devil's Gap
      Ford         add   -         Gate 3 mi via Devil's Gap
      Lake         add   -         Gate 2 mi via Devil's Gap

    """

  with_tool(() => {
    expect run_on(park) == CommandResult { exit_code: 0, stdout: expected }
  })
}

test "look-alike marks match in every kind of line, and the first spelling is printed"
    with scenarios {
  park = """
    step 0.5; segment Hawaiʻi Point, East–West Fork, 1.1; segment East-West Fork, The “Notch”, 0.6
    destination Hawai'i Point; destination The "Notch"
    sign East—West Fork, Hawai‘i Point, 1, via Hawaiʼi Point
    """
  expected = """
    SUMMARY
      4 signs on 3 posts, rounded to 0.5 mi.
      Outside the permitted error of 0.5 mi: none.
      Keep 1, replace 0, remove 0, add 3.
      No rounding does better.

    SEGMENTS
      Between         And             Measured  Rounded
      Hawaiʻi Point   East–West Fork    1.1 mi   1.0 mi
      East–West Fork  The “Notch”       0.6 mi   0.5 mi

    POST WORDING
      Hawaiʻi Point
        The “Notch”  1.5 mi  via East–West Fork
      East–West Fork
        Hawaiʻi Point  1.0 mi  via Hawaiʻi Point
        The “Notch”    0.5 mi  via The “Notch”
      The “Notch”
        Hawaiʻi Point  1.5 mi  via East–West Fork

    REPLACEMENT LIST
      Post            Work  Old sign  New sign                                 Why
      Hawaiʻi Point   add   -         The “Notch” 1.5 mi via East–West Fork
      East–West Fork  add   -         The “Notch” 0.5 mi via The “Notch”
      The “Notch”     add   -         Hawaiʻi Point 1.5 mi via East–West Fork

    """

  with_tool(() => {
    expect run_on(park) == CommandResult { exit_code: 0, stdout: expected }
  })
}
