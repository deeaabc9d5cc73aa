import random
import /src/park { Post }
import /src/sample_parks { random_park_text, signs_needing_via }

const every_feature = """
  # Lines may come in any order.
  sign gate, DEVIL'S PEAK, 2.5, via Marker #4
  sign Marker #4, Gate, 1
  destination Devil's Peak, from Gate, Marker #4
  destination Gate
  segment Gate, Marker #4, 1.2  # by wheel

  Segment Marker #4 , Devil's Peak , 1.4
  tolerance 0.25, 2.5%
  step 0.5
  unit km
  budget 2000
  price 42.5, visit 120
  nearest 3
  """

pub const four_lines = "step 1\nsegment A, B, 1\nsegment B, C, 1\ndestination C\n"

pub fn mistake_in(lines: [Text]) -> Mistake? {
  _ = parse(lines.join("\n")) catch mistake { return mistake }
  none
}

test "reads every kind of line" {
  (gate, marker, peak) = (PostId(0), PostId(1), PostId(2))
  expect parse(every_feature) == Park {
    unit: "km",
    step: 0.5,
    tolerance: Tolerance { fixed: 0.25, percent: 2.5 },
    posts: [
      Post { name: "Gate", line: 6 },
      Post { name: "Marker #4", line: 6 },
      Post { name: "Devil's Peak", line: 8 },
    ],
    segments: [
      Segment { start: gate, end: marker, measured: 1.2 },
      Segment { start: marker, end: peak, measured: 1.4 },
    ],
    destinations: [
      Destination { post: peak, starts: [gate, marker] },
      Destination { post: gate, starts: none },
    ],
    signs: [
      Sign { post: gate, destination: peak, distance: 2.5, via: marker },
      Sign { post: marker, destination: gate, distance: 1, via: none },
    ],
    prices: Prices { sign: 42.5, visit: 120, budget: 2000 },
    nearest: 3,
  }
}

test "reads a file from Windows, or one with tabs" {
  expect parse("\u{FEFF}" + every_feature.replace("\n", "\r\n")) == parse(every_feature)
  expect parse(every_feature.replace(" ", "\t")) == parse(every_feature)
}

test "the kind and the number of spaces never change what's read" (seed: u32) {
  spaces = [" ", "\t", "\u{A0}", "\u{2009}", "\u{202F}", "\u{3000}"]
  var rng = random.new(seed), text = ""
  for word in every_feature.split(' ') {
    text += word
    for _ in 0..rng.between(1, 3) { text += spaces[rng.below(spaces.size)] }
  }

  expect parse(text) == parse(every_feature)
}

test "the unit is miles and the permitted error is one step, unless they're given" {
  expect parse(four_lines).unit == "mi"
  expect parse(four_lines).tolerance == Tolerance { fixed: 1 }
  expect parse(four_lines + "tolerance 5%").tolerance == Tolerance { percent: 5 }
  expect parse(four_lines + "tolerance 0").tolerance == Tolerance {}
}

test "visits are free and there's no budget, unless they're given" {
  expect parse(four_lines).prices is none
  expect parse(four_lines + "price 40").prices == Prices { sign: 40, visit: 0, budget: none }
}

test "a mistake is reported with its line" {
  (line, start_of_message) = each(
    ("trail A, C, 1", "\"trail\" isn't one of: unit, step,"),
    ("step 2", "the step is given twice"),
    ("unit", "expected: unit WORD"),
    ("unit mi, km", "expected: unit WORD"),
    ("step 1, 2", "expected: step"),
    ("tolerance 1, 2", "expected: tolerance"),
    ("tolerance 1, 2%, 3", "expected: tolerance"),
    ("tolerance 101%", "\"101%\" isn't from 0% to 100%"),
    ("segment A, C, 1,5", "expected: segment"),
    ("segment , C, 1", "expected: segment"),
    ("segment A, a, 1", "a segment has to join two different posts"),
    ("segment B, A, 1.1", "line 2 already joins these posts"),
    ("segment A, C, 0", "a segment has to be longer than 0"),
    ("segment A, C, -1", "-1 isn't between 0 and 400,000"),
    ("segment A, C, 400000.0001", "400000.0001 isn't between 0 and 400,000"),
    ("segment A, C, 1.00001", "\"1.00001\" isn't a number with at most 4 decimal places"),
    ("segment A, \u{1B}[2J, 1", "there's a control character"),
    ("segment A,\rC, 1", "there's a control character"),
    ("destination", "expected: destination"),
    ("destination c", "the destination is given twice"),
    ("destination A, B", "expected: destination"),
    ("destination A, from B, Z", "no segment starts or ends at \"Z\""),
    ("sign A, B, 1", "\"B\" has no destination line"),
    ("sign C, C, 0", "a sign can't point to its own post"),
    ("sign A, C, 2,5", "expected: sign"),
    ("sign A, C, 2, via C", "no segment joins \"A\" to \"C\""),
    ("price", "\"\" isn't a number"),
    ("price 1,200", "expected: price"),
    ("price 40, visit", "expected: price"),
    ("price 40, visit 1,200", "expected: price"),
    ("price 0, visit 120", "a sign's price has to be above 0"),
    ("price $40", "\"$40\" isn't a number"),
    ("price 40.001", "\"40.001\" isn't a number with at most 2 decimal places"),
    ("price 100000000.01", "100000000.01 isn't between 0 and 100,000,000"),
    ("price 40, visit -1", "-1 isn't between 0 and 100,000,000"),
    ("budget 500", "a budget needs a price"),
    ("nearest", "\"\" isn't a whole number from 1 to 1000000"),
    ("nearest 0", "\"0\" isn't a whole number"),
    ("nearest -1", "\"-1\" isn't a whole number"),
    ("nearest 2.5", "\"2.5\" isn't a whole number"),
    ("nearest 1.000", "\"1.000\" isn't a whole number"),
    ("nearest 1000001", "\"1000001\" isn't a whole number"),
    ("nearest 99999999999999999999", "\"99999999999999999999\" isn't a whole number"),
    ("nearest 1,000", "expected: nearest NUMBER"),
  )

  _ = parse(four_lines + line) catch mistake {
    expect mistake.line == 5 and mistake.message.starts_with(start_of_message)
    return
  }

  panic("the mistake was accepted")
}

test "a second unit, tolerance or nearest is refused, and doesn't replace the first" {
  expect parse(four_lines + "unit km\nunit mi") fails Mistake { line: some(6), .. }
  expect parse(four_lines + "tolerance 1\ntolerance 5%") fails Mistake { line: some(6), .. }
  expect parse(four_lines + "nearest 1\nnearest 2") fails Mistake { line: some(6), .. }
}

test "a second price or budget is refused, and so is a malformed budget" {
  priced = four_lines + "price 40\n"
  expect parse(priced + "price 40") fails Mistake { line: some(6), .. }
  expect parse(priced + "budget 0\nbudget 0") fails Mistake { line: some(7), .. }
  amount = each("", "2,000", "2.000", "-0.01", "0.001", "100000000.01", "lots")
  expect parse(priced + "budget {amount}") fails Mistake { line: some(6), .. }
}

test "a line that's both repeated and malformed gets one mistake" {
  (first, second, message) = each(
    ("unit km", "unit a b", "expected: unit WORD"),
    ("nearest 1", "nearest 1, 2", "expected: nearest NUMBER"),
    ("nearest 1", "nearest x", "the nearest is given twice"),
    ("tolerance 1", "tolerance 1, 2, 3", "the tolerance is given twice"),
    ("price 40", "price 1, 2, 3", "the price is given twice"),
  )

  expect mistake_in([four_lines + first, second]) == Mistake { line: 6, message }
}

test "a park needs a step and a destination" {
  expect parse("") fails Mistake { line: none, .. }
  expect parse("step 1\nsegment A, B, 1") fails Mistake { line: none, .. }
}

test "a damaged file is read or refused, without a panic" (position: u16, new_byte: u8?) {
  var input = copy every_feature.bytes
  index = Int(position) % input.size
  if new_byte is some(byte) { input[index] = byte } else { input.truncate(index) }
  _ = parse(input.utf8_lossy()) catch mistake { expect not mistake.message.is_empty() }
}

test "a file is refused until each sign at a tie has its via, and no longer" (seed: u32) {
  var lines = random_park_text(seed, 16).lines().map(line => copy line), rng = random.new(seed)
  rng.shuffle(edit lines)
  for (index, next_posts) in signs_needing_via(lines) {
    mistake = mistake_in(lines) else panic("a sign at a tie was accepted with no via")
    expect mistake.line == index + 1 and mistake.message.contains("via")
    expect next_posts.all(name => mistake.message.contains("\"{name}\""))
    expect mistake.message.count("\"") == 2 * next_posts.size
    lines[index] += ", via {next_posts[rng.below(next_posts.size)]}"
  }

  expect mistake_in(lines) is none
}
