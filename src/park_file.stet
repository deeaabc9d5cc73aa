// Reads a park file. README.md describes the format.
import unicode
import ./lengths { Given, Hundredths, Length, Percent, Positive, Tolerance }
import ./money { Amount, Money, Prices, SignPrice }
import ./park { Destination, NearestCount, Park, Post, PostId, Segment, Sign, either_way }
import ./park_file/missing_via { first_unknown_arrow }

// The first thing that's wrong with a file. Something that's missing has no line.
pub data Mistake { line: Int?, message: Text }

table Keyword | form: Str {
  unit        | "unit WORD"
  step        | "step LENGTH"
  tolerance   | "tolerance LENGTH, PERCENT% (or just one of the two)"
  segment     | "segment POST, POST, LENGTH"
  destination | "destination POST[, from POST, POST...]"
  sign        | "sign POST, DESTINATION, DISTANCE[, via NEXT POST]"
  price       | "price AMOUNT[, visit AMOUNT]"
  budget      | "budget AMOUNT"
  nearest     | "nearest NUMBER"
}

// `fields` are the parts of `text` between its commas.
type Statement { line: Int, keyword: Keyword, text: Text, fields: List<Text> }

// The part of a park that has been read so far.
type Draft {
  unit: Text? = none,
  step: Positive? = none,
  tolerance: Tolerance? = none,
  posts: List<Post> = [],
  segments: List<Segment> = [],
  destinations: Map<PostId, Destination> = Map(),
  signs: List<Sign> = [],
  prices: Prices? = none,
  nearest: NearestCount? = none,
  posts_by_name: Map<Text, PostId> = Map(),
  segment_lines: Map<(PostId, PostId), Int> = Map(),
  sign_lines: List<Int> = [],
}

pub fn parse(text: Str) -> Park {
  claim if succeeds { result.has_every_via_at_a_tie() }

  var statements = List<Statement>()
  for index, line in text.trim_prefix("\u{FEFF}").lines() {
    if parse_statement(index + 1, line) is some(statement) { statements.push(statement) }
  }

  Draft(statements).finish()
}

fn Draft.new(take statements: List<Statement>) -> Draft {
  claim if succeeds {
    every statement in old statements { result.has_starts_of(statement) }
  }

  // Lines may come in any order. Each keyword only refers to those above it in the table.
  statements.sort_by(statement => Int(statement.keyword))
  var draft = Draft {}
  for at, statement in statements {
    invariant every done in statements[..at] { draft.has_starts_of(done) }

    draft.add(statement)
  }

  draft
}

// The draft has every post where this line calls for a route to start.
spec fn Draft.has_starts_of(self, statement: Statement) -> Bool {
  match statement.keyword {
    :destination => @has_destination(statement.fields)
    :sign => @has_sign(statement.fields)
    else => true
  }
}

spec fn Draft.has_destination(self, fields: [Text]) -> Bool {
  name = fields.first() else return false
  post = @post_named(name) else return false
  destination = @destinations.get(post) else return false
  if destination.post != post { return false }
  starts = destination.starts else return fields.size == 1
  fields.size == starts.size + 1
    and fields.size > 1
    and fields[1].strip_prefix("from ") is some(first)
    and @post_named(first) == starts[0]
    and every index in 1..starts.size { @post_named(fields[index + 1]) == starts[index] }
}

spec fn Draft.has_sign(self, fields: [Text]) -> Bool {
  fields.size >= 2 and any sign in @signs {
    @post_named(fields[0]) == sign.post and @post_named(fields[1]) == sign.destination
  }
}

spec fn Draft.post_named(self, name: Str) -> PostId? { @posts_by_name.get(post_key(name)) }

fn Draft.finish(take self) -> Park {
  claim if succeeds {
    result.posts == @posts
      and result.signs == @signs
      and result.destinations == @destinations.values()
  }

  step = @step else fail missing(:step)
  if @destinations.is_empty() { fail missing(:destination) }
  park = Park {
    unit: @unit else "mi",
    step,
    tolerance: @tolerance else Tolerance { fixed: step },
    posts: @posts,
    segments: @segments,
    destinations: @destinations.values(),
    signs: @signs,
    prices: @prices,
    nearest: @nearest,
  }

  // This comes last, since mending any other mistake could change the routes.
  if first_unknown_arrow(park) is some(arrow) {
    fail missing_via(park, @sign_lines[arrow.sign], arrow.next_posts)
  }

  park
}

fn missing(keyword: Keyword) -> Mistake {
  Mistake { line: none, message: "the park has no {keyword.name}, so add a line: {keyword.form}" }
}

fn missing_via(park: Park, line: Int, next_posts: [PostId]) -> Mistake {
  names = next_posts.map(post => "\"{park.name(post)}\"").join(" or ")
  Mistake { line, message: "this sign needs a via, since equally short routes go next to {names}" }
}

// Returns none for a blank line or a comment. A # inside a line only starts a comment if it has a
// space on each side, so that a post can be called "Marker #4".
fn parse_statement(line: Int, text: Str) -> Statement? {
  spaced = single_spaced(text) + " "
  content = unicode.trim(spaced.cut_text(" # ").0)
  if content.is_empty() or content.starts_with("#") { return none }
  if content.chars.any(char => char.is_unsafe_to_print()) {
    fail Mistake { line, message: "there's a control character in this line" }
  }

  (word, rest) = content.cut(' ')
  keyword = Keyword.from_name(word.lower_ascii()) else {
    known = Keyword.all.map(choice => choice.name).join(", ")
    fail Mistake { line, message: "\"{word}\" isn't one of: {known}" }
  }

  Statement(line, keyword, rest else "")
}

fn Statement.new(line: Int, keyword: Keyword, text: Str) -> Statement {
  Statement { line, keyword, text, fields: text.split(',').map(field => copy unicode.trim(field)) }
}

// Makes each run of spaces one plain space, or names that look alike would be different posts.
// Control characters other than tabs stay, to be refused.
fn single_spaced(text: Str) -> Text {
  parts = unicode.split_where(
    text,
    char => char == '\t' or (char.is_space() and not char.is_unsafe_to_print()),
  )
  parts.filter(part => not part.is_empty()).join(" ")
}

fn Statement.mistake(self, message: Str) -> Mistake { Mistake { line: @line, message } }

fn Statement.malformed(self) -> Mistake { @mistake("expected: {@keyword.form}") }

fn Statement.repeated(self) -> Mistake { @mistake("the {@keyword.name} is given twice") }

fn Statement.length(self, field: Str) -> Given {
  length = Length.read(field)
    else fail @mistake("\"{field}\" isn't a number with at most 4 decimal places")
  Given.of(length) else fail @mistake("{field} isn't between 0 and 400,000")
}

fn Statement.positive_length(self, field: Str) -> Positive {
  Positive.of(@length(field)) else fail @mistake("a {@keyword.name} has to be longer than 0")
}

fn Statement.percent(self, field: Str) -> Percent {
  digits = field.strip_suffix("%") else fail @malformed()
  if Hundredths.read(digits.trim()) is some(number) and Percent.of(number) is some(percent) {
    return percent
  }

  fail @mistake("\"{field}\" isn't from 0% to 100%, with at most 2 decimal places")
}

fn Statement.tolerance(self) -> Tolerance {
  if @may_have_decimal_comma() { fail @unclear_comma() }
  @plain_tolerance()
}

// A comma has a digit on each side, and the number before it doesn't have its point already.
fn Statement.may_have_decimal_comma(self) -> Bool {
  parts = @text.split(',').list()
  for index in 1..parts.size {
    (some(before), some(after)) =
      (parts[index - 1].bytes.last(), parts[index].bytes.first()) else continue
    if before.is_digit() and after.is_digit() and not parts[index - 1].has('.') { return true }
  }

  false
}

// Shows each tolerance that the line may mean. At most one of its commas comes before a percentage,
// and the others are decimal points.
fn Statement.unclear_comma(self) -> Mistake {
  parts = @text.split(',').list()
  if parts.size > 4 { return @malformed() }  // Two numbers can only make four parts.

  var meanings: List<(Text, Text)> = [(parts.join("."), "one number")]
  for index in 1..parts.size {
    (length, percent) = (parts[..index].join("."), parts[index..].join("."))
    meanings.push(("{length}, {percent.trim()}", "a length and a percentage"))
  }

  var advice = List<Text>()
  for (text, meaning) in meanings {
    _ = Statement(@line, :tolerance, text).plain_tolerance() catch _ { continue }
    advice.push("\"tolerance {text}\" for {meaning}")
  }

  if advice.is_empty() { return @malformed() }
  @mistake("a comma between two digits is unclear, so write {advice.join(" or ")}")
}

fn Statement.plain_tolerance(self) -> Tolerance {
  match @fields {
    [percent] if percent.ends_with("%") => Tolerance { percent: @percent(percent) }
    [fixed] => Tolerance { fixed: @length(fixed) }
    [fixed, percent] => Tolerance { fixed: @length(fixed), percent: @percent(percent) }
    else => fail @malformed()
  }
}

// Even a third decimal that's zero is refused, since 2.000 may have been meant as two thousand.
fn Statement.amount(self, field: Str) -> Amount {
  places = field.cut('.').1?.size else 0
  (some(money), true) = (Money.read(field), places <= 2)
    else fail @mistake("\"{field}\" isn't a number with at most 2 decimal places")
  Amount.of(money) else fail @mistake("{field} isn't between 0 and 100,000,000")
}

fn Statement.sign_price(self, field: Str) -> SignPrice {
  SignPrice.of(@amount(field)) else fail @mistake("a sign's price has to be above 0")
}

fn Statement.prices(self) -> Prices {
  match @fields {
    [sign] => Prices { sign: @sign_price(sign) }
    [sign, second] => {
      visit = second.strip_prefix("visit ") else fail @malformed()
      Prices { sign: @sign_price(sign), visit: @amount(visit) }
    }
    else => fail @malformed()
  }
}

fn Statement.nearest_count(self, field: Str) -> NearestCount {
  if field.to_int() is some(number) and NearestCount.of(number) is some(count) { return count }
  fail @mistake("\"{field}\" isn't a whole number from 1 to 1000000")
}

fn Draft.add(edit self, statement: Statement) {
  claim if succeeds { @has_starts_of(statement) }
  claim every key, post in old @posts_by_name { @posts_by_name.get(key) == post }
  claim every post, destination in old @destinations { @destinations.get(post) == destination }
  claim every sign in old @signs { @signs.has(sign) }

  match statement.keyword {
    :unit => {
      [unit] = statement.fields else fail statement.malformed()
      if unit.words().count() != 1 { fail statement.malformed() }
      if @unit is not none { fail statement.repeated() }
      @unit = unit
    }
    :step => {
      [step] = statement.fields else fail statement.malformed()
      if @step is not none { fail statement.repeated() }
      @step = statement.positive_length(step)
    }
    :tolerance => {
      if @tolerance is not none { fail statement.repeated() }
      @tolerance = statement.tolerance()
    }
    :segment => @add_segment(statement)
    :destination => @add_destination(statement)
    :sign => @add_sign(statement)
    :price => {
      if @prices is not none { fail statement.repeated() }
      @prices = statement.prices()
    }
    :budget => @add_budget(statement)
    :nearest => {
      [count] = statement.fields else fail statement.malformed()
      if @nearest is not none { fail statement.repeated() }
      @nearest = statement.nearest_count(count)
    }
  }
}

fn Draft.add_segment(edit self, statement: Statement) {
  [start_name, end_name, length] = statement.fields else fail statement.malformed()
  if start_name.is_empty() or end_name.is_empty() { fail statement.malformed() }
  start = @find_or_add_post(statement, start_name)
  end = @find_or_add_post(statement, end_name)
  if start == end {
    fail statement.mistake("a segment has to join two different posts")
  }

  if @segment_lines.get(either_way(start, end)) is some(line) {
    advice = "if this is another trail, give it a post of its own along the way"
    fail statement.mistake("line {line} already joins these posts; {advice}")
  }

  @segment_lines[either_way(start, end)] = statement.line
  @segments.push(Segment { start, end, measured: statement.positive_length(length) })
}

fn Draft.add_destination(edit self, statement: Statement) {
  claim if succeeds { @has_destination(statement.fields) }

  post = @find_post(statement, statement.fields[0])
  if @destinations.has(post) { fail statement.repeated() }

  var starts: List<PostId>? = none
  if statement.fields.size > 1 {
    var names = copy statement.fields[1..]
    names[0] = statement.fields[1].strip_prefix("from ") else fail statement.malformed()
    starts = names.map(name => @find_post(statement, name))
  }

  @destinations[post] = Destination { post, starts }
}

fn Draft.add_sign(edit self, statement: Statement) {
  claim if succeeds { @has_sign(statement.fields) }

  fields = statement.fields
  if not 3 <= fields.size <= 4 { fail statement.malformed() }
  post = @find_post(statement, fields[0])
  destination = @find_post(statement, fields[1])
  if post == destination { fail statement.mistake("a sign can't point to its own post") }
  if not @destinations.has(destination) {
    fail statement.mistake("\"{fields[1]}\" has no destination line")
  }

  var via: PostId? = none
  if fields.get(3) is some(field) {
    name = field.strip_prefix("via ") else fail statement.malformed()
    next = @find_post(statement, name)
    if not @segment_lines.has(either_way(post, next)) {
      fail statement.mistake("no segment joins \"{fields[0]}\" to \"{name}\"")
    }

    via = next
  }

  @signs.push(Sign { post, destination, distance: statement.length(fields[2]), via })
  @sign_lines.push(statement.line)
}

fn Draft.add_budget(edit self, statement: Statement) {
  [budget] = statement.fields else fail statement.malformed()
  edit prices = @prices
    else fail statement.mistake("a budget needs a price, so add a line: {Keyword.price.form}")
  if prices.budget is not none { fail statement.repeated() }
  prices.budget = statement.amount(budget)
}

// Names that differ only in their case, in characters that can't be seen, or in marks that look
// alike are one post.
fn post_key(name: Str) -> Text {
  visible = unicode.split_where(name, unicode.is_default_ignorable).join("")
  var key = ""
  for char in unicode.name_key(single_spaced(visible)).chars { key.push_char(plain_mark(char)) }
  key
}

fn plain_mark(char: Char) -> Char {
  match char {
    '‘' | '’' | 'ʻ' | 'ʼ' => '\''
    '“' | '”' => '"'
    '‐' | '‑' | '–' | '—' => '-'
    else => char
  }
}

fn Draft.find_or_add_post(edit self, statement: Statement, name: Str) -> PostId {
  key = post_key(name)
  if @posts_by_name.get(key) is some(known) { return known }
  post = PostId(@posts.size)
  @posts.push(Post { name, line: statement.line })
  @posts_by_name[key] = post
  post
}

fn Draft.find_post(self, statement: Statement, name: Str) -> PostId {
  claim if succeeds { @post_named(name) == result }

  if name.is_empty() { fail statement.malformed() }
  @posts_by_name.get(post_key(name))
    else fail statement.mistake("no segment starts or ends at \"{name}\"")
}
