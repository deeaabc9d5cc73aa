// Builds a park from a file's statements. README.md describes the format.
import /src/lengths { Positive, Tolerance }
import /src/money { Prices }
import /src/park { Destination, NearestCount, Park, PostId, Segment, Sign, either_way }
import ./missing_via { first_unknown_arrow }
import ./names { Names }
import ./numbers { read_amount, read_length, read_nearest_count, read_positive_length, read_prices }
import ./statements { Keyword, Mistake, Statement, split_statements }
import ./tolerance { read_tolerance }

// The part of a park that has been read so far.
type Draft {
  unit: Text? = none,
  step: Positive? = none,
  tolerance: Tolerance? = none,
  names: Names = Names(),
  segments: List<Segment> = [],
  destinations: Map<PostId, Destination> = Map(),
  signs: List<Sign> = [],
  prices: Prices? = none,
  nearest: NearestCount? = none,
  segment_lines: Map<(PostId, PostId), Int> = Map(),
  sign_lines: List<Int> = [],
  given: Set<Keyword> = Set(),  // Of the keywords that can't be repeated.
}

pub fn parse(text: Str) -> Park {
  claim if succeeds { result.has_every_via_at_a_tie() }

  Draft(split_statements(text)).finish()
}

fn Draft.new(take statements: List<Statement>) -> Draft {
  claim if succeeds {
    every statement in old statements { result.has_starts_of(statement) }
  }

  // Lines may come in any order. Each keyword only refers to those above it in the table.
  statements.sort_by(statement => Int(statement.keyword))
  var draft = Draft {}
  for at, statement in statements {
    invariant every done in statements[..at] { draft.has_starts_of(done) }

    draft.add(statement)
  }

  draft
}

// The draft has every post where this line calls for a route to start.
spec fn Draft.has_starts_of(self, statement: Statement) -> Bool {
  match statement.keyword {
    :destination => @has_destination(statement.fields)
    :sign => @has_sign(statement.fields)
    else => true
  }
}

spec fn Draft.has_destination(self, fields: [Text]) -> Bool {
  name = fields.first() else return false
  post = @names.post_named(name) else return false
  destination = @destinations.get(post) else return false
  if destination.post != post { return false }
  starts = destination.starts else return fields.size == 1
  fields.size == starts.size + 1
    and fields.size > 1
    and fields[1].strip_prefix("from ") is some(first)
    and @names.post_named(first) == starts[0]
    and every index in 1..starts.size { @names.post_named(fields[index + 1]) == starts[index] }
}

spec fn Draft.has_sign(self, fields: [Text]) -> Bool {
  fields.size >= 2 and any sign in @signs {
    @names.post_named(fields[0]) == sign.post and @names.post_named(fields[1]) == sign.destination
  }
}

fn Draft.finish(take self) -> Park {
  claim if succeeds {
    result.posts == @names.posts
      and result.signs == @signs
      and result.destinations == @destinations.values()
  }

  step = @step else fail missing(:step)
  if @destinations.is_empty() { fail missing(:destination) }
  park = Park {
    unit: @unit else "mi",
    step,
    tolerance: @tolerance else Tolerance { fixed: step },
    posts: @names.posts,
    segments: @segments,
    destinations: @destinations.values(),
    signs: @signs,
    prices: @prices,
    nearest: @nearest,
  }

  // This comes last, since mending any other mistake could change the routes.
  if first_unknown_arrow(park) is some(arrow) {
    fail missing_via(park, @sign_lines[arrow.sign], arrow.next_posts)
  }

  park
}

fn missing(keyword: Keyword) -> Mistake {
  Mistake { line: none, message: "the park has no {keyword.name}, so add a line: {keyword.form}" }
}

fn missing_via(park: Park, line: Int, next_posts: [PostId]) -> Mistake {
  names = next_posts.map(post => "\"{park.name(post)}\"").join(" or ")
  Mistake { line, message: "this sign needs a via, since equally short routes go next to {names}" }
}

fn Draft.add(edit self, statement: Statement) {
  claim if succeeds { @has_starts_of(statement) }
  claim @names.keep_all_of(old @names)
  claim every post, destination in old @destinations { @destinations.get(post) == destination }
  claim every sign in old @signs { @signs.has(sign) }

  if not statement.has_its_shape() { fail statement.malformed() }
  if not statement.keyword.may_repeat() and not @given.add(statement.keyword) {
    fail statement.repeated()
  }

  match statement.keyword {
    :unit => @unit = statement.fields[0]
    :step => @step = read_positive_length(statement, statement.fields[0])
    :tolerance => @tolerance = read_tolerance(statement)
    :segment => @add_segment(statement)
    :destination => @add_destination(statement)
    :sign => @add_sign(statement)
    :price => @prices = read_prices(statement)
    :budget => @add_budget(statement)
    :nearest => @nearest = read_nearest_count(statement, statement.fields[0])
  }
}

fn Draft.add_segment(edit self, statement: Statement) {
  [start_name, end_name, length] = statement.fields else fail statement.malformed()
  if start_name.is_empty() or end_name.is_empty() { fail statement.malformed() }
  start = @names.find_or_add(statement, start_name)
  end = @names.find_or_add(statement, end_name)
  if start == end {
    fail statement.mistake("a segment has to join two different posts")
  }

  if @segment_lines.get(either_way(start, end)) is some(line) {
    advice = "if this is another trail, give it a post of its own along the way"
    fail statement.mistake("line {line} already joins these posts; {advice}")
  }

  @segment_lines[either_way(start, end)] = statement.line
  @segments.push(Segment { start, end, measured: read_positive_length(statement, length) })
}

fn Draft.add_destination(edit self, statement: Statement) {
  claim if succeeds { @has_destination(statement.fields) }

  post = @names.find(statement, statement.fields[0])
  if @destinations.has(post) { fail statement.repeated() }

  var starts: List<PostId>? = none
  if statement.fields.size > 1 {
    var names = copy statement.fields[1..]
    names[0] = statement.fields[1].strip_prefix("from ") else fail statement.malformed()
    starts = names.map(name => @names.find(statement, name))
  }

  @destinations[post] = Destination { post, starts }
}

fn Draft.add_sign(edit self, statement: Statement) {
  claim if succeeds { @has_sign(statement.fields) }

  fields = statement.fields
  if not 3 <= fields.size <= 4 { fail statement.malformed() }
  post = @names.find(statement, fields[0])
  destination = @names.find(statement, fields[1])
  if post == destination { fail statement.mistake("a sign can't point to its own post") }
  if not @destinations.has(destination) {
    fail statement.mistake("\"{fields[1]}\" has no destination line")
  }

  var via: PostId? = none
  if fields.get(3) is some(field) {
    name = field.strip_prefix("via ") else fail statement.malformed()
    next = @names.find(statement, name)
    if not @segment_lines.has(either_way(post, next)) {
      fail statement.mistake("no segment joins \"{fields[0]}\" to \"{name}\"")
    }

    via = next
  }

  @signs.push(Sign { post, destination, distance: read_length(statement, fields[2]), via })
  @sign_lines.push(statement.line)
}

fn Draft.add_budget(edit self, statement: Statement) {
  edit prices = @prices
    else fail statement.mistake("a budget needs a price, so add a line: {Keyword.price.form}")
  prices.budget = read_amount(statement, statement.fields[0])
}
