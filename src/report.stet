// Writes a plan out for the ranger.
import unicode
import ./lengths { Length, like_step, plain }
import ./park { Park, PostId }
import ./plan { Plan }
import ./routes { Routes }

pub data Report { park: read Park, routes: read Routes, plan: read Plan }

pub fn Report.render(self) -> Text {
  sections = [
    section("SUMMARY", @summary()),
    section("SIGNS OUTSIDE THE PERMITTED ERROR", @outside()),
    section("POSTS WITH NO ROUTE", @cut_off()),
    section("SEGMENTS", @segments()),
    section("POST WORDING", @wording()),
  ]

  sections.filter(text => not text.is_empty()).join("\n")
}

// A section with nothing in it is left out.
fn section(title: Str, body: Str) -> Text {
  if body.is_empty() { return "" }
  title + "\n" + body.lines().map(line => "  {line}\n").join("")
}

fn titled_table(titles: List<Text>, alignments: [unicode.Align], rows: [List<Text>]) -> Text {
  if rows.is_empty() { "" } else { unicode.format_table([titles] + rows, alignments) }
}

fn Report.exact(self, length: Length) -> Text { "{plain(length)} {@park.unit}" }

fn Report.rounded(self, length: Length) -> Text { "{like_step(length, @park.step)} {@park.unit}" }

fn Report.summary(self) -> Text {
  signs = @routes.journeys.size.with_noun("sign")
  posts = Set.of(@routes.journeys.map(journey => journey.post)).size.with_noun("post")
  outside = if @plan.outside.is_empty() { "none" } else { @plan.outside.size.with_noun("sign") }
  """
    {signs} on {posts}, rounded to {@exact(@park.step)}.
    Outside the permitted error of {@tolerance()}: {outside}.
    """
}

fn Report.tolerance(self) -> Text {
  tolerance = @park.tolerance
  percent = tolerance.percent.text().without_trailing_zeros() + "%"
  if tolerance.percent == 0 { return @exact(tolerance.fixed) }
  if tolerance.fixed == 0 { return percent }
  "{@exact(tolerance.fixed)} or {percent}, whichever is more"
}

fn Report.outside(self) -> Text {
  rows =
    @plan.outside.sorted_by(index => @routes.journeys[index].post).map(index => @outside_row(index))
  titled_table(
    ["Post", "Destination", "Shows", "Measured", "Off by", "Permitted"],
    [:left, :left, :right, :right, :right, :right],
    rows,
  )
}

fn Report.outside_row(self, index: Size) -> List<Text> {
  journey = @routes.journeys[index]
  shown = @plan.distances[index]
  [
    @park.name(journey.post),
    @park.name(journey.destination),
    @rounded(shown),
    @exact(journey.measured),
    @exact((shown - journey.measured).abs()),
    @exact(@park.tolerance.permitted_error(journey.measured)),
  ]
}

fn Report.cut_off(self) -> Text {
  var text = ""
  for group in @routes.cut_off {
    posts = group.posts.map(post => copy @park.name(post)).join(", ")
    text += "No trail leads to {@park.name(group.destination)} from {posts}.\n"
  }

  text
}

fn Report.segments(self) -> Text {
  var rows = List<List<Text>>()
  for index, segment in @park.segments {
    rows.push([
      @park.name(segment.start),
      @park.name(segment.end),
      @exact(segment.measured),
      @rounded(@plan.lengths[index]),
    ])
  }

  titled_table(["Between", "And", "Measured", "Rounded"], [:left, :left, :right, :right], rows)
}

// A post's signs are grouped by the way that they point, with the nearest destination first.
fn Report.wording(self) -> Text {
  var on_post = SideTable<PostId, List<Size>>.filled(@park.posts, [])
  for index, journey in @routes.journeys { on_post[journey.post].push(index) }

  var text = ""
  for id: PostId, post in @park.posts {
    signs = on_post[id].sorted_by(index => (@routes.journeys[index].via, @plan.distances[index]))
    rows = signs.map(index => @wording_row(index))
    text += section(post.name, unicode.format_table(rows, [:left, :right]))
  }

  text
}

fn Report.wording_row(self, index: Size) -> List<Text> {
  journey = @routes.journeys[index]
  [
    @park.name(journey.destination),
    @rounded(@plan.distances[index]),
    "via {@park.name(journey.via)}",
  ]
}
