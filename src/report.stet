// Writes a plan out for the ranger.
import unicode
import ./bill { Bill, Visit }
import ./contradictions { Contradiction, Reading, find_contradictions }
import ./lengths { Length, like_step, plain }
import ./money { written }
import ./park { Park, PostId, Sign }
import ./plan { Plan }
import ./replacements { Job, Replacements }
import ./routes { Routes }

pub type Report {
  park: read Park,
  routes: read Routes,
  plan: read Plan,
  work: Replacements,
  jobs: List<Job>,
  bill: Bill?,
  is_best: Bool,
}

pub fn Report.new(park: Park, routes: Routes, plan: Plan, is_best: Bool) -> Report {
  work = Replacements(park, routes, plan)
  jobs = work.jobs(park, routes)
  bill = park.prices.map(prices => Bill(prices, jobs))
  Report { park, routes, plan, work, jobs, bill, is_best }
}

pub fn Report.is_over_budget(self) -> Bool { @bill is some(bill) and bill.over_budget > 0 }

pub fn Report.render(self) -> Text {
  sections = [
    section("SUMMARY", @summary()),
    section("SIGNS OUTSIDE THE PERMITTED ERROR", @outside()),
    section("POSTS WITH NO ROUTE", @cut_off()),
    section("NAMES USED ONLY ONCE", @named_once()),
    section("CONTRADICTIONS IN THE EXISTING SIGNS", @contradictions()),
    section("SEGMENTS", @segments()),
    section("POST WORDING", @wording()),
    section("REPLACEMENT LIST", @replacements()),
    section("COST BY POST", @cost_by_post()),
  ]

  sections.filter(text => not text.is_empty()).join("\n")
}

// A section with nothing in it is left out.
fn section(title: Str, body: Str) -> Text {
  if body.is_empty() { return "" }
  title + "\n" + body.lines().map(line => "  {line}\n").join("")
}

fn titled_table(titles: List<Text>, alignments: [unicode.Align], rows: [List<Text>]) -> Text {
  if rows.is_empty() { "" } else { unicode.format_table([titles] + rows, alignments) }
}

fn Report.exact(self, length: Length) -> Text { "{plain(length)} {@park.unit}" }

fn Report.rounded(self, length: Length) -> Text { "{like_step(length, @park.step)} {@park.unit}" }

fn Report.summary(self) -> Text {
  signs = @routes.journeys.size.with_noun("sign")
  posts = Set.of(@routes.journeys.map(journey => journey.post)).size.with_noun("post")
  outside = if @plan.outside.is_empty() { "none" } else { @plan.outside.size.with_noun("sign") }
  kept = @work.verdicts.count(verdict => verdict is :keep).with_commas()
  replaced = @work.verdicts.count(verdict => verdict is :replace(_, _)).with_commas()
  removed = @work.verdicts.count(verdict => verdict is :remove(_)).with_commas()
  search = if @is_best {
    "No rounding does better."
  } else {
    "This is the best rounding found. A higher --effort may find a better one."
  }

  """
    {signs} on {posts}, rounded to {@exact(@park.step)}.
    Outside the permitted error of {@tolerance()}: {outside}.
    Keep {kept}, replace {replaced}, remove {removed}, add {@work.additions.size.with_commas()}.
    {@cost_line()}{@budget_line()}{search}
    """
}

fn Report.cost_line(self) -> Text {
  bill = @bill else return ""
  signs = bill.new_signs.with_noun("new sign")
  "Cost {written(bill.total)}, for {signs} and {bill.visits.size.with_noun("visit")}.\n"
}

fn Report.budget_line(self) -> Text {
  (some(bill), some(budget)) = (@bill, @park.prices?.budget) else return ""
  if not @is_over_budget() { return "Within the budget of {written(budget)}.\n" }
  "Over the budget of {written(budget)} by {written(bill.over_budget)}.\n"
}

fn Report.tolerance(self) -> Text {
  tolerance = @park.tolerance
  percent = tolerance.percent.text().without_trailing_zeros() + "%"
  if tolerance.percent == 0 { return @exact(tolerance.fixed) }
  if tolerance.fixed == 0 { return percent }
  "{@exact(tolerance.fixed)} or {percent}, whichever is more"
}

fn Report.outside(self) -> Text {
  rows =
    @plan.outside.sorted_by(index => @routes.journeys[index].post).map(index => @outside_row(index))
  titled_table(
    ["Post", "Destination", "Shows", "Measured", "Off by", "Permitted"],
    [:left, :left, :right, :right, :right, :right],
    rows,
  )
}

fn Report.outside_row(self, index: Size) -> List<Text> {
  journey = @routes.journeys[index]
  shown = @plan.distances[index]
  [
    @park.name(journey.post),
    @park.name(journey.destination),
    @rounded(shown),
    @exact(journey.measured),
    @exact((shown - journey.measured).abs()),
    @exact(@park.tolerance.permitted_error(journey.measured)),
  ]
}

fn Report.cut_off(self) -> Text {
  var text = ""
  for group in @routes.cut_off {
    posts = group.posts.map(post => copy @park.name(post)).join(", ")
    text += "No trail leads to {@park.name(group.destination)} from {posts}.\n"
  }

  text
}

fn Report.named_once(self) -> Text {
  @park.posts_named_once()
    .map(post => "{post.name} is named only on line {post.line}. Check its spelling.")
    .join("\n")
}

fn Report.contradictions(self) -> Text {
  find_contradictions(@park, @routes).map(found => @contradiction(found)).join("\n")
}

fn Report.contradiction(self, contradiction: Contradiction) -> Text {
  match contradiction {
    :leads_nowhere(sign) => "{@quote(sign)}, but no trail leads there."
    :points_off_route(sign, via) => {
      "{@park.name(sign.post)} says {@old_sign(sign)}, but the route is via {@park.name(via)}."
    }
    :does_not_fall(reading) => match reading.later {
      some(later) => "{@quote(reading.sign)}, but further on {@quote(later)}."
      none => "{@quote(reading.sign)}, but there's still a way to go."
    }
    :unequal_lengths(readings) => {
      stretch = "{@park.name(readings[0].sign.post)} and {@park.name(readings[0].end())}"
      lines = readings.map(reading => "\n  {@rounded(reading.length())}, as {@evidence(reading)}")
      "The trail between {stretch} has {readings.size} lengths:" + lines.join("")
    }
  }
}

fn Report.evidence(self, reading: Reading) -> Text {
  @quote(reading.sign) + (reading.later.map(later => " and {@quote(later)}") else "")
}

fn Report.quote(self, sign: Sign) -> Text {
  "{@park.name(sign.post)} says {@park.name(sign.destination)} {@rounded(sign.distance)}"
}

fn Report.segments(self) -> Text {
  var rows = List<List<Text>>()
  for index, segment in @park.segments {
    rows.push([
      @park.name(segment.start),
      @park.name(segment.end),
      @exact(segment.measured),
      @rounded(@plan.lengths[index]),
    ])
  }

  titled_table(["Between", "And", "Measured", "Rounded"], [:left, :left, :right, :right], rows)
}

// A post's signs are grouped by the way that they point, with the nearest destination first.
fn Report.wording(self) -> Text {
  var on_post = SideTable<PostId, List<Size>>.filled(@park.posts, [])
  for index, journey in @routes.journeys { on_post[journey.post].push(index) }

  var text = ""
  for id: PostId, post in @park.posts {
    signs = on_post[id].sorted_by(index => (@routes.journeys[index].via, @plan.distances[index]))
    rows = signs.map(index => @wording_row(index))
    text += section(post.name, unicode.format_table(rows, [:left, :right]))
  }

  text
}

fn Report.wording_row(self, index: Size) -> List<Text> {
  journey = @routes.journeys[index]
  [
    @park.name(journey.destination),
    @rounded(@plan.distances[index]),
    "via {@park.name(journey.via)}",
  ]
}

fn Report.replacements(self) -> Text {
  if @jobs.is_empty() { return "Nothing needs changing." }
  rows = @jobs.map(job => @replacement_row(job))
  titled_table(["Post", "Work", "Old sign", "New sign", "Why"], [], rows)
}

fn Report.replacement_row(self, job: Job) -> List<Text> {
  post = @park.name(job.post)
  match job.task {
    :replace(sign, journey, reason) => [
      post,
      "replace",
      @old_sign(sign),
      @new_sign(journey),
      reason.explanation,
    ]
    :remove(sign, reason) => [post, "remove", @old_sign(sign), "-", reason.explanation]
    :add(journey) => [post, "add", "-", @new_sign(journey)]
  }
}

fn Report.old_sign(self, sign: Sign) -> Text {
  arrow = sign.via.map(via => " via {@park.name(via)}") else ""
  "{@park.name(sign.destination)} {@rounded(sign.distance)}{arrow}"
}

fn Report.new_sign(self, journey: Size) -> Text { @wording_row(journey).join(" ") }

fn Report.cost_by_post(self) -> Text {
  bill = @bill else return ""
  rows = bill.visits.map(visit => @cost_row(visit))
  titled_table(["Post", "New signs", "Cost"], [:left, :right, :right], rows)
}

fn Report.cost_row(self, visit: Visit) -> List<Text> {
  [@park.name(visit.post), visit.new_signs.with_commas(), written(visit.cost)]
}
