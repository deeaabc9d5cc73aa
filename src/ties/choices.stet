// Which of the shortest ways to a destination each post takes.
import /src/nearest { farther_posts }
import /src/park { Park, PostId, Sign }
import /src/survey {
  Survey, Ways, all_lead_closer, are_surveys_for, has_no_shortcut, strand_nobody,
}
import ./ranking { Rank, rank_segments, ranked_ways }

// The shortest ways to a destination, and which of them are taken where they tie.
pub type Choices {
  pub readonly survey: read Survey,
  // The posts for which the destination isn't among the nearest.
  pub readonly farther: Set<PostId>,
  // The ways that the ranking of the segments gives.
  pub readonly ranked: Ways,
  // Each post's first existing arrow along a shortest way, if it has one.
  pub readonly arrows: Ways,
  // At first, these are the arrows, or else the ranked ways.
  pub readonly chosen: Ways,
  // How often each post's chosen way has changed since then.
  pub readonly changes: SideTable<PostId, Int>,
}

// The ways are shortest ones, and every post that has a route has a chosen way.
pub spec fn Choices.are_shortest(self, park: Park) -> Bool {
  has_no_shortcut(park, @survey.destination, @survey.distances)
    and @survey.lists_only_shortest_ways(park)
    and all_lead_closer(park, @survey.distances, @ranked)
    and all_lead_closer(park, @survey.distances, @chosen)
    and strand_nobody(@survey.destination, @survey.distances, @chosen)
}

pub fn Choices.has_arrow_at_a_tie(self) -> Bool {
  for post, arrow in @arrows.items {
    if arrow is not none and @survey.shortest_ways.items[post].size > 1 { return true }
  }

  false
}

pub fn Choices.choose(edit self, post: PostId, way: Size) {
  require @survey.shortest_ways[post].has(way)

  if @chosen[post] != way { @changes[post] += 1 }
  @chosen[post] = way
}

pub fn Choices.choose_all(edit self, park: Park, ways: Ways) {
  proved require @are_shortest(park)
  claim @are_shortest(park), @survey == (old self).survey, @farther == (old self).farther

  for post: PostId, _ in park.posts {
    if ways[post] is some(way) { @choose(post, way) }
  }
}

// There's one for each of the park's destinations, in order.
pub spec fn are_choices_for(park: Park, choices: [Choices]) -> Bool {
  choices.size == park.destinations.size and every index, choice in choices {
    choice.survey.destination == park.destinations[index].post
      and choice.are_shortest(park)
      and every post in choice.farther { park.is_farther(post, choice.survey.destination) }
  }
}

// Ties are settled by the arrows of `signs`.
pub fn find_choices(park: Park, surveys: [Survey], signs: [Sign]) -> List<Choices> {
  from surveys
  proved require are_surveys_for(park, surveys)
  claim are_choices_for(park, result)

  farther = farther_posts(park, surveys)
  ranks = rank_segments(park, signs, surveys, farther)
  List.filled_by(surveys.size, index => Choices(park, surveys[index], signs, farther[index], ranks))
}

fn Choices.new(
  park: Park,
  survey: Survey,
  signs: [Sign],
  farther: Set<PostId>,
  ranks: [Rank],
) -> Choices {
  from survey
  proved require survey.lists_only_shortest_ways(park)
  claim result.survey == survey, result.farther == farther
  claim all_lead_closer(park, survey.distances, result.ranked)
  claim all_lead_closer(park, survey.distances, result.chosen)
  claim if survey.has_a_way_on(park) {
    strand_nobody(survey.destination, survey.distances, result.chosen)
  }

  ranked = ranked_ways(park, survey, ranks)
  var arrows = Ways.filled(park.posts, none), chosen = ranked
  for _, sign in reverse signs {
    way = survey.way_of_arrow(park, sign) else continue
    arrows[sign.post] = way
    chosen[sign.post] = way
  }

  Choices { survey, farther, ranked, arrows, chosen, changes: SideTable.filled(park.posts, 0) }
}
