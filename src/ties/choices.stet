// Which of the shortest ways to a destination each post takes.
import /src/arrows { Arrow, Arrows, are_arrows_for }
import /src/nearest { farther_posts }
import /src/park { Park, PostId }
import /src/survey {
  Survey, Ways, all_lead_closer, are_surveys_for, has_no_shortcut, strand_nobody,
}
import ./ranking { SegmentRank, rank_segments, ranked_ways }

// The shortest ways to a destination, and which of them are taken where they tie.
pub type Choices {
  pub readonly survey: read Survey,
  // The posts for which the destination isn't among the nearest.
  pub readonly farther: Set<PostId>,
  // The ways that the ranking of the segments gives.
  pub readonly ranked: Ways,
  // The earliest arrow at each post, of those that have a say in the ties. Bargaining reads these
  // in its inner loop, where a Map would be too slow.
  pub readonly first_arrows: SideTable<PostId, Arrow?>,
  // At first, each post has its first arrow, or else its ranked way.
  pub readonly chosen: Ways,
  // How often each post's chosen way has changed since then.
  pub readonly changes: SideTable<PostId, Int>,
}

// The ways are shortest ones, and every post that has a route has a chosen way.
pub spec fn Choices.are_shortest(self, park: Park) -> Bool {
  has_no_shortcut(park, @survey.destination, @survey.distances)
    and @survey.lists_only_shortest_ways(park)
    and all_lead_closer(park, @survey.distances, @ranked)
    and all_lead_closer(park, @survey.distances, @chosen)
    and strand_nobody(@survey.destination, @survey.distances, @chosen)
}

pub fn Choices.has_arrow_at_a_tie(self) -> Bool {
  for post, arrow in @first_arrows {
    if arrow is not none and @survey.is_tie(post) { return true }
  }

  false
}

pub fn Choices.choose(edit self, post: PostId, way: Size) {
  require @survey.shortest_ways[post].has(way)

  if @chosen[post] != way { @changes[post] += 1 }
  @chosen[post] = way
}

pub fn Choices.choose_all(edit self, park: Park, ways: Ways) {
  proved require @are_shortest(park)
  claim @are_shortest(park), @survey == (old self).survey, @farther == (old self).farther

  for post: PostId, _ in park.posts {
    if ways[post] is some(way) { @choose(post, way) }
  }
}

// There's one for each of the park's destinations, in order.
pub spec fn are_choices_for(park: Park, choices: [Choices]) -> Bool {
  choices.size == park.destinations.size and every index, each in choices {
    each.survey.destination == park.destinations[index].post
      and each.are_shortest(park)
      and every post in each.farther { park.is_farther(post, each.survey.destination) }
  }
}

// Only these arrows settle ties.
pub fn find_choices(park: Park, surveys: [Survey], arrows: [Arrows]) -> List<Choices> {
  from surveys
  proved require are_surveys_for(park, surveys), are_arrows_for(surveys, arrows)
  claim are_choices_for(park, result)

  farther = farther_posts(park, surveys)
  ranks = rank_segments(park, surveys, arrows, farther)
  List.filled_by(surveys.size, index => {
    Choices(park, surveys[index], arrows[index], farther[index], ranks)
  })
}

fn Choices.new(
  park: Park,
  survey: Survey,
  arrows: Arrows,
  farther: Set<PostId>,
  ranks: [SegmentRank],
) -> Choices {
  from survey
  proved require survey.lists_only_shortest_ways(park), arrows.are_shortest(survey)
  claim result.survey == survey, result.farther == farther
  claim all_lead_closer(park, survey.distances, result.ranked)
  claim all_lead_closer(park, survey.distances, result.chosen)
  claim if survey.has_a_way_on(park) {
    strand_nobody(survey.destination, survey.distances, result.chosen)
  }

  ranked = ranked_ways(park, survey, ranks)
  var first_arrows = SideTable<PostId, Arrow?>.filled(park.posts, none), chosen = ranked
  for post, its_arrows in arrows.by_post {
    first_arrows[post] = its_arrows[0]
    chosen[post] = its_arrows[0].way
  }

  Choices {
    survey,
    farther,
    ranked,
    first_arrows,
    chosen,
    changes: SideTable.filled(park.posts, 0),
  }
}
