// Chooses the routes. Where shortest ways tie, they should follow the existing arrows, but the way
// back between two destinations has to be the way there. These stages run in order, and each keeps
// to the shortest ways:
//
// 1. `find_choices` gives each post its first arrow, or else its ranked way. That follows an arrow
//    at every post, but a way back may differ from the way there.
// 2. `settle` makes each way back the way there, as it stays from then on. That may turn arrows.
// 3. `best_layout` runs 1 and 2 in three ways, and takes the one that follows the most arrows. It
//    alone ensures that any part of an unsigned park's plan is kept, in a park of any size.
// 4. `layout_for_staying_signs` repeats 1 to 3 without the signs that `nearest` removes, so that
//    their arrows don't sway the routes.
// 5. `put_back_arrows` searches for a way to follow each arrow that's still turned. It alone
//    ensures that none is turned that could simply have been left.
import /src/arrows { Arrows, find_arrows }
import /src/park { Park, Sign }
import /src/routes { Routes }
import /src/survey { Survey, are_surveys_for, survey_destinations }
import ./choices { find_choices }
import ./layout { Layout }
import ./put_back { PutBackLimits, put_back_arrows }
import ./two_way { settle }

// A route may pass a sign only while its arrow is ignored, and then the two never agree. So after
// this many rounds, an arrow that has been left out stays out.
const rounds_of_second_chances = 8

pub fn find_routes(park: Park, limits: PutBackLimits = PutBackLimits {}) -> Routes {
  claim result.follow_the_trails(park), result.retrace_their_steps(), result.are_shortest(park)
  claim every destination in park.destinations { result.leave_no_post_out(park, destination) }
  claim result.cut_off_rightly(park), result.drop_rightly(park)

  surveys = survey_destinations(park)
  layout = layout_for_staying_signs(park, surveys)
  put_back_arrows(park, layout, find_arrows(park, surveys, park.signs), limits).routes
}

// The arrow of a sign that's dropped mustn't sway the routes, but the routes decide which signs are
// dropped. So they're laid out again until the two agree.
fn layout_for_staying_signs(park: Park, surveys: [Survey]) -> Layout {
  from surveys
  proved require are_surveys_for(park, surveys)
  claim result.keeps_the_rules(park)

  var signs = copy park.signs, round = 0
  loop {
    layout = best_layout(park, surveys, signs)
    candidates = if round < rounds_of_second_chances { park.signs } else { signs }
    remaining = candidates.filter(sign => not layout.routes.drops_as_farther(sign))
    if remaining == signs { return layout }
    signs = remaining
    round += 1
  }
}

// Only the arrows of these signs settle ties.
fn best_layout(park: Park, surveys: [Survey], signs: [Sign]) -> Layout {
  from surveys
  proved require are_surveys_for(park, surveys)
  claim result.keeps_the_rules(park)

  arrows = find_arrows(park, surveys, signs)
  choices = find_choices(park, surveys, arrows)

  // With no arrow at a tie, there's only one layout.
  if not choices.any(each => each.has_arrow_at_a_tie()) { return settle(park, choices, :rank) }

  // Bargaining usually saves arrows, but it can lose more where a great many of them conflict.
  bargained = settle(park, choices, :bargain)
  best = better_for(arrows, settle(park, choices, :rank), bargained)
  if best.signs_followed(arrows) == signs.size { return best }

  // The signs may be a part of the plan that the park gets with none, which then follows them all.
  unsigned = find_choices(park, surveys, find_arrows(park, surveys, []))
  better_for(arrows, best, settle(park, unsigned, :rank))
}

// The layout that follows these arrows on more signs, or else the first.
fn better_for(arrows: [Arrows], take first: Layout, take second: Layout) -> Layout {
  from first, second

  if second.signs_followed(arrows) > first.signs_followed(arrows) { second } else { first }
}
