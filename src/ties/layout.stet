// What each stage of settling ties hands to the next.
import /src/arrows { Arrows }
import /src/park { Park }
import /src/routes { Routes }
import ./choices { Choices, are_choices_for }

// Each destination's choices, and the routes that follow them.
pub data Layout { choices: List<Choices>, routes: Routes }

pub spec fn Layout.keeps_the_rules(self, park: Park) -> Bool {
  are_choices_for(park, @choices)
    and @routes.follow_the_trails(park)
    and @routes.retrace_their_steps()
    and @routes.are_shortest(park)
    and (every destination in park.destinations { @routes.leave_no_post_out(park, destination) })
    and @routes.cut_off_rightly(park)
    and @routes.drop_rightly(park)
}

// How many signs have their arrows followed. `all` has each destination's arrows.
pub fn Layout.signs_followed(self, all: [Arrows]) -> Int {
  all.sum(arrows => arrows.by_post.keys().sum(post => {
    arrows.followed(post, @routes.way_from(post, arrows.destination))?.signs else 0
  }))
}

pub fn Layout.turns_any(self, all: [Arrows]) -> Bool {
  all.any(arrows => arrows.by_post.any((post, _) => {
    arrows.are_turned(post, @routes.way_from(post, arrows.destination))
  }))
}
