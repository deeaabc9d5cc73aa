// What each stage of settling ties hands to the next.
import /src/park { Park, Sign }
import /src/routes { Routes }
import ./choices { Choices, are_choices_for }

// Each destination's choices, and the routes that follow them.
pub data Layout { choices: List<Choices>, routes: Routes }

pub spec fn Layout.keeps_the_rules(self, park: Park) -> Bool {
  are_choices_for(park, @choices)
    and @routes.follow_the_trails(park)
    and @routes.retrace_their_steps()
    and @routes.are_shortest(park)
    and (every destination in park.destinations { @routes.leave_no_post_out(park, destination) })
    and @routes.cut_off_rightly(park)
    and @routes.drop_rightly(park)
}

pub fn Layout.arrows_followed(self, signs: [Sign]) -> Int {
  signs.count(sign => {
    @routes.find(sign.post, sign.destination) is some(index)
      and @routes.journeys[index].matches_arrow(sign)
  })
}
