// The work that turns the signs that stand today into those of a plan.
import ./park { Park, PostId, Sign }
import ./plan { Plan }
import ./routes { Routes }

pub table Reason | explanation: Str {
  no_route       | "no trail leads there"
  not_nearest    | "not among the nearest"
  repeated       | "the post has another sign for it"
  wrong_way      | "points off the route"
  too_far_off    | "outside the permitted error"
  off_step       | "not a multiple of the step"
  disagrees      | "to agree with the rounded segments"
}

pub type Verdict = keep | replace(journey: Size, Reason) | remove(Reason)

pub type Replacements {
  pub readonly verdicts: List<Verdict>,  // One for each existing sign.
  pub readonly additions: List<Size>,    // The journeys that have no sign yet.
}

// A row of the replacement list.
pub data Job { post: PostId, task: Task }

pub type Task = replace(Sign, journey: Size, Reason) | remove(Sign, Reason) | add(journey: Size)

pub fn Job.makes_a_sign(self) -> Bool { @task is :replace(_, _, _) | :add(_) }

// The sign is on a journey's post, and has its destination, its distance and its arrow.
spec fn is_right_for(sign: Sign, routes: Routes, plan: Plan, index: Size) -> Bool {
  journey = routes.journeys.get(index) else return false
  journey.is_between(sign.post, sign.destination)
    and plan.distances.get(index) == sign.distance
    and (sign.via is none or sign.via == journey.via)
}

spec fn is_already_right(sign: Sign, routes: Routes, plan: Plan) -> Bool {
  any index, _ in routes.journeys { is_right_for(sign, routes, plan, index) }
}

spec fn has_right_sign(signs: [Sign], routes: Routes, plan: Plan, journey: Size) -> Bool {
  any sign in signs { is_right_for(sign, routes, plan, journey) }
}

spec fn times_replaced(verdicts: [Verdict], journey: Size) -> Int {
  verdicts.count(verdict => verdict is :replace(made, _) and made == journey)
}

pub fn Replacements.new(park: Park, routes: Routes, plan: Plan) -> Replacements {
  require plan.distances.size == routes.journeys.size
  claim result.verdicts.size == park.signs.size

  // No wrong sign is left standing, and no right one is taken down.
  claim every index, sign in park.signs {
    (result.verdicts[index] is :keep) == is_already_right(sign, routes, plan)
  }

  // A sign is only said to be "not among the nearest" if that's so.
  claim every index, sign in park.signs {
    if routes.drop_rightly(park) and result.verdicts[index] is :remove(:not_nearest) {
      park.is_farther(sign.post, sign.destination)
    }
  }

  // Each sign of the plan is made once, unless it's up already.
  claim every journey, _ in routes.journeys {
    times_replaced(result.verdicts, journey) + result.additions.count_of(journey)
      == if has_right_sign(park.signs, routes, plan, journey) { 0 } else { 1 }
  }

  // Nothing else is made, and a replacement goes where the old sign was.
  claim every journey in result.additions { journey < routes.journeys.size }
  claim every index, sign in park.signs {
    if result.verdicts[index] is :replace(journey, _) {
      journey < routes.journeys.size
        and routes.journeys[journey].is_between(sign.post, sign.destination)
    }
  }

  // Signs that stay are counted first, so that a wrong twin of one is removed and not replaced.
  var has_sign = List.filled(routes.journeys.size, false)
  for at, sign in park.signs {
    invariant every index, is_up in has_sign {
      is_up == has_right_sign(park.signs[..at], routes, plan, index)
    }

    journey = routes.find(sign.post, sign.destination) else continue
    if fault(park, routes, plan, sign, journey) is none { has_sign[journey] = true }
  }

  spec was_up = has_sign
  var verdicts = List<Verdict>()
  for sign in park.signs {
    invariant every journey, is_up in has_sign {
      (is_up or not was_up[journey])
        and times_replaced(verdicts, journey) == if is_up and not was_up[journey] { 1 } else { 0 }
    }

    verdicts.push(judge(park, routes, plan, sign, edit has_sign))
  }

  additions =
    List.filled_by(has_sign.size, journey => Size(journey)).filter(journey => not has_sign[journey])
  Replacements { verdicts, additions }
}

// The work is sorted by post, so that each takes one visit.
pub fn Replacements.jobs(self, park: Park, routes: Routes) -> List<Job> {
  var jobs = List<Job>()
  for index, sign in park.signs {
    task: Task = match @verdicts[index] {
      :keep => continue
      :replace(journey, reason) => :replace(sign, journey, reason)
      :remove(reason) => :remove(sign, reason)
    }

    jobs.push(Job { post: sign.post, task })
  }

  for journey in @additions {
    jobs.push(Job { post: routes.journeys[journey].post, task: :add(journey) })
  }

  jobs.sorted_by(job => job.post)
}

fn judge(park: Park, routes: Routes, plan: Plan, sign: Sign, edit has_sign: [Bool]) -> Verdict {
  if routes.drops_as_farther(sign) { return :remove(:not_nearest) }
  journey = routes.find(sign.post, sign.destination) else return :remove(:no_route)
  reason = fault(park, routes, plan, sign, journey) else return :keep
  if has_sign[journey] { return :remove(:repeated) }
  has_sign[journey] = true
  :replace(journey, reason)
}

// Why a sign can't stay as the sign for its journey, or none if it can.
fn fault(park: Park, routes: Routes, plan: Plan, sign: Sign, index: Size) -> Reason? {
  journey = routes.journeys[index]
  if not journey.matches_arrow(sign) { return :wrong_way }
  if sign.distance == plan.distances[index] { return none }
  if not park.tolerance.permits(sign.distance, journey.measured) { return :too_far_off }
  if sign.distance % park.step != 0 { :off_step } else { :disagrees }
}
