// Why a plan that was made under one budget can stand for another.
part of search

spec fn have_the_same_signs(a: Problem, b: Problem) -> Bool {
  a.choices == b.choices
    and a.targets == b.targets
    and a.posts == b.posts
    and a.always_visited == b.always_visited
}

proof fn same_totals(a: Problem, b: Problem, rounding: [Steps], count: Size) {
  require have_the_same_signs(a, b)
  claim every journey: Int {
    a.total(rounding, journey, count) == b.total(rounding, journey, count)
  }

  decreases count

  if count > 0 { same_totals(a, b, rounding, count - 1) }
}

proof fn same_score(a: Problem, b: Problem, rounding: [Steps], count: Size) {
  require have_the_same_signs(a, b)
  claim a.score(rounding, count) == b.score(rounding, count)
  decreases count

  same_totals(a, b, rounding, a.choices.size)
  if count > 0 { same_score(a, b, rounding, count - 1) }
}

spec fn differ_only_in_budget(a: Problem, b: Problem) -> Bool {
  (some(one), some(other)) = (a.prices, b.prices) else return false
  have_the_same_signs(a, b) and one.sign == other.sign and one.visit == other.visit
}

// A budget only changes how much a rounding is over it.
proof fn same_score_and_money(a: Problem, b: Problem) {
  require differ_only_in_budget(a, b)
  claim every rounding: List<Steps> {
    a.score(rounding, a.targets.size) == b.score(rounding, b.targets.size)
      and a.money(rounding) == b.money(rounding)
  } by {
    same_totals(a, b, rounding, a.choices.size)
    same_score(a, b, rounding, a.targets.size)
    prove a.slots(rounding) == b.slots(rounding)
  }
}
