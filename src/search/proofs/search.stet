// Why a plan that was made under one budget can stand for another.
part of search

spec fn have_the_same_signs(a: Problem, b: Problem) -> Bool {
  a.legs == b.legs
    and a.targets == b.targets
    and a.posts == b.posts
    and a.always_visited == b.always_visited
}

spec fn differ_only_in_budget(a: Problem, b: Problem) -> Bool {
  (some(one), some(other)) = (a.prices, b.prices) else return false
  have_the_same_signs(a, b) and one.sign == other.sign and one.visit == other.visit
}

// A budget only changes how much a rounding is over it.
proof fn same_score_and_money(a: Problem, b: Problem) {
  require differ_only_in_budget(a, b)
  claim every rounding: List<Steps> {
    a.score(rounding, a.targets.size) == b.score(rounding, b.targets.size)
      and a.money(rounding) == b.money(rounding)
  }
}
