// A tally comes to the money for its signs, and fewer new signs never cost more.
part of tally

pub proof fn Tally.has_the_money(self, posts: [Size], always_visited: [Bool], prices: Prices?) {
  require @is_for(posts, always_visited)
  claim money_for(@slots, always_visited, prices)
    == if prices is some(given) { given.exact_charge(@new_signs, @visits) } else { 0 }
}

pub spec fn are_among(fewer: [Slot], more: [Slot]) -> Bool {
  fewer.size == more.size and every journey, slot in fewer {
    if slot.is_new { more[journey] == slot }
  }
}

proof fn fewer_visits(fewer: [Slot], more: [Slot], always_visited: [Bool], count: Int) {
  require are_among(fewer, more), count >= 0
  claim visits_for(fewer, always_visited, count) <= visits_for(more, always_visited, count)
  decreases count

  if count > 0 { fewer_visits(fewer, more, always_visited, count - 1) }
}

pub proof fn fewer_cost_less(fewer: [Slot], more: [Slot], always_visited: [Bool], prices: Prices?) {
  require are_among(fewer, more)
  claim money_for(fewer, always_visited, prices) <= money_for(more, always_visited, prices)

  fewer_visits(fewer, more, always_visited, always_visited.size)
}
