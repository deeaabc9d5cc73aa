// Counts the new signs and the visits that a rounding needs, as the search changes it.
import /src/money { Money, Prices }

part proofs/tally

pub type Tally {
  pub readonly slots: List<Slot>,             // One for each journey.
  pub readonly work_by_post: List<PostWork>,  // One for each post.
  pub readonly new_signs: Int,
  pub readonly visits: Int,
}
  claim @new_signs == @slots.count(slot => slot.is_new)
  claim @visits == @work_by_post.count(work => work.is_visited())
  claim every post, work in @work_by_post {
    work.new_signs == @slots.count(slot => slot.is_new and slot.post == post)
  }

// Where a journey's sign goes, and whether it has to be made.
pub data Slot { post: Size, is_new: Bool }

// The work that one post needs.
pub data PostWork { is_always_visited: Bool, new_signs: Int }

pub fn PostWork.is_visited(self) -> Bool { @is_always_visited or @new_signs > 0 }

// How many of the first `count` posts are visited.
pub spec fn visits_for(slots: [Slot], always_visited: [Bool], count: Int) -> Int {
  claim result >= 0
  decreases count

  if not 0 < count <= always_visited.size { return 0 }
  post = count - 1
  is_visited = always_visited[post] or slots.count(slot => slot.is_new and slot.post == post) > 0
  visits_for(slots, always_visited, post) + if is_visited { 1 } else { 0 }
}

pub spec fn money_for(slots: [Slot], always_visited: [Bool], prices: Prices?) -> Int {
  opaque

  claim result >= 0, if prices is none { result == 0 }

  given = prices else return 0
  visits = visits_for(slots, always_visited, always_visited.size)
  given.exact_charge(slots.count(slot => slot.is_new), visits)
}

pub spec fn Tally.is_for(self, posts: [Size], always_visited: [Bool]) -> Bool {
  @slots.size == posts.size
    and @work_by_post.size == always_visited.size
    and (every journey, slot in @slots { slot.post == posts[journey] })
    and every post, work in @work_by_post { work.is_always_visited == always_visited[post] }
}

// At first, no sign is new. `posts` has each journey's post.
pub fn Tally.new(posts: [Size], always_visited: [Bool]) -> Tally {
  claim result.is_for(posts, always_visited)

  slots = posts.map(post => Slot { post, is_new: false })
  work_by_post =
    always_visited.map(is_always_visited => PostWork { is_always_visited, new_signs: 0 })
  Tally { slots, work_by_post, new_signs: 0, visits: work_by_post.count(work => work.is_visited()) }
}

pub fn Tally.set(edit self, journey: Size, is_new: Bool) {
  claim @slots == (old @slots).with_item_at(journey, Slot { ..(old @slots)[journey], is_new })
  claim @work_by_post.size == (old @work_by_post).size
  claim every post, work in @work_by_post {
    work.is_always_visited == (old @work_by_post)[post].is_always_visited
  }

  edit slot = @slots[journey]
  if slot.is_new == is_new { return }
  slot.is_new = is_new

  change = if is_new { 1 } else { -1 }
  edit work = @work_by_post[slot.post]
  was_visited = work.is_visited()
  work.new_signs += change
  @new_signs += change
  if work.is_visited() != was_visited { @visits += change }
}

pub fn Tally.money(self, prices: Prices?) -> Money { prices?.charge(@new_signs, @visits) else 0 }
