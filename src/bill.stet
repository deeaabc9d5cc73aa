// What a replacement list costs.
import ./money { Money, Prices }
import ./park { PostId }
import ./replacements { Job }

pub type Bill {
  pub readonly visits: List<Visit>,  // In the order of the replacement list.
  pub readonly new_signs: Int,
  pub readonly total: Money,
  pub readonly over_budget: Money,
}

// The cost includes the visit itself.
pub data Visit { post: PostId, new_signs: Int, cost: Money }

pub fn Bill.new(prices: Prices, jobs: [Job]) -> Bill {
  // Each post that has a job is visited once, and no other is.
  claim every job in jobs {
    any visit in result.visits { visit.post == job.post }
  }

  claim every at, visit in result.visits {
    (any job in jobs { job.post == visit.post })
      and every earlier in 0..at { result.visits[earlier].post != visit.post }
  }

  claim every visit in result.visits {
    visit.new_signs == jobs.count(job => job.post == visit.post and job.makes_a_sign())
      and visit.cost.units == prices.sign.units * visit.new_signs + prices.visit.units
  }

  claim result.new_signs == jobs.count(job => job.task is not :remove(_, _))
  claim result.total.units
    == prices.sign.units * result.new_signs + prices.visit.units * result.visits.size

  // No overspending is hidden, and spending the whole budget isn't going over it.
  claim match prices.budget {
    some(budget) => result.over_budget.units == max(0, result.total.units - budget.units)
    none => result.over_budget == 0
  }

  var made_at = Map<PostId, Int>()
  for at, job in jobs {
    invariant every post: PostId {
      made_at.has(post) == (jobs[..at].count(done => done.post == post) > 0)
        and (made_at.get(post) else 0)
          == jobs[..at].count(done => done.post == post and done.makes_a_sign())
    }

    made_at.get_or_insert(job.post, 0) += if job.makes_a_sign() { 1 } else { 0 }
  }

  visits =
    made_at.map((post, made) => Visit { post, new_signs: made, cost: prices.charge(made, 1) })
  new_signs = jobs.count(job => job.makes_a_sign())
  total = prices.charge(new_signs, visits.size)
  Bill { visits, new_signs, total, over_budget: prices.over_budget(total) }
}
