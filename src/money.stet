// Exact amounts of money, and what work on the signs costs.

// It's in the park's own currency, whatever that is.
pub type Money = Decimal(2)

// An amount that a ranger may write.
pub type Amount = Money where 0 <= it <= 100_000_000
pub type SignPrice = Money where 0 < it <= 100_000_000

// `sign` is for each sign that's made, and `visit` is for each post that has any work.
pub data Prices { sign: SignPrice, visit: Amount = 0, budget: Amount? = none }

pub fn Prices.with_budget(self, budget: Amount?) -> Prices { Prices { ..self, budget } }

// These two are in hundredths, and are exact however large.
pub spec fn Prices.exact_charge(self, new_signs: Int, visits: Int) -> Int {
  @sign.units * new_signs + @visit.units * visits
}

pub spec fn Prices.exact_over_budget(self, spent: Int) -> Int {
  if @budget is some(budget) { max(0, spent - budget.units) } else { 0 }
}

pub fn Prices.charge(self, new_signs: Int, visits: Int) -> Money {
  @sign * new_signs + @visit * visits
}

pub fn Prices.over_budget(self, spent: Money) -> Money {
  budget = @budget else return 0
  if spent > budget { spent - budget } else { 0 }
}

pub fn written(money: Money) -> Text { money.text().with_commas() }
