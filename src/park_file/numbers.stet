// Reads the numbers in a statement's fields.
import /src/lengths { Given, Hundredths, Length, Percent, Positive }
import /src/money { Amount, Money, Prices, SignPrice }
import /src/park { NearestCount }
import ./statements { Statement }

pub fn read_length(statement: Statement, field: Str) -> Given {
  length = Length.read(field)
    else fail statement.mistake("\"{field}\" isn't a number with at most 4 decimal places")
  Given.of(length) else fail statement.mistake("{field} isn't between 0 and 400,000")
}

pub fn read_positive_length(statement: Statement, field: Str) -> Positive {
  Positive.of(read_length(statement, field))
    else fail statement.mistake("a {statement.keyword.name} has to be longer than 0")
}

pub fn read_percent(statement: Statement, field: Str) -> Percent {
  digits = field.strip_suffix("%") else fail statement.malformed()
  if Hundredths.read(digits.trim()) is some(number) and Percent.of(number) is some(percent) {
    return percent
  }

  fail statement.mistake("\"{field}\" isn't from 0% to 100%, with at most 2 decimal places")
}

// Even a third decimal that's zero is refused, since 2.000 may have been meant as two thousand.
pub fn read_amount(statement: Statement, field: Str) -> Amount {
  places = field.cut('.').1?.size else 0
  (some(money), true) = (Money.read(field), places <= 2)
    else fail statement.mistake("\"{field}\" isn't a number with at most 2 decimal places")
  Amount.of(money) else fail statement.mistake("{field} isn't between 0 and 100,000,000")
}

fn read_sign_price(statement: Statement, field: Str) -> SignPrice {
  SignPrice.of(read_amount(statement, field))
    else fail statement.mistake("a sign's price has to be above 0")
}

pub fn read_prices(statement: Statement) -> Prices {
  match statement.fields {
    [sign] => Prices { sign: read_sign_price(statement, sign) }
    [sign, second] => {
      visit = second.strip_prefix("visit ") else fail statement.malformed()
      Prices { sign: read_sign_price(statement, sign), visit: read_amount(statement, visit) }
    }
    else => fail statement.malformed()
  }
}

pub fn read_nearest_count(statement: Statement, field: Str) -> NearestCount {
  if field.to_int() is some(number) and NearestCount.of(number) is some(count) { return count }
  fail statement.mistake("\"{field}\" isn't a whole number from 1 to 1000000")
}
