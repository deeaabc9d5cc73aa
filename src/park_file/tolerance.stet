// Reads the tolerance line. It's the only one whose comma could be taken either as a decimal point
// or as coming between two numbers.
import /src/lengths { Tolerance }
import ./numbers { read_length, read_percent }
import ./statements { Mistake, Statement }

pub fn read_tolerance(statement: Statement) -> Tolerance {
  if may_have_decimal_comma(statement.text) { fail unclear_comma(statement) }
  read_fields(statement)
}

fn read_fields(statement: Statement) -> Tolerance {
  match statement.fields {
    [percent] if percent.ends_with("%") => Tolerance { percent: read_percent(statement, percent) }
    [fixed] => Tolerance { fixed: read_length(statement, fixed) }
    [fixed, percent] => Tolerance {
      fixed: read_length(statement, fixed),
      percent: read_percent(statement, percent),
    }
    else => fail statement.malformed()
  }
}

// A comma has a digit on each side, and the number before it doesn't have its point already.
fn may_have_decimal_comma(text: Str) -> Bool {
  parts = text.split(',').list()
  for index in 1..parts.size {
    (some(before), some(after)) =
      (parts[index - 1].bytes.last(), parts[index].bytes.first()) else continue
    if before.is_digit() and after.is_digit() and not parts[index - 1].has('.') { return true }
  }

  false
}

// Shows each tolerance that the line may mean. At most one of its commas comes before a percentage,
// and the others are decimal points.
fn unclear_comma(statement: Statement) -> Mistake {
  parts = statement.text.split(',').list()
  if parts.size > 4 { return statement.malformed() }  // Two numbers can only make four parts.

  var meanings: List<(Text, Text)> = [(parts.join("."), "one number")]
  for index in 1..parts.size {
    (length, percent) = (parts[..index].join("."), parts[index..].join("."))
    meanings.push(("{length}, {percent.trim()}", "a length and a percentage"))
  }

  var advice = List<Text>()
  for (text, meaning) in meanings {
    _ = read_fields(Statement(statement.line, :tolerance, text)) catch _ { continue }
    advice.push("\"tolerance {text}\" for {meaning}")
  }

  if advice.is_empty() { return statement.malformed() }
  statement.mistake("a comma between two digits is unclear, so write {advice.join(" or ")}")
}
