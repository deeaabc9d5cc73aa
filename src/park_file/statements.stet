// Splits a park file into statements, each of which is a keyword and its fields.
import unicode

// The first thing that's wrong with a file. Something that's missing has no line.
pub data Mistake { line: Int?, message: Text }

// What comes after a keyword: one word, one field, or fields that their reader checks.
pub type Shape = word | field | list

pub table Keyword | shape: Shape | form: Str {
  unit            | :word        | "unit WORD"
  step            | :field       | "step LENGTH"
  tolerance       | :list        | "tolerance LENGTH, PERCENT% (or just one of the two)"
  segment         | :list        | "segment POST, POST, LENGTH"
  destination     | :list        | "destination POST[, from POST, POST...]"
  sign            | :list        | "sign POST, DESTINATION, DISTANCE[, via NEXT POST]"
  price           | :list        | "price AMOUNT[, visit AMOUNT]"
  budget          | :field       | "budget AMOUNT"
  nearest         | :field       | "nearest NUMBER"
}

pub fn Keyword.may_repeat(self) -> Bool { self is :segment | :destination | :sign }

// `fields` are the parts of `text` between its commas.
pub data Statement { line: Int, keyword: Keyword, text: Text, fields: List<Text> }

// The file's statements, in its order.
pub fn split_statements(text: Str) -> List<Statement> {
  var statements = List<Statement>()
  for index, line in text.trim_prefix("\u{FEFF}").lines() {
    if parse_statement(index + 1, line) is some(statement) { statements.push(statement) }
  }

  statements
}

// Returns none for a blank line or a comment. A # inside a line only starts a comment if it has a
// space on each side, so that a post can be called "Marker #4".
fn parse_statement(line: Int, text: Str) -> Statement? {
  spaced = single_spaced(text) + " "
  content = unicode.trim(spaced.cut_text(" # ").0)
  if content.is_empty() or content.starts_with("#") { return none }
  if content.chars.any(char => char.is_unsafe_to_print()) {
    fail Mistake { line, message: "there's a control character in this line" }
  }

  (word, rest) = content.cut(' ')
  keyword = Keyword.from_name(word.lower_ascii()) else {
    known = Keyword.all.map(choice => choice.name).join(", ")
    fail Mistake { line, message: "\"{word}\" isn't one of: {known}" }
  }

  Statement(line, keyword, rest else "")
}

pub fn Statement.new(line: Int, keyword: Keyword, text: Str) -> Statement {
  Statement { line, keyword, text, fields: text.split(',').map(field => copy unicode.trim(field)) }
}

// Makes each run of spaces one plain space, or names that look alike would be different posts.
// Control characters other than tabs stay, to be refused.
pub fn single_spaced(text: Str) -> Text {
  parts = unicode.split_where(
    text,
    char => char == '\t' or (char.is_space() and not char.is_unsafe_to_print()),
  )
  parts.filter(part => not part.is_empty()).join(" ")
}

pub fn Statement.has_its_shape(self) -> Bool {
  match @keyword.shape {
    :word => @fields is [word] and word.words().count() == 1
    :field => @fields.size == 1
    :list => true
  }
}

pub fn Statement.mistake(self, message: Str) -> Mistake { Mistake { line: @line, message } }

pub fn Statement.malformed(self) -> Mistake { @mistake("expected: {@keyword.form}") }

pub fn Statement.repeated(self) -> Mistake { @mistake("the {@keyword.name} is given twice") }
