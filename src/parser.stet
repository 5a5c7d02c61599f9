// Reads a trigger file. README.md has the grammar.
import scan { Scanner }
import unicode
import ./formula { Comparison }
import ./fraction { Fraction }
import ./snapshot { Snapshot }
import ./syntax { Aggregate, Condition, Number, Reading, Trigger }

const word_bytes = ascii_set_where(c => c is 'a'..='z' | 'A'..='Z' | '0'..='9' | '_')
const number_bytes = ascii_set("0123456789.")

type Parser { input: Scanner, snapshot: read Snapshot }

// After `(`, either kind may follow, so one grammar reads both, and each operator checks its own.
type Expression = number(Number) | condition(Condition)
type Parsed { offset: Size, expression: Expression }

// Fails with a `scan.ParseError` at the first mistake.
pub fn parse(text: Str, snapshot: Snapshot) -> List<Trigger> {
  var parser = Parser { input: scanner(text), snapshot }
  var triggers = List<Trigger>(), names = Set<Text>()
  while parser.input.skip_to_token() is not none {
    if not parser.eat("trigger") {
      fail parser.unexpected(
        if triggers.is_empty() { "`trigger`" } else { "an operator or the next `trigger`" }
      )
    }

    trigger = parser.trigger(edit names) catch TooDeep(_) {
      fail parser.error("this is nested too deeply")
    }

    triggers.push(trigger)
  }

  triggers
}

fn scanner(text: Str) -> Scanner { scan.new(text, scan.Comments { line: "#" }) }

fn Parser.trigger(edit self, edit names: Set<Text>) -> Trigger {
  start = @token_offset()
  name: Text = @input.eat_chars_while(is_name_char)
  if name.is_empty() { fail @unexpected("the trigger's name") }
  if names.has(name) {
    fail @input.error_at(start, "there's already a trigger called `{name}`")
  }

  names.add(name)

  if not @eat("at") { fail @unexpected("`at` after the trigger's name") }
  var station: Size? = none
  if @eat("every") {
    if not @eat("station") { fail @unexpected("`station`") }
  } else {
    station = @station("a station's name in double quotes, or `every station`")
  }

  if not @eat("when") { fail @unexpected("`when`") }
  parsed = @disjunction()
  Trigger { name, station, condition: @as_condition(parsed) }
}

fn is_name_char(c: Char) -> Bool { unicode.is_letter(c) or c is '0'..='9' | '_' | '-' }

fn Parser.disjunction(edit self) -> Parsed {
  first = @conjunction()
  if not @eat("or") { return first }
  offset = first.offset
  var parts: List<Condition> = [@as_condition(first)]
  loop {
    next = @conjunction()
    parts.push(@as_condition(next))
    if not @eat("or") {
      return Parsed { offset, expression: :condition(:any_of(parts)) }
    }
  }
}

fn Parser.conjunction(edit self) -> Parsed {
  first = @negation()
  if not @eat("and") { return first }
  offset = first.offset
  var parts: List<Condition> = [@as_condition(first)]
  loop {
    next = @negation()
    parts.push(@as_condition(next))
    if not @eat("and") {
      return Parsed { offset, expression: :condition(:all_of(parts)) }
    }
  }
}

fn Parser.negation(edit self) -> Parsed {
  max_depth 200

  offset = @token_offset()
  if not @eat("not") { return @comparison() }
  inner = @negation()
  Parsed { offset, expression: :condition(:negated(@as_condition(inner))) }
}

fn Parser.comparison(edit self) -> Parsed {
  left = @sum()
  comparison = @eat_comparison() else return left
  right = @sum()
  after = @token_offset()
  if @eat_comparison() is not none {
    fail @input.error_at(after, "comparisons can't be chained. Join them with `and`")
  }

  offset = left.offset
  Parsed {
    offset,
    expression: :condition(:compared(@as_number(left), comparison, @as_number(right))),
  }
}

fn Parser.eat_comparison(edit self) -> Comparison? {
  if @input.eat_token("<=") { return :at_most }
  if @input.eat_token(">=") { return :at_least }
  if @input.eat_token("==") { return :equal }
  if @input.eat_token("!=") { return :unequal }
  if @input.eat_token("<") { return :less }
  if @input.eat_token(">") { return :greater }
  if @input.rest.starts_with("=") { fail @input.error("to test for equality, write `==`") }
  none
}

fn Parser.sum(edit self) -> Parsed {
  first = @product()
  if @input.skip_to_token() is not some('+' | '-') { return first }
  offset = first.offset
  var parts: List<Number> = [@as_number(first)]
  while @input.skip_to_token() is some(sign) and sign is '+' | '-' {
    _ = @input.next()
    next = @product()
    part = @as_number(next)
    parts.push(if sign == '+' { part } else { :negative(part) })
  }

  Parsed { offset, expression: :number(:sum(parts)) }
}

fn Parser.product(edit self) -> Parsed {
  first = @operand()
  if @input.skip_to_token() is not some('*' | '/') { return first }
  offset = first.offset
  var parts: List<Number> = [@as_number(first)]
  while @input.skip_to_token() is some(sign) and sign is '*' | '/' {
    _ = @input.next()
    next = @operand()
    part = @as_number(next)
    parts.push(if sign == '*' { part } else { :reciprocal(part) })
  }

  Parsed { offset, expression: :number(:product(parts)) }
}

fn Parser.operand(edit self) -> Parsed {
  max_depth 200

  offset = @token_offset()
  if @input.eat("(") {
    inner = @disjunction()
    if not @input.eat_token(")") { fail @unexpected("an operator or `)`") }
    return Parsed { ..inner, offset }
  }

  if @input.eat("-") {
    inner = @operand()
    return Parsed { offset, expression: :number(:negative(@as_number(inner))) }
  }

  if @input.peek() is some('0'..='9') {
    value = @literal()
    if @input.peek() is some(c) and unicode.is_letter(c) { fail @unexpected("an operator") }
    return Parsed { offset, expression: :number(:literal(value)) }
  }

  if Reading.all.first_where(reading => @eat(reading.name)) is some(reading) {
    station: Size? = if @eat("of") { @station("a station's name in double quotes") } else { none }
    return Parsed { offset, expression: :number(:reading(reading, station)) }
  }

  if Aggregate.all.first_where(aggregate => @eat(aggregate.name)) is some(aggregate) {
    return Parsed { offset, expression: :number(@nearby(aggregate)) }
  }

  if @eat("count") { return Parsed { offset, expression: :number(@count()) } }

  fail @unexpected(
    "a number, `bikes`, `docks`, `capacity`, `sum`, `min`, `max`, `avg`, `count` or `(`"
  )
}

fn Parser.nearby(edit self, aggregate: Aggregate) -> Number {
  example = "as in `{aggregate.name}(bikes within 500m)`"
  if not @input.eat_token("(") { fail @unexpected("`(`, {example}") }
  inner = @disjunction()
  @within(aggregate, @as_number(inner), example)
}

// A count is a sum of ones.
fn Parser.count(edit self) -> Number {
  example = "as in `count(stations within 500m)`"
  if not @input.eat_token("(") { fail @unexpected("`(`, {example}") }
  if not @eat("stations") { fail @unexpected("`stations`, {example}") }
  @within(:sum, :literal(Fraction.whole(1)), example)
}

// Reads the rest of an aggregate, from `within` to the closing bracket.
fn Parser.within(edit self, aggregate: Aggregate, take each_value: Number, example: Str) -> Number {
  if not @eat("within") { fail @unexpected("`within`, {example}") }
  meters = @distance()
  if @input.eat_token(")") { return :nearby(aggregate, each_value, meters) }
  if not @eat("where") { fail @unexpected("`where` or `)`") }
  parsed = @disjunction()
  filter = @as_condition(parsed)
  if not @input.eat_token(")") { fail @unexpected("an operator or `)`") }
  :filtered(aggregate, each_value, meters, filter)
}

fn Parser.distance(edit self) -> F64 {
  start = @token_offset()
  if @input.peek() is not some('0'..='9') {
    fail @unexpected("a distance, such as `500m` or `1.5km`")
  }

  _ = @literal()
  digits: Text = @input.text_since(start)
  exponent = if @eat("m") { 0 } else if @eat("km") { 3 } else { fail @unexpected("`m` or `km`") }
  "{digits}e{exponent}".to_float() else fail @input.error_at(start, "this distance is too large")
}

fn Parser.literal(edit self) -> Fraction {
  start = @input.offset()
  digits: Text = @input.eat_while(number_bytes)
  Fraction.read(digits) else fail @input.error_at(start, "`{digits}` isn't a number")
}

// Reads a quoted name, in which a doubled quote stands for one, as it does in the snapshot.
fn Parser.station(edit self, wanted: Str) -> Size {
  start = @token_offset()
  if not @input.eat("\"") { fail @unexpected(wanted) }
  var name = ""
  loop {
    name.add(@input.eat_chars_while(c => c is not '"' | '\n'))
    if not @input.eat("\"") {
      fail @input.error_at(start, "this name has no closing quote")
    }

    if not @input.eat("\"") { break }
    name.push('"')
  }

  @snapshot.find(name) else fail @input.error_at(start, "the snapshot has no station \"{name}\"")
}

fn Parser.as_number(self, take parsed: Parsed) -> Number {
  :number(number) = take parsed.expression
    else fail @input.error_at(parsed.offset, "this is a condition, but a number is needed here")
  number
}

fn Parser.as_condition(self, take parsed: Parsed) -> Condition {
  message = "this is a number, but a condition is needed here. Compare it, as in `bikes < 3`"
  :condition(condition) = take parsed.expression else fail @input.error_at(parsed.offset, message)
  condition
}

fn Parser.eat(edit self, keyword: Str) -> Bool { @input.eat_keyword(keyword, word_bytes) }

fn Parser.token_offset(edit self) -> Size {
  _ = @input.skip_to_token()
  @input.offset()
}

fn Parser.unexpected(self, wanted: Str) -> scan.ParseError {
  var ahead = scan.new(@input.rest)
  word: Text = ahead.eat_chars_while(c => unicode.is_letter(c) or c is '0'..='9' | '_')
  found = match ahead.peek() {
    _ if not word.is_empty() => "`{word}`"
    some(c) => "`{c}`"
    none => "the end of the file"
  }

  @error("expected {wanted}, but found {found}")
}

// At the end of the file, this points just after the last word or sign, and not at a comment or a
// blank line below it.
fn Parser.error(self, message: Str) -> scan.ParseError {
  offset = if @input.is_at_end() { end_of_last_token(@input.text) } else { @input.offset() }
  @input.error_at(offset, message)
}

// This reads from the start, since a `#` in a station's name doesn't begin a comment.
fn end_of_last_token(text: Str) -> Size {
  var input = scanner(text), end: Size = 0
  while input.skip_to_token() is not none {
    if input.next() == '"' {
      _ = input.eat_until('"')
      _ = input.next()
    }

    end = input.offset()
  }

  end
}
