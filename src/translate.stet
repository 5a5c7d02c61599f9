// Turns a condition into a formula at one station, by filling in all that the snapshot knows.
import ./algebra
import ./formula { Comparison, Formula, Span }
import ./linear { Linear }
import ./lookup { Lookup }
import ./mean { Mean }
import ./meaning
import ./pool { Member, Pool }
import ./range { Operator }
import ./ratio
import ./reach
import ./settled
import ./share { ExactShare }
import ./snapshot { Snapshot }
import ./syntax { Aggregate, Condition, Number, Reading }

// A reason why some number in the condition has no value.
pub type Gap = zero_divisor(station: Size) | no_neighbors(station: Size) | none_pass(station: Size)

pub data Translation { formula: Formula, gaps: List<Gap> }

type Translator { snapshot: read Snapshot, spans: [Span], gaps: Set<Gap> = Set() }
  claim @snapshot.has_spans(@spans)

pub fn translate(
  condition: Condition,
  station: Size,
  snapshot: Snapshot,
  spans: [Span],
) -> Translation {
  proved require snapshot.has_spans(spans)
  claim says(result.formula, condition, station, snapshot)
  claim stays_settled(result.formula, condition, station, snapshot)

  var translator = Translator { snapshot, spans }
  formula = translator.condition(condition, station)
  Translation { formula, gaps: translator.gaps.keys() }
}

pub proof fn keeps_negation(
  condition: Condition,
  station: Size,
  snapshot: Snapshot,
  spans: [Span],
) {
  require snapshot.has_spans(spans)
  claim if translate(condition, station, snapshot, spans) returns plain
      and translate(:negated(condition), station, snapshot, spans) returns negated {
    negated.formula == :negated(plain.formula)
  }
}

// Whether the formula agrees with the condition, whatever the offline stations hold.
pub spec fn says(formula: Formula, condition: Condition, here: Size, snapshot: Snapshot) -> Bool {
  every counts: List<Int> {
    if snapshot.allows(counts) {
      formula.is_true(counts) == meaning.holds(condition, here, snapshot, counts)
    }
  }
}

// Whether the known counts settle the formula, wherever they settle the condition.
pub spec fn stays_settled(
  formula: Formula,
  condition: Condition,
  here: Size,
  snapshot: Snapshot,
) -> Bool {
  every spans: List<Span> {
    every answer: Bool {
      if snapshot.has_spans(spans) and settled.is_settled(answer, condition, here, snapshot) {
        formula.is_settled(answer, spans)
      }
    }
  }
}

spec fn is_worth(translated: Linear, number: Number, here: Size, snapshot: Snapshot) -> Bool {
  every counts: List<Int> {
    if snapshot.allows(counts) {
      translated.value(counts) == meaning.value(number, here, snapshot, counts)
    }
  }
}

spec fn rises_with(translated: Linear, number: Number, here: Size, snapshot: Snapshot) -> Bool {
  every from: List<Int> {
    every to: List<Int> {
      if snapshot.allows(from)
          and snapshot.allows(to)
          and settled.rises(number, here, snapshot, from, to) {
        translated.rises(from, to)
      }
    }
  }
}

fn Translator.condition(edit self, condition: Condition, here: Size) -> Formula {
  claim identical(@snapshot, old @snapshot)
  claim says(result, condition, here, @snapshot)
  claim stays_settled(result, condition, here, @snapshot)
  claim if condition is :negated(inner) and formula_from(old self, inner, here) returns plain {
    result == :negated(plain)
  }

  match condition {
    :compared(left, comparison, right) => @comparison(left, comparison, right, here)
    :negated(inner) => :negated(@condition(inner, here))
    :all_of(parts) => @joined(parts, here, needs_all: true)
    :any_of(parts) => @joined(parts, here, needs_all: false)
  }
}

// For the claim above, which can't call a method that edits its translator.
fn formula_from(take translator: Translator, condition: Condition, here: Size) -> Formula {
  translator.condition(condition, here)
}

fn Translator.comparison(
  edit self,
  left: Number,
  comparison: Comparison,
  right: Number,
  here: Size,
) -> Formula {
  claim identical(@snapshot, old @snapshot)
  claim says(result, :compared(left, comparison, right), here, @snapshot)
  claim stays_settled(result, :compared(left, comparison, right), here, @snapshot)

  formula = compared(@number(left, here), comparison, @number(right, here))
  proof keeps_the_extremes(formula, left, comparison, right, here, @snapshot)
  formula
}

// The extreme cases that settle a comparison also settle its formula.
proof fn keeps_the_extremes(
  formula: Formula,
  left: Number,
  comparison: Comparison,
  right: Number,
  here: Size,
  snapshot: Snapshot,
) {
  require every from: List<Int> {
    every to: List<Int> {
      every answer: Bool {
        if settled.is_settled_between(from, to, answer, left, comparison, right, here, snapshot) {
          formula is :compared(kind, term) and kind.is_settled(answer, term, from, to)
        }
      }
    }
  }

  claim stays_settled(formula, :compared(left, comparison, right), here, snapshot)
}

fn compared(take left: Linear, comparison: Comparison, take right: Linear) -> Formula {
  claim every counts: List<Int> {
    result.is_true(counts) == meaning.compares(left.value(counts), comparison, right.value(counts))
  } by {
    if left.value(counts) is some(x) and right.value(counts) is some(y) {
      ratio.sign_of_difference(x, y)
    }
  }

  claim every from: List<Int> {
    every to: List<Int> {
      every answer: Bool {
        if left.rises(from, to)
            and right.rises(to, from)
            and settled.extremes_give(
              answer,
              comparison,
              (left.value(from), right.value(from)),
              (left.value(to), right.value(to)),
            ) {
          result is :compared(kind, term) and kind.is_settled(answer, term, from, to)
        }
      }
    }
  }

  :compared(comparison, left.minus(right).into_term())
}

// Builds a balanced tree, so that a long run of `and` or `or` stays shallow.
fn Translator.joined(edit self, parts: [Condition], here: Size, needs_all: Bool) -> Formula {
  require parts.size > 0
  claim identical(@snapshot, old @snapshot)
  claim every counts: List<Int> {
    if @snapshot.allows(counts) {
      result.is_true(counts)
        == if needs_all {
          every part in parts { meaning.holds(part, here, @snapshot, counts) }
        } else {
          any part in parts { meaning.holds(part, here, @snapshot, counts) }
        }
    }
  }

  claim every spans: List<Span> {
    if @snapshot.has_spans(spans) {
      (if every part in parts { settled.is_settled(needs_all, part, here, @snapshot) } {
        result.is_settled(needs_all, spans)
      })
        and (if any part in parts { settled.is_settled(not needs_all, part, here, @snapshot) } {
          result.is_settled(not needs_all, spans)
        })
    }
  }

  if parts is [only] { return @condition(only, here) }
  left = @joined(parts[..parts.size / 2], here, needs_all)
  right = @joined(parts[parts.size / 2..], here, needs_all)
  if needs_all { :both(left, right) } else { :either(left, right) }
}

fn Translator.number(edit self, number: Number, here: Size) -> Linear {
  claim identical(@snapshot, old @snapshot)
  claim is_worth(result, number, here, @snapshot)
  claim rises_with(result, number, here, @snapshot)

  match number {
    :literal(value) => linear.known(value)
    :reading(reading, station) => @reading(reading, station else here)
    :negative(inner) => linear.whole(0).minus(@number(inner, here))
    :reciprocal(inner) => @reciprocal(@number(inner, here), here)
    :sum(parts) => linear.sum(@each_part(parts, here))
    :product(parts) => linear.product(@each_part(parts, here))
    :nearby(aggregate, inner, meters) => {
      values = @at_each(inner, reach.neighbors(@snapshot, here, meters))
      match aggregate {
        :sum => linear.sum(values)
        :min => linear.extreme(values, least: true) else @gap(:no_neighbors(here))
        :max => linear.extreme(values, least: false) else @gap(:no_neighbors(here))
        :avg => linear.average(values) else @gap(:no_neighbors(here))
      }
    }
    :filtered(aggregate, inner, meters, filter) => @filtered(aggregate, inner, meters, filter, here)
  }
}

fn Translator.filtered(
  edit self,
  aggregate: Aggregate,
  number: Number,
  meters: F64,
  filter: Condition,
  here: Size,
) -> Linear {
  claim identical(@snapshot, old @snapshot)
  claim is_worth(result, :filtered(aggregate, number, meters, filter), here, @snapshot)

  neighbors = reach.neighbors(@snapshot, here, meters)
  operator = operator_of(aggregate)
  var pool = Pool { operator }
  for at, neighbor in neighbors {
    invariant every counts: List<Int> {
      if @snapshot.allows(counts) {
        pool.share(counts) == pooled(operator, number, filter, neighbors[..at], @snapshot, counts)
      }
    }

    invariant every counts: List<Int> {
      if @snapshot.allows(counts) {
        pool.passing(counts)
          == meaning.values_where(number, filter, neighbors[..at], @snapshot, counts).size
      }
    }

    if @member(number, filter, neighbor) is some(member) { pool.add(member, @spans) }
  }

  if pool.is_empty() and aggregate is not :sum {
    return @gap(if neighbors.is_empty() { :no_neighbors(here) } else { :none_pass(here) })
  }

  if aggregate is :avg { linear.filtered_average(Mean { pool }) } else { linear.filtered(pool) }
}

// The share of those of the stations that pass the filter.
spec fn pooled(
  operator: Operator,
  number: Number,
  filter: Condition,
  stations: [Size],
  snapshot: Snapshot,
  counts: [Int],
) -> ExactShare {
  values = meaning.values_where(number, filter, stations, snapshot, counts)
  share.of(values.size > 0, algebra.fold(operator, values))
}

spec fn share_at(
  number: Number,
  filter: Condition,
  station: Size,
  snapshot: Snapshot,
  counts: [Int],
) -> ExactShare {
  share.of(
    meaning.holds(filter, station, snapshot, counts),
    meaning.value(number, station, snapshot, counts),
  )
}

table operator_of(aggregate: Aggregate) -> Operator {
  :sum or :avg => :plus
  :min         => :lesser
  :max         => :greater
}

// Returns none if the known counts leave the neighbor out. The number then isn't translated, so it
// notes no gaps.
fn Translator.member(edit self, number: Number, filter: Condition, neighbor: Size) -> Member? {
  claim identical(@snapshot, old @snapshot)
  claim every counts: List<Int> {
    if @snapshot.allows(counts) {
      share_at(number, filter, neighbor, @snapshot, counts)
        == if result is some(member) { member.share(counts) } else { :nothing }
    }
  }

  formula = @condition(filter, neighbor)
  if formula.estimate(@spans) == false { return none }
  passes = lookup.passing(formula, neighbor, @spans)
  if passes is some(at_each_count) and not at_each_count.has(true) { return none }
  term = @number(number, neighbor).into_term()
  if passes is some(at_each_count)
      and Lookup.of(term, at_each_count, neighbor, @spans) is some(shares) {
    return :listed(shares)
  }

  :tested(formula, term)
}

fn Translator.reciprocal(edit self, take divisor: Linear, here: Size) -> Linear {
  if divisor.can_only_be_zero(@spans) { @gaps.add(:zero_divisor(here)) }
  divisor.reciprocal() else linear.no_value()
}

fn Translator.each_part(edit self, parts: [Number], here: Size) -> List<Linear> {
  claim identical(@snapshot, old @snapshot)
  claim every counts: List<Int> {
    if @snapshot.allows(counts) {
      linear.values(result, counts)
        == parts.map(part => meaning.value(part, here, @snapshot, counts))
    }
  }

  claim result.size == parts.size
    and every i, part in parts { rises_with(result[i], part, here, @snapshot) }

  var translated = List<Linear>()
  for at, part in parts {
    invariant identical(@snapshot, old @snapshot) and translated.size == at
    invariant every i in 0..at { is_worth(translated[i], parts[i], here, @snapshot) }
    invariant every i in 0..at { rises_with(translated[i], parts[i], here, @snapshot) }

    translated.push(@number(part, here))
  }

  translated
}

fn Translator.at_each(edit self, number: Number, stations: [Size]) -> List<Linear> {
  claim identical(@snapshot, old @snapshot)
  claim every counts: List<Int> {
    if @snapshot.allows(counts) {
      linear.values(result, counts) == meaning.values_at(number, stations, @snapshot, counts)
    }
  }

  claim result.size == stations.size
    and every i, station in stations { rises_with(result[i], number, station, @snapshot) }

  var translated = List<Linear>()
  for at, station in stations {
    invariant identical(@snapshot, old @snapshot) and translated.size == at
    invariant every i in 0..at { is_worth(translated[i], number, stations[i], @snapshot) }
    invariant every i in 0..at { rises_with(translated[i], number, stations[i], @snapshot) }

    translated.push(@number(number, station))
  }

  translated
}

fn Translator.reading(self, reading: Reading, index: Size) -> Linear {
  claim is_worth(result, :reading(reading, index), index, @snapshot)
  claim rises_with(result, :reading(reading, index), index, @snapshot)

  station = @snapshot.stations[index]
  bikes = if station.bikes is some(count) { linear.whole(count) } else { linear.unknown(index) }
  prove every counts: List<Int> {
    if @snapshot.allows(counts) {
      algebra.subtract(ratio.whole(station.capacity), bikes.value(counts))
        == ratio.whole(station.capacity - counts[index])
    }
  } by {
    ratio.whole_arithmetic(ratio.whole(station.capacity), ratio.whole(-counts[index]))
  }

  match reading {
    :bikes => bikes
    :docks => linear.whole(station.capacity).minus(bikes)
    :capacity => linear.whole(station.capacity)
  }
}

fn Translator.gap(edit self, gap: Gap) -> Linear {
  @gaps.add(gap)
  linear.no_value()
}
