// Arithmetic that works out known numbers and collects like terms as it goes. Unknown counts can
// then cancel, so `bikes + docks` is just the capacity, however many stations are offline.
part proofs/linear

import ./algebra { add, fold, multiply }
import ./formula { Span, Term, bikes_at, gains }
import ./fraction { Fraction }
import ./mean { Mean }
import ./pool { Pool }
import ./range { Operator, is_nonnegative }
import ./ratio { Ratio }

// A constant, plus a multiple of each unknown count, plus any terms that aren't linear.
pub type Linear {
  constant: Fraction = Fraction.whole(0),
  weights: Map<Size, Fraction> = Map(),  // None of these is zero.
  others: List<Term> = [],
}

type Weight = MapEntry<Size, Fraction>

// What it means, once every station's count is given.
pub spec fn Linear.value(self, counts: [Int]) -> Ratio? {
  add(
    add(@constant.exact(), weighted_sum(@weights.entry_list(), counts)),
    combined(:plus, @others, counts),
  )
}

spec fn weighted_count(station: Int, weight: Fraction, counts: [Int]) -> Ratio? {
  multiply(bikes_at(station, counts), weight.exact())
}

spec fn weighted_counts(weights: [Weight], counts: [Int]) -> [Ratio?] {
  weights.map(weight => weighted_count(weight.key, weight.value, counts))
}

spec fn weighted_sum(weights: [Weight], counts: [Int]) -> Ratio? {
  fold(:plus, weighted_counts(weights, counts))
}

spec fn combined(operator: Operator, terms: [Term], counts: [Int]) -> Ratio? {
  fold(operator, terms.map(term => term.value(counts)))
}

pub spec fn values(parts: [Linear], counts: [Int]) -> [Ratio?] {
  parts.map(part => part.value(counts))
}

// Whether each of its terms rises, as `Term.rises` has it.
pub spec fn Linear.rises(self, from: [Int], to: [Int]) -> Bool {
  weights_rise(@weights.entry_list(), from, to) and every term in @others { term.rises(from, to) }
}

spec fn weights_rise(weights: [Weight], from: [Int], to: [Int]) -> Bool {
  every weight in weights { weighted_count_rises(weight.key, weight.value, from, to) }
}

spec fn weighted_count_rises(station: Int, weight: Fraction, from: [Int], to: [Int]) -> Bool {
  sign = weight.exact().sign()
  (if sign > 0 { gains(station, from, to) }) and (if sign < 0 { gains(station, to, from) })
}

// The factors of a product also mustn't be negative, if it's to rise with them.
pub spec fn all_rise(operator: Operator, parts: [Linear], from: [Int], to: [Int]) -> Bool {
  every part in parts {
    part.rises(from, to) and (operator is not :times or is_nonnegative(part.value(from)))
  }
}

spec fn terms_rise(operator: Operator, terms: [Term], from: [Int], to: [Int]) -> Bool {
  every term in terms {
    term.rises(from, to) and (operator is not :times or is_nonnegative(term.value(from)))
  }
}

pub fn known(take value: Fraction) -> Linear {
  claim every counts: List<Int> { result.value(counts) == value.exact() }
  claim every from: List<Int> {
    every to: List<Int> { result.rises(from, to) }
  }

  Linear { constant: value }
}

pub fn whole(value: Int) -> Linear { known(Fraction.whole(value)) }

pub fn no_value() -> Linear {
  claim every counts: List<Int> { result.value(counts) is none }

  Linear { others: [:no_value] }
}

pub fn unknown(station: Size) -> Linear {
  claim every counts: List<Int> { result.value(counts) == bikes_at(station, counts) } by {
    ratio.zero_and_one(bikes_at(station, counts))
  }

  claim every from: List<Int> {
    every to: List<Int> {
      if gains(station, from, to) { result.rises(from, to) }
    }
  }

  Linear { weights: Map.of_pairs([(station, Fraction.whole(1))]) }
}

fn Linear.is_known(self) -> Bool {
  claim if result {
    every counts: List<Int> { @value(counts) == @constant.exact() }
  }

  @weights.is_empty() and @others.is_empty()
}

pub fn Linear.add(edit self, take other: Linear) {
  claim every counts: List<Int> {
    @value(counts) == add((old self).value(counts), other.value(counts))
  } by {
    adds_by_parts(old self, other, self, counts)
  }

  claim every from: List<Int> {
    every to: List<Int> {
      if (old self).rises(from, to) and other.rises(from, to) { @rises(from, to) }
    }
  }

  @constant = @constant.plus(other.constant)
  add_weights(edit @weights, other.weights.entry_list())
  @others.append(take other.others)
}

fn add_weights(edit weights: Map<Size, Fraction>, more: [Weight]) {
  claim every counts: List<Int> {
    weighted_sum(weights.entry_list(), counts)
      == add(weighted_sum((old weights).entry_list(), counts), weighted_sum(more, counts))
  }

  claim every from: List<Int> {
    every to: List<Int> {
      if weights_rise((old weights).entry_list(), from, to) and weights_rise(more, from, to) {
        weights_rise(weights.entry_list(), from, to)
      }
    }
  }

  for at, weight in more {
    // The weights so far have been added.
    invariant every counts: List<Int> {
      weighted_sum(weights.entry_list(), counts)
        == add(weighted_sum((old weights).entry_list(), counts), weighted_sum(more[..at], counts))
    }

    add_weight(edit weights, weight.key, weight.value)
    prove every counts: List<Int> {
      weighted_sum(weights.entry_list(), counts) == add(
        weighted_sum((old weights).entry_list(), counts),
        weighted_sum(more[..at + 1], counts),
      )
    } by {
      next_weight(more, at, counts)
      algebra.associates(
        :plus,
        weighted_sum((old weights).entry_list(), counts),
        weighted_sum(more[..at], counts),
        weighted_count(weight.key, weight.value, counts),
      )
    }
  }
}

fn add_weight(edit weights: Map<Size, Fraction>, station: Size, weight: Fraction) {
  claim every counts: List<Int> {
    weighted_sum(weights.entry_list(), counts) == add(
      weighted_sum((old weights).entry_list(), counts),
      weighted_count(station, weight, counts),
    )
  }

  claim every from: List<Int> {
    every to: List<Int> {
      if weights_rise((old weights).entry_list(), from, to)
          and weighted_count_rises(station, weight, from, to) {
        weights_rise(weights.entry_list(), from, to)
      }
    }
  }

  total = if weights.get(station) is some(before) { before.plus(weight) } else { weight }
  spec new_weight = total
  if total.sign() == 0 { _ = weights.swap_remove(station) } else { weights[station] = total }
  prove every counts: List<Int> {
    weighted_sum(weights.entry_list(), counts) == add(
      weighted_sum((old weights).entry_list(), counts),
      weighted_count(station, weight, counts),
    )
  } by {
    collects((old weights).entry_list(), station, weight, new_weight, counts)
  }
}

pub fn Linear.minus(take self, take other: Linear) -> Linear {
  claim every counts: List<Int> {
    result.value(counts) == algebra.subtract(@value(counts), other.value(counts))
  }

  claim every from: List<Int> {
    every to: List<Int> {
      if @rises(from, to) and other.rises(to, from) { result.rises(from, to) }
    }
  }

  var difference = self
  difference.add(other.scaled(Fraction.whole(-1)))
  difference
}

fn Linear.scaled(take self, factor: Fraction) -> Linear {
  claim every counts: List<Int> {
    result.value(counts) == multiply(@value(counts), factor.exact())
  } by {
    scales_by_parts(self, factor, result, counts)
  }

  claim every from: List<Int> {
    every to: List<Int> {
      if (factor.exact().sign() >= 0 and @rises(from, to))
          or (factor.exact().sign() <= 0 and @rises(to, from)) {
        result.rises(from, to)
      }
    }
  }

  spec before = self
  var scaled = Linear { constant: @constant.times(factor) }
  weights = @weights.entry_list()
    .map(weight => Weight { key: weight.key, value: weight.value.times(factor) })
  add_weights(edit scaled.weights, weights)
  prove every counts: List<Int> {
    weighted_sum(scaled.weights.entry_list(), counts)
      == multiply(weighted_sum(@weights.entry_list(), counts), factor.exact())
  } by {
    scales_weights(@weights.entry_list(), factor, weights, counts)
  }

  // These stay even if the factor is zero, since they may have no value.
  for at, term in take @others {
    invariant scaled.others.size == at
      and every i in 0..at { is_multiple(scaled.others[i], factor, before.others[i]) }

    scaled.others.push(multiple(factor, term))
  }

  scaled
}

// Whether its range shows that it's zero if it has a value, even if it mentions unknown counts.
pub fn Linear.can_only_be_zero(self, spans: [Span]) -> Bool {
  if @is_known() {
    @constant.sign() == 0
  } else {
    (copy self).into_term().range(spans).is_only_zero()
  }
}

// Returns none if this is known to be zero.
pub fn Linear.reciprocal(take self) -> Linear? {
  claim every counts: List<Int> {
    value_of(result, counts) == range.reciprocal_of(@value(counts))
  }

  claim every from: List<Int> {
    every to: List<Int> {
      if @rises(to, from) and range.keeps_sign(@value(from), @value(to)) {
        result is some(inverse) and inverse.rises(from, to)
      }
    }
  }

  if @is_known() { return known(try @constant.reciprocal()) }
  of_term(:reciprocal(@into_term()))
}

pub spec fn value_of(number: Linear?, counts: [Int]) -> Ratio? { (try number).value(counts) }

fn of_term(take term: Term) -> Linear {
  claim every counts: List<Int> { result.value(counts) == term.value(counts) }
  claim every from: List<Int> {
    every to: List<Int> {
      if term.rises(from, to) { result.rises(from, to) }
    }
  }

  Linear { others: [term] }
}

pub fn filtered(take pool: Pool) -> Linear {
  claim every counts: List<Int> {
    result.value(counts) == pool.share(counts).total(pool.operator)
  }

  if pool.open.is_empty() and pool.known is :number(value) { return known(value) }
  if pool.is_empty() and pool.operator is :plus { return whole(0) }
  of_term(:filtered(pool))
}

pub fn filtered_average(take mean: Mean) -> Linear {
  claim every counts: List<Int> { result.value(counts) == mean.value(counts) }

  if mean.pool.open.is_empty()
      and mean.pool.known is :number(total)
      and Fraction.whole(mean.pool.known_count).reciprocal() is some(weight) {
    return known(total.times(weight))
  }

  of_term(:average(mean))
}

pub fn sum(take parts: List<Linear>) -> Linear {
  claim every counts: List<Int> { result.value(counts) == fold(:plus, values(parts, counts)) }
  claim every from: List<Int> {
    every to: List<Int> {
      if all_rise(:plus, parts, from, to) { result.rises(from, to) }
    }
  }

  var total = whole(0)
  for at, part in take parts {
    invariant every counts: List<Int> {
      total.value(counts) == fold(:plus, values((old parts)[..at], counts))
    }

    total.add(part)
    prove every counts: List<Int> {
      total.value(counts) == fold(:plus, values((old parts)[..at + 1], counts))
    } by {
      next_part(:plus, old parts, at, counts)
    }
  }

  total
}

// Returns none if there are no parts.
pub fn average(take parts: List<Linear>) -> Linear? {
  claim every counts: List<Int> {
    value_of(result, counts) == algebra.mean(values(parts, counts))
  }

  claim every from: List<Int> {
    every to: List<Int> {
      if parts.size > 0 and all_rise(:plus, parts, from, to) {
        result is some(found) and found.rises(from, to)
      }
    }
  }

  weight = try Fraction.whole(parts.size).reciprocal()
  sum(parts).scaled(weight)
}

pub fn product(take parts: List<Linear>) -> Linear {
  claim every counts: List<Int> { result.value(counts) == fold(:times, values(parts, counts)) }
  claim every from: List<Int> {
    every to: List<Int> {
      if all_rise(:times, parts, from, to) { result.rises(from, to) }
    }
  }

  (constant, open) = gather(:times, parts)
  factor = constant else Fraction.whole(1)
  if open.is_empty() { known(factor) } else { joined(:times, open).scaled(factor) }
}

// The least or the greatest of the parts, or none if there aren't any.
pub fn extreme(take parts: List<Linear>, least: Bool) -> Linear? {
  claim every counts: List<Int> {
    value_of(result, counts) == fold(if least { :lesser } else { :greater }, values(parts, counts))
  }

  claim every from: List<Int> {
    every to: List<Int> {
      if parts.size > 0 and all_rise(:plus, parts, from, to) {
        result is some(found) and found.rises(from, to)
      }
    }
  }

  operator: Operator = if least { :lesser } else { :greater }
  var (best, open) = gather(operator, parts)
  if best is some(value) {
    prove every counts: List<Int> {
      every last: Linear {
        if last.value(counts) == value.exact() {
          fold(operator, values(open + [last], counts)) == gathered(operator, best, open, counts)
        }
      }
    } by {
      one_more_part(operator, open, last, counts)
    }

    open.push(known(value))
  }

  if open.is_empty() { none } else { joined(operator, open) }
}

// Works out the known parts into one constant, if there are any, and returns the rest as they are.
fn gather(operator: Operator, take parts: List<Linear>) -> (Fraction?, List<Linear>) {
  claim parts.is_empty() == (result.0 is none and result.1.is_empty())
  claim every counts: List<Int> {
    gathered(operator, result.0, result.1, counts) == fold(operator, values(parts, counts))
  }

  claim every from: List<Int> {
    every to: List<Int> {
      if all_rise(operator, parts, from, to) {
        all_rise(operator, result.1, from, to)
          and (if operator is :times and result.0 is some(factor) { factor.exact().sign() >= 0 })
      }
    }
  }

  var constant: Fraction? = none, open = List<Linear>()
  for at, part in take parts {
    invariant (at == 0) == (constant is none and open.is_empty())
    invariant every counts: List<Int> {
      gathered(operator, constant, open, counts)
        == fold(operator, values((old parts)[..at], counts))
    }

    invariant every from: List<Int> {
      every to: List<Int> {
        if all_rise(operator, old parts, from, to) {
          all_rise(operator, open, from, to)
            and (if operator is :times and constant is some(factor) { factor.exact().sign() >= 0 })
        }
      }
    }

    spec (constant_before, open_before, next) = (constant, open, part)
    if not part.is_known() {
      open.push(part)
    } else if constant is some(before) {
      constant = operator.calculate(before, part.constant)
    } else {
      constant = part.constant
    }

    prove every counts: List<Int> {
      gathered(operator, constant, open, counts)
        == fold(operator, values((old parts)[..at + 1], counts))
    } by {
      next_part(operator, old parts, at, counts)
      gathers(operator, constant_before, open_before, next, counts)
    }
  }

  (constant, open)
}

spec fn gathered(operator: Operator, constant: Fraction?, open: [Linear], counts: [Int]) -> Ratio? {
  rest = fold(operator, values(open, counts))
  number = constant else return rest
  if open.is_empty() { number.exact() } else { operator.apply(rest, number.exact()) }
}

fn joined(operator: Operator, take parts: List<Linear>) -> Linear {
  claim every counts: List<Int> {
    result.value(counts) == fold(operator, values(parts, counts))
  }

  claim every from: List<Int> {
    every to: List<Int> {
      if all_rise(operator, parts, from, to) { result.rises(from, to) }
    }
  }

  if parts.size == 1 { return parts.remove(0) }
  var terms = List<Term>()
  for at, part in take parts {
    invariant terms.size == at
    invariant every counts: List<Int> {
      every i in 0..at { terms[i].value(counts) == (old parts)[i].value(counts) }
    }

    invariant every from: List<Int> {
      every to: List<Int> {
        if all_rise(operator, old parts, from, to) { terms_rise(operator, terms, from, to) }
      }
    }

    terms.push(part.into_term())
  }

  prove every counts: List<Int> {
    terms.map(term => term.value(counts)) == values(old parts, counts)
  }

  of_term(combine_all(operator, terms))
}

pub fn Linear.into_term(take self) -> Term {
  claim every counts: List<Int> { result.value(counts) == @value(counts) }
  claim every from: List<Int> {
    every to: List<Int> {
      if @rises(from, to) { result.rises(from, to) }
    }
  }

  spec before = self
  multiples = @weights.entry_list().map(weight => multiple(weight.value, :bikes(weight.key)))
  spec added = multiples
  var terms = take @others
  terms.append(multiples)
  spec unknowns = terms
  if terms.is_empty() or @constant.sign() != 0 { terms.push(:constant(@constant)) }
  prove every counts: List<Int> { combined(:plus, terms, counts) == before.value(counts) } by {
    lists_its_parts(before, added, counts)
  }

  combine_all(:plus, terms)
}

fn multiple(factor: Fraction, take term: Term) -> Term {
  claim is_multiple(result, factor, term)

  if factor == Fraction.whole(1) { term } else { :combined(:times, :constant(factor), term) }
}

spec fn is_multiple(product: Term, factor: Fraction, term: Term) -> Bool {
  sign = factor.exact().sign()
  (every counts: List<Int> {
    product.value(counts) == multiply(term.value(counts), factor.exact())
  })
    and every from: List<Int> {
      every to: List<Int> {
        if (sign >= 0 and term.rises(from, to)) or (sign <= 0 and term.rises(to, from)) {
          product.rises(from, to)
        }
      }
    }
}

// The tree is balanced, so that thousands of stations make it only a few levels deep.
fn combine_all(operator: Operator, take terms: List<Term>) -> Term {
  require terms.size > 0
  claim every counts: List<Int> { result.value(counts) == combined(operator, terms, counts) }
  claim every from: List<Int> {
    every to: List<Int> {
      if terms_rise(operator, terms, from, to) {
        result.rises(from, to) and (operator is not :times or is_nonnegative(result.value(from)))
      }
    }
  }

  if terms.size == 1 { return terms.remove(0) }
  second_half = terms.split_off(terms.size / 2)
  prove every counts: List<Int> {
    combined(operator, old terms, counts)
      == operator.apply(combined(operator, terms, counts), combined(operator, second_half, counts))
  } by {
    terms_in_two(operator, terms, second_half, counts)
  }

  :combined(operator, combine_all(operator, terms), combine_all(operator, second_half))
}
