// Arithmetic that works out known numbers and collects like terms as it goes. Unknown counts can
// then cancel, so `bikes + docks` is just the capacity, however many stations are offline.
import ./formula { Term }
import ./fraction { Fraction }
import ./range { Operator }

// A constant, plus a multiple of each unknown count, plus any terms that aren't linear.
pub type Linear {
  constant: Fraction = Fraction.whole(0),
  weights: Map<Size, Fraction> = Map(),  // None of these is zero.
  others: List<Term> = [],
}

pub fn known(take value: Fraction) -> Linear { Linear { constant: value } }
pub fn whole(value: Int) -> Linear { known(Fraction.whole(value)) }
pub fn no_value() -> Linear { Linear { others: [:no_value] } }

pub fn unknown(station: Size) -> Linear {
  Linear { weights: Map.of_pairs([(station, Fraction.whole(1))]) }
}

fn Linear.is_known(self) -> Bool { @weights.is_empty() and @others.is_empty() }

pub fn Linear.add(edit self, take other: Linear) {
  @constant = @constant.plus(other.constant)
  for station, weight in other.weights {
    total = if @weights.get(station) is some(before) { before.plus(weight) } else { weight }
    if total.sign() == 0 { _ = @weights.swap_remove(station) } else { @weights[station] = total }
  }

  @others.append(take other.others)
}

pub fn Linear.minus(take self, take other: Linear) -> Linear {
  var difference = self
  difference.add(other.scaled(Fraction.whole(-1)))
  difference
}

fn Linear.scaled(take self, factor: Fraction) -> Linear {
  var scaled = known(@constant.times(factor))
  if factor.sign() != 0 {
    for station, weight in @weights { scaled.weights[station] = weight.times(factor) }
  }

  // These stay even if the factor is zero, since they may have no value.
  for term in take @others { scaled.others.push(multiple(factor, term)) }
  scaled
}

// Returns none if this is known to be zero.
pub fn Linear.reciprocal(take self) -> Linear? {
  if @is_known() { return known(try @constant.reciprocal()) }
  Linear { others: [:reciprocal(@into_term())] }
}

pub fn sum(take parts: List<Linear>) -> Linear {
  var total = Linear {}
  for part in take parts { total.add(part) }
  total
}

pub fn product(take parts: List<Linear>) -> Linear {
  var factor = Fraction.whole(1), open = List<Linear>()
  for part in take parts {
    if part.is_known() { factor = factor.times(part.constant) } else { open.push(part) }
  }

  if open.is_empty() { known(factor) } else { joined(:times, open).scaled(factor) }
}

// The least or the greatest of the parts, or none if there aren't any.
pub fn extreme(take parts: List<Linear>, least: Bool) -> Linear? {
  var best: Fraction? = none, open = List<Linear>()
  for part in take parts {
    if not part.is_known() {
      open.push(part)
    } else if best is some(before) {
      best = if least { before.lesser(part.constant) } else { before.greater(part.constant) }
    } else {
      best = part.constant
    }
  }

  if best is some(value) { open.push(known(value)) }
  if open.is_empty() {
    none
  } else {
    joined(if least { :lesser } else { :greater }, open)
  }
}

fn joined(operator: Operator, take parts: List<Linear>) -> Linear {
  if parts.size == 1 { return parts.remove(0) }
  var terms = List<Term>()
  for part in take parts { terms.push(part.into_term()) }
  Linear { others: [combine_all(operator, terms)] }
}

pub fn Linear.into_term(take self) -> Term {
  var terms = take @others
  for station, weight in @weights { terms.push(multiple(weight, :bikes(station))) }
  if terms.is_empty() or @constant.sign() != 0 { terms.push(:constant(@constant)) }
  combine_all(:plus, terms)
}

fn multiple(factor: Fraction, take term: Term) -> Term {
  if factor == Fraction.whole(1) { term } else { :combined(:times, :constant(factor), term) }
}

// The tree is balanced, so that thousands of stations make it only a few levels deep.
fn combine_all(operator: Operator, take terms: List<Term>) -> Term {
  require terms.size > 0

  if terms.size == 1 { return terms.remove(0) }
  second_half = terms.split_off(terms.size / 2)
  :combined(operator, combine_all(operator, terms), combine_all(operator, second_half))
}
