// Why collecting like terms doesn't change a number's value.
part of linear

proof fn terms_in_two(operator: Operator, front: [Term], back: [Term], counts: [Int]) {
  require operator is :plus or (front.size > 0 and back.size > 0)
  claim combined(operator, front + back, counts)
    == operator.apply(combined(operator, front, counts), combined(operator, back, counts))

  algebra.fold_in_two(
    operator,
    front.map(term => term.value(counts)),
    back.map(term => term.value(counts)),
  )
}

proof fn one_more_part(operator: Operator, parts: [Linear], next: Linear, counts: [Int]) {
  claim fold(operator, values(parts + [next], counts))
    == if parts.is_empty() {
      next.value(counts)
    } else {
      operator.apply(fold(operator, values(parts, counts)), next.value(counts))
    }

  prove values(parts + [next], counts) == values(parts, counts) + [next.value(counts)]

  algebra.fold_one_more(operator, values(parts, counts), next.value(counts))
}

proof fn next_part(operator: Operator, parts: [Linear], at: Int, counts: [Int]) {
  require 0 <= at < parts.size
  claim fold(operator, values(parts[..at + 1], counts))
    == if at == 0 {
      parts[at].value(counts)
    } else {
      operator.apply(fold(operator, values(parts[..at], counts)), parts[at].value(counts))
    }

  one_more_part(operator, parts[..at], parts[at], counts)
}

proof fn next_weight(weights: [Weight], at: Int, counts: [Int]) {
  require 0 <= at < weights.size
  claim weighted_sum(weights[..at + 1], counts) == add(
    weighted_sum(weights[..at], counts),
    weighted_count(weights[at].key, weights[at].value, counts),
  )

  next = weighted_count(weights[at].key, weights[at].value, counts)
  prove weighted_counts(weights[..at + 1], counts)
    == weighted_counts(weights[..at], counts) + [next]
}

// The next part may join the open ones, or the constant.
proof fn gathers(
  operator: Operator,
  constant: Fraction?,
  open: [Linear],
  next: Linear,
  counts: [Int],
) {
  claim gathered(operator, constant, open + [next], counts)
    == if constant is none and open.is_empty() {
      next.value(counts)
    } else {
      operator.apply(gathered(operator, constant, open, counts), next.value(counts))
    }

  claim if constant is some(number) and not open.is_empty() {
    operator.apply(
      fold(operator, values(open, counts)),
      operator.apply(number.exact(), next.value(counts)),
    ) == operator.apply(gathered(operator, constant, open, counts), next.value(counts))
  }

  one_more_part(operator, open, next, counts)
  if constant is some(number) {
    rest = fold(operator, values(open, counts))
    algebra.swaps(operator, rest, number.exact(), next.value(counts))
    algebra.associates(operator, rest, number.exact(), next.value(counts))
  }
}

// A station's weight grows by `weight` to `total`. If that's zero, it can be dropped.
proof fn collects(
  weights: [Weight],
  station: Size,
  weight: Fraction,
  total: Fraction,
  counts: [Int],
) {
  require total.exact()
    == if map_get(weights, station) is some(before) {
      before.exact().plus(weight.exact())
    } else {
      weight.exact()
    }

  spec expected = add(weighted_sum(weights, counts), weighted_count(station, weight, counts))
  claim weighted_sum(map_with_entry(weights, station, total), counts) == expected
  claim if total.exact().sign() == 0 {
    weighted_sum(map_without_key(weights, station), counts) == expected
  }

  at = map_index(weights, station)
  before = weighted_counts(weights, counts)
  prove if total.exact().sign() == 0 { weighted_count(station, total, counts) == ratio.whole(0) }

  if at < 0 {
    prove weighted_counts(map_with_entry(weights, station, total), counts)
      == before + [weighted_count(station, total, counts)]
  } else {
    rest = fold(:plus, before.without(at))
    prove expected == add(rest, weighted_count(station, total, counts)) by {
      weighted_counts_add_up(station, weights[at].value, weight, total, counts)
      algebra.sum_without(before, at)
      algebra.associates(:plus, rest, before[at], weighted_count(station, weight, counts))
    }

    replaces(weights, station, total, counts)
    swap_removes(weights, station, counts)
  }
}

proof fn weighted_counts_add_up(
  station: Size,
  a: Fraction,
  b: Fraction,
  total: Fraction,
  counts: [Int],
) {
  require total.exact() == a.exact().plus(b.exact())
  claim weighted_count(station, total, counts)
    == add(weighted_count(station, a, counts), weighted_count(station, b, counts))

  bikes = bikes_at(station, counts)
  ratio.times_distributes(a.exact(), b.exact(), bikes)
}

proof fn replaces(weights: [Weight], station: Size, total: Fraction, counts: [Int]) {
  require map_index(weights, station) >= 0
  claim weighted_sum(map_with_entry(weights, station, total), counts) == add(
    fold(:plus, weighted_counts(weights, counts).without(map_index(weights, station))),
    weighted_count(station, total, counts),
  )

  at = map_index(weights, station)
  after = weighted_counts(map_with_entry(weights, station, total), counts)
  prove after.without(at) == weighted_counts(weights, counts).without(at)
  algebra.sum_without(after, at)
}

// Moving the last weight into the gap doesn't change the total.
proof fn swap_removes(weights: [Weight], station: Size, counts: [Int]) {
  require map_index(weights, station) >= 0
  claim weighted_sum(map_without_key(weights, station), counts)
    == fold(:plus, weighted_counts(weights, counts).without(map_index(weights, station)))

  at = map_index(weights, station)
  kept = weighted_counts(weights, counts).without(at)
  moved = weighted_counts(map_without_key(weights, station), counts)
  if at == kept.size {
    prove moved == kept
  } else {
    prove moved.without(at) == kept.without(kept.size - 1) and moved[at] == kept[kept.size - 1]
    algebra.sum_without(moved, at)
    algebra.sum_without(kept, kept.size - 1)
  }
}

proof fn adds_by_parts(a: Linear, b: Linear, sum: Linear, counts: [Int]) {
  require sum.constant.exact() == a.constant.exact().plus(b.constant.exact())
  require weighted_sum(sum.weights.entry_list(), counts) == add(
    weighted_sum(a.weights.entry_list(), counts),
    weighted_sum(b.weights.entry_list(), counts),
  )
  require sum.others == a.others + b.others
  claim sum.value(counts) == add(a.value(counts), b.value(counts))

  (in_a, in_b) =
    (weighted_sum(a.weights.entry_list(), counts), weighted_sum(b.weights.entry_list(), counts))
  terms_in_two(:plus, a.others, b.others, counts)
  algebra.regroups(a.constant.exact(), b.constant.exact(), in_a, in_b)
  algebra.regroups(
    add(a.constant.exact(), in_a),
    add(b.constant.exact(), in_b),
    combined(:plus, a.others, counts),
    combined(:plus, b.others, counts),
  )
}

proof fn scales_weights(weights: [Weight], factor: Fraction, scaled: [Weight], counts: [Int]) {
  require scaled.size == weights.size
  require every i, weight in weights {
    scaled[i].key == weight.key
      and scaled[i].value.exact() == weight.value.exact().times(factor.exact())
  }

  claim weighted_sum(scaled, counts) == multiply(weighted_sum(weights, counts), factor.exact())

  prove every i, weight in weights {
    weighted_counts(scaled, counts)[i]
      == multiply(weighted_counts(weights, counts)[i], factor.exact())
  } by {
    ratio.times_associates(bikes_at(weight.key, counts), weight.value.exact(), factor.exact())
  }

  algebra.sum_scales(
    weighted_counts(weights, counts),
    factor.exact(),
    weighted_counts(scaled, counts),
  )
}

proof fn scales_by_parts(a: Linear, factor: Fraction, scaled: Linear, counts: List<Int>) {
  require scaled.constant.exact() == a.constant.exact().times(factor.exact())
  require weighted_sum(scaled.weights.entry_list(), counts)
    == multiply(weighted_sum(a.weights.entry_list(), counts), factor.exact())
  require scaled.others.size == a.others.size
  require every i, term in a.others {
    scaled.others[i].value(counts) == multiply(term.value(counts), factor.exact())
  }

  claim scaled.value(counts) == multiply(a.value(counts), factor.exact())

  in_weights = weighted_sum(a.weights.entry_list(), counts)
  algebra.sum_scales(
    a.others.map(term => term.value(counts)),
    factor.exact(),
    scaled.others.map(term => term.value(counts)),
  )
  algebra.distributes(a.constant.exact(), in_weights, factor.exact())
  algebra.distributes(
    add(a.constant.exact(), in_weights),
    combined(:plus, a.others, counts),
    factor.exact(),
  )
}

// The terms that `into_term` lists add up to the value. A constant of zero can be left out.
proof fn lists_its_parts(number: Linear, multiples: [Term], counts: [Int]) {
  require multiples.size == number.weights.size
  require every i, weight in number.weights.entry_list() {
    multiples[i].value(counts) == weighted_count(weight.key, weight.value, counts)
  }

  claim combined(:plus, number.others + multiples + [:constant(number.constant)], counts)
    == number.value(counts)
  claim if number.constant.exact().sign() == 0 {
    combined(:plus, number.others + multiples, counts) == number.value(counts)
  }

  (in_others, in_weights) =
    (combined(:plus, number.others, counts), weighted_sum(number.weights.entry_list(), counts))
  prove multiples.map(term => term.value(counts))
    == weighted_counts(number.weights.entry_list(), counts)
  terms_in_two(:plus, number.others, multiples, counts)
  algebra.associates(:plus, in_others, in_weights, number.constant.exact())
  algebra.commutes(:plus, in_others, add(number.constant.exact(), in_weights))
  ratio.zero_and_one(number.constant.exact())
}
