// Works out which way each offline station's count pushes a formula: toward a wanted answer, or
// away from it.
import ./blame
import ./formula { Comparison, Formula, Span, Term, lie_within }
import ./mean { Mean }
import ./range { Range }

// Which way a part has to go to push the formula toward the wanted answer. For a part that's itself
// a formula, up is toward true.
type Push = down | up | unsure

// Empties each station that can only help by going down, and fills each that can only help by going
// up. Unless a divisor may be zero, that loses no way to reach the wanted answer.
pub fn pin(wanted: Bool, formula: Formula, spans: [Span]) -> List<Span> {
  claim lie_within(result, spans)

  var pushes = Pushes { spans }
  pushes.add_formula(formula, if wanted { :up } else { :down })
  var pinned = copy spans
  for station, push in pushes.by_station {
    span = spans[station]
    pinned[station] = match push {
      :down => Span { low: span.low, high: span.low }
      :up => Span { low: span.high, high: span.high }
      :unsure => span
    }
  }

  pinned
}

type Pushes { spans: [Span], by_station: Map<Size, Push> = Map() }

fn Pushes.add_formula(edit self, formula: Formula, push: Push) {
  if formula.estimate(@spans) is not none { return }
  match formula {
    :compared(comparison, term) => @add_term(term, through(push, toward_true(comparison)))
    :negated(inner) => @add_formula(inner, through(push, :down))
    :both(left, right) | :either(left, right) => {
      @add_formula(left, push)
      @add_formula(right, push)
    }
  }
}

fn Pushes.add_term(edit self, term: Term, push: Push) {
  match term {
    :constant(_) | :no_value => {}
    :bikes(station) => @add_station(station, push)
    :reciprocal(inner) => @add_divisor(inner, push)
    :combined(:times, left, right) => {
      @add_term(left, through(push, sign_of(right.range(@spans))))
      @add_term(right, through(push, sign_of(left.range(@spans))))
    }
    :combined(:plus | :lesser | :greater, left, right) => {
      @add_term(left, push)
      @add_term(right, push)
    }
    :filtered(pool) | :average(Mean { pool }) => for member in pool.open {
      match member {
        :listed(lookup) => @add_station(lookup.station, :unsure)
        :tested(filter, given) => {
          @add_formula(filter, :unsure)
          @add_term(given, :unsure)
        }
      }
    }
  }
}

fn Pushes.add_divisor(edit self, divisor: Term, push: Push) {
  may_change_sign = sign_of(divisor.range(@spans)) is :unsure
  @add_term(divisor, through(push, if may_change_sign { :unsure } else { :down }))

  // If it may be zero, pinning all of its stations could make it so. One is left for the search.
  if blame.stations_behind(:compared(:equal, divisor), @spans).first() is some(station) {
    @add_station(station, :unsure)
  }
}

fn Pushes.add_station(edit self, station: Size, push: Push) {
  edit so_far = @by_station.get_or_insert(station, push)
  if so_far != push { so_far = :unsure }
}

// The push of a part, given the push of the whole and which way the part goes to raise the whole.
table through(whole: Push, part: Push) -> Push {
  :up   | :up   => :up
  :down | :down => :up
  :up   | :down => :down
  :down | :up   => :down
  _     | _     => :unsure
}

table toward_true(comparison: Comparison) -> Push {
  :less or :at_most     => :down
  :equal or :unequal    => :unsure
  :at_least or :greater => :up
}

// Which way a number goes to raise its product with this factor.
fn sign_of(factor: Range) -> Push {
  (low, high) = factor.ends() else return :unsure
  if low.sign() >= 0 { :up } else if high.sign() <= 0 { :down } else { :unsure }
}
