// Works out which way each offline station's count has to move to bring a formula to an answer.
import ./blame
import ./formula { Comparison, Formula, Span, Term, lie_within }
import ./mean { Mean }
import ./range { Range }

// For a formula, up is toward true. `either` means that neither way is sure to be the better one.
type Pull = down | up | either

// Empties each station that can only help by going down, and fills each that can only help by going
// up. Unless a divisor may be zero, that loses no way to reach the answer.
pub fn pin(answer: Bool, formula: Formula, spans: [Span]) -> List<Span> {
  claim lie_within(result, spans)

  var pulls = Pulls { spans }
  pulls.add_formula(formula, if answer { :up } else { :down })
  var pinned = copy spans
  for station, pull in pulls.by_station {
    span = spans[station]
    pinned[station] = match pull {
      :down => Span { low: span.low, high: span.low }
      :up => Span { low: span.high, high: span.high }
      :either => span
    }
  }

  pinned
}

type Pulls { spans: [Span], by_station: Map<Size, Pull> = Map() }

fn Pulls.add_formula(edit self, formula: Formula, pull: Pull) {
  if formula.estimate(@spans) is not none { return }
  match formula {
    :compared(comparison, term) => @add_term(term, through(pull, toward_true(comparison)))
    :negated(inner) => @add_formula(inner, through(pull, :down))
    :both(left, right) | :either(left, right) => {
      @add_formula(left, pull)
      @add_formula(right, pull)
    }
  }
}

fn Pulls.add_term(edit self, term: Term, pull: Pull) {
  match term {
    :constant(_) | :no_value => {}
    :bikes(station) => @add_station(station, pull)
    :reciprocal(inner) => @add_divisor(inner, pull)
    :combined(:times, left, right) => {
      @add_term(left, through(pull, sign_of(right.range(@spans))))
      @add_term(right, through(pull, sign_of(left.range(@spans))))
    }
    :combined(:plus | :lesser | :greater, left, right) => {
      @add_term(left, pull)
      @add_term(right, pull)
    }
    :filtered(pool) | :average(Mean { pool }) => for member in pool.open {
      match member {
        :listed(lookup) => @add_station(lookup.station, :either)
        :tested(filter, given) => {
          @add_formula(filter, :either)
          @add_term(given, :either)
        }
      }
    }
  }
}

fn Pulls.add_divisor(edit self, divisor: Term, pull: Pull) {
  may_change_sign = sign_of(divisor.range(@spans)) is :either
  @add_term(divisor, through(pull, if may_change_sign { :either } else { :down }))

  // If it may be zero, pinning all of its stations could make it so. One is left for the search.
  if blame.stations_behind(:compared(:equal, divisor), @spans).first() is some(station) {
    @add_station(station, :either)
  }
}

fn Pulls.add_station(edit self, station: Size, pull: Pull) {
  edit so_far = @by_station.get_or_insert(station, pull)
  if so_far != pull { so_far = :either }
}

// The pull on a part, given the pull on the whole and which way the part goes to raise the whole.
table through(whole: Pull, part: Pull) -> Pull {
  :up   | :up   => :up
  :down | :down => :up
  :up   | :down => :down
  :down | :up   => :down
  _     | _     => :either
}

table toward_true(comparison: Comparison) -> Pull {
  :less or :at_most     => :down
  :equal or :unequal    => :either
  :at_least or :greater => :up
}

// Which way a number goes to raise its product with this factor.
fn sign_of(factor: Range) -> Pull {
  (low, high) = factor.ends() else return :either
  if low.sign() >= 0 { :up } else if high.sign() <= 0 { :down } else { :either }
}
