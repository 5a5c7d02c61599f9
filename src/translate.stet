// Turns a condition into a formula at one station, by filling in all that the snapshot knows.
import ./formula { Formula }
import ./linear { Linear }
import ./snapshot { Snapshot }
import ./syntax { Condition, Number, Reading }

// A reason why some number in the condition has no value.
pub type Gap = zero_divisor(station: Size) | no_neighbors(station: Size)

pub data Translation { formula: Formula, gaps: List<Gap> }

type Translator { snapshot: read Snapshot, gaps: Set<Gap> = Set() }

pub fn translate(condition: Condition, station: Size, snapshot: Snapshot) -> Translation {
  var translator = Translator { snapshot }
  formula = translator.condition(condition, station)
  Translation { formula, gaps: translator.gaps.keys() }
}

fn Translator.condition(edit self, condition: Condition, here: Size) -> Formula {
  match condition {
    :compared(left, comparison, right) =>
      :compared(comparison, @number(left, here).minus(@number(right, here)).into_term())
    :negated(inner) => :negated(@condition(inner, here))
    :all_of(parts) => @joined(parts, here, needs_all: true)
    :any_of(parts) => @joined(parts, here, needs_all: false)
  }
}

// Builds a balanced tree, so that a long run of `and` or `or` stays shallow.
fn Translator.joined(edit self, parts: [Condition], here: Size, needs_all: Bool) -> Formula {
  require parts.size > 0

  if parts is [only] { return @condition(only, here) }
  left = @joined(parts[..parts.size / 2], here, needs_all)
  right = @joined(parts[parts.size / 2..], here, needs_all)
  if needs_all { :both(left, right) } else { :either(left, right) }
}

fn Translator.number(edit self, number: Number, here: Size) -> Linear {
  match number {
    :literal(value) => linear.known(value)
    :reading(reading, station) => @reading(reading, station else here)
    :negative(inner) => linear.whole(0).minus(@number(inner, here))
    :reciprocal(inner) => @number(inner, here).reciprocal() else @gap(:zero_divisor(here))
    :sum(parts) => linear.sum(parts.map(part => @number(part, here)))
    :product(parts) => linear.product(parts.map(part => @number(part, here)))
    :nearby(aggregate, inner, meters) => {
      neighbors = @snapshot.neighbors(here, meters)
      values = neighbors.map(neighbor => @number(inner, neighbor))
      match aggregate {
        :sum => linear.sum(values)
        :min => linear.extreme(values, least: true) else @gap(:no_neighbors(here))
        :max => linear.extreme(values, least: false) else @gap(:no_neighbors(here))
      }
    }
  }
}

fn Translator.reading(self, reading: Reading, index: Size) -> Linear {
  station = @snapshot.stations[index]
  bikes = if station.bikes is some(count) { linear.whole(count) } else { linear.unknown(index) }
  match reading {
    :bikes => bikes
    :docks => linear.whole(station.capacity).minus(bikes)
    :capacity => linear.whole(station.capacity)
  }
}

fn Translator.gap(edit self, gap: Gap) -> Linear {
  @gaps.add(gap)
  linear.no_value()
}
