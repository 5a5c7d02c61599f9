// Looks for counts at which a formula gives a wanted answer, trying the cheapest ways first.
import ./blame
import ./formula { Formula, Span, fits, is_always }
import ./probe
import ./push

pub type Finding = found | impossible | gave_up

// The first three steps are shortcuts to such counts. Only the last can show that there are none.
pub fn look_for(wanted: Bool, formula: Formula, spans: [Span], max_splits: Size) -> Finding {
  claim if result is :found { not is_always(formula, spans, not wanted) }
  claim if result is :impossible { is_always(formula, spans, not wanted) }

  // 1. Fill every station. The caller has tried them all empty, and most uncertain formulas differ
  // between the two.
  if answer_for(formula, spans.map(span => span.high), spans) == wanted { return :found }

  // 2. Some need a few stations empty and the rest full, which takes too many splits in an outage.
  // So pin each station that pushes the formula just one way.
  pinned = push.pin(wanted, formula, spans)

  // 3. A filtered number may need counts in between, so guess those, and search what's left. This
  // has splits of its own, so that a wrong guess can't keep the last step from finishing.
  if probe.guess_counts(wanted, formula, pinned) is some(guessed)
      and guessed != spans
      and search(wanted, formula, guessed, max_splits) is :found {
    return :found
  }

  // 4. Search all of the counts.
  search(wanted, formula, spans, max_splits)
}

// The formula's answer for one choice of counts.
pub fn answer_for(formula: Formula, counts: [Int], spans: [Span]) -> Bool {
  proved require fits(counts, spans)
  claim not is_always(formula, spans, not result)

  exact = counts.map(count => Span { low: count, high: count })
  formula.estimate(exact) else panic("known counts settle any formula")
}

// Halves one station's span at a time, until the estimate is settled in each piece.
fn search(wanted: Bool, formula: Formula, spans: [Span], max_splits: Size) -> Finding {
  claim if result is :found { not is_always(formula, spans, not wanted) }
  claim if result is :impossible { is_always(formula, spans, not wanted) }

  var splits_left = max_splits
  search_piece(wanted, formula, spans, edit splits_left)
}

fn search_piece(wanted: Bool, formula: Formula, spans: [Span], edit splits_left: Size) -> Finding {
  claim if result is :found { not is_always(formula, spans, not wanted) }
  claim if result is :impossible { is_always(formula, spans, not wanted) }

  if formula.estimate(spans) is some(answer) {
    prove fits(spans.map(span => span.low), spans)
    return if answer == wanted { :found } else { :impossible }
  }

  if splits_left == 0 { return :gave_up }
  splits_left -= 1
  station = blame.stations_behind(formula, spans).max_by(at => spans[at].high - spans[at].low)
    else panic("only an unknown count can leave a formula unsettled")
  (lower, upper) = halves(spans, station)
  finding = search_piece(wanted, formula, lower, edit splits_left)
  if finding is :impossible {
    search_piece(wanted, formula, upper, edit splits_left)
  } else {
    finding
  }
}

fn halves(spans: [Span], station: Size) -> (List<Span>, List<Span>) {
  proved require station < spans.size and spans[station].low < spans[station].high
  claim every counts: List<Int> {
    fits(counts, spans) == (fits(counts, result.0) or fits(counts, result.1))
  }

  span = spans[station]
  middle = span.low + (span.high - span.low) / 2
  var lower = copy spans, upper = copy spans
  lower[station] = Span { low: span.low, high: middle }
  upper[station] = Span { low: middle + 1, high: span.high }
  (lower, upper)
}
