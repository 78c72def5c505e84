type Step = Int where 0 <= it <= 3

// Each pair is the distance to a span and its length less one, so spans often touch or coincide.
fn spans_of(steps: [(Step, Step)]) -> List<Span> {
  var spans = List<Span>(), end = 0
  for (distance, length) in steps {
    spans.push(Span { from: end + distance, to: end + distance + length + 1 })
    end += distance + length + 1
  }

  spans
}

test "an intersection covers what both lists do" (a: [(Step, Step)], b: [(Step, Step)]) {
  var common = [Span { from: 0, to: 99 }].list()
  intersect(spans_of(a), spans_of(b), edit common)
  expect common.all(span => span.from < span.to)
  for place in 0..=7 * min(a.size, 20) + 1 {
    in_both = [a, b].all(steps => spans_of(steps).any(span => span.covers(place)))
    expect common.count(span => span.covers(place)) == Int(in_both)
    expect cover(common, place) == in_both
  }
}
