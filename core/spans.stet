// Works out what lists of spans have in common, from their positions alone. Each list is in order,
// and its spans don't overlap.

import ./graph { Span }

// Replaces `common` with the spans that cover just the places that both lists cover.
pub fn intersect(a: [Span], b: [Span], edit common: List<Span>) {
  // Which span ends first is hard to predict, so the loop has no branch on it.
  common.clear()
  common.grow_to(a.size + b.size, Span { from: 0, to: 0 })
  var i = 0, j = 0, count = 0
  while i < a.size and j < b.size {
    decreases a.size + b.size - i - j

    overlap = Span { from: max(a[i].from, b[j].from), to: min(a[i].to, b[j].to) }
    common[count] = overlap
    count += Int(overlap.from < overlap.to)
    a_ends_first = Int(a[i].to < b[j].to)
    i += a_ends_first
    j += 1 - a_ends_first
  }

  common.truncate(count)
}

pub fn cover(spans: [Span], place: Int) -> Bool {
  spans.get(spans.partition_point(span => span.to < place)) is some(span) and span.covers(place)
}
