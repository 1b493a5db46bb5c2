// Places the supports under a bench. The pew's ends hold up its two extremes.

// Where the supports go under a bench that has sections of these lengths, from its left end.
pub fn under_bench(sections: [Int], max_span: Int) -> List<Int> {
  require max_span > 0, not sections.is_empty(), sections.all(length => length > 0)
  claim holds_every_joint(result, sections)
  claim limits_spans(result, sections.sum(), max_span)
  claim result == assembled(sections, max_span)

  var supports = List<Int>(), start = 0
  for at, length in sections {
    invariant start == sections[..at].sum()
    invariant if at == 0 { supports.is_empty() } else { limits_spans(supports, start, max_span) }

    if at > 0 { supports.push(start) }
    supports += under_section(length, max_span).map(offset => start + offset)
    start += length
  }

  supports
}

// The supports between a section's two ends. They depend only on its length, so that any two
// sections of one length are the same part.
pub fn under_section(length: Int, max_span: Int) -> List<Int> {
  require length > 0, max_span > 0
  claim limits_spans(result, length, max_span)
  claim result == evenly_spaced(length, max_span)

  // With one support fewer, some span would be too long.
  claim result.size * max_span < length

  spans = length.ceil_div(max_span)
  List.filled_by(spans - 1, at => (at + 1) * length / spans)
}

// A section's own supports, from its left end.
pub spec fn evenly_spaced(length: Int, max_span: Int) -> [Int] {
  if length <= 0 or max_span <= 0 { return [] }
  spans = length.ceil_div(max_span)
  range_list(1, spans).map(nth => nth * length / spans)
}

// What's under a bench that's put together from these sections: their own supports, one at each
// joint, and no others.
pub spec fn assembled(sections: [Int], max_span: Int) -> [Int] {
  last = sections.last() else return []
  earlier = sections[..sections.size - 1]
  start = earlier.sum()
  assembled(earlier, max_span)
    + (if earlier.is_empty() { [] } else { [start] })
    + evenly_spaced(last, max_span).map(offset => start + offset)
}

pub spec fn holds_every_joint(supports: [Int], sections: [Int]) -> Bool {
  every joint in 1..sections.size { supports.has(sections[..joint].sum()) }
}

// The supports are in order along the bench, and no stretch of it longer than `max_span` lacks one.
pub spec fn limits_spans(supports: [Int], length: Int, max_span: Int) -> Bool {
  0 < (supports.first() else length) <= max_span
    and 0 < length - (supports.last() else 0) <= max_span
    and every at in 1..supports.size { 0 < supports[at] - supports[at - 1] <= max_span }
}
