// Lemmas for the claims on edits to a region.
part of regions

// An axis is sorted, so a span's points come straight after those that are below it.
proof fn span_is_a_run(axis: Axis, span: Span) {
  claim every index, point in axis.points {
    if span.low <= point <= span.high {
      span.among_first(axis, index) == index - axis.points.count(other => other < span.low)
    }
  } by {
    if span.low <= point <= span.high { place_in_span(axis, span, index) }
  }
}

proof fn place_in_span(axis: Axis, span: Span, index: Size) {
  require index < axis.points.size, span.low <= axis.points[index] <= span.high

  claim span.among_first(axis, index) == index - axis.points.count(other => other < span.low)

  (earlier, later) = (axis.points[..index], axis.points[index..])
  prove axis.points == earlier + later
  prove later.count(other => other < span.low) == 0
  below_or_inside(earlier, span)
}

proof fn below_or_inside(points: [Point], span: Span) {
  require every point in points { point <= span.high }

  claim points.count(point => point < span.low)
      + points.count(point => span.low <= point <= span.high)
    == points.size

  if points.size > 0 { below_or_inside(points[..points.size - 1], span) }
}
