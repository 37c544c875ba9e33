type Hour = Int where 0 <= it <= 11
type Hours = Int where 1 <= it <= 4

fn hours(start: Int, length: Int) -> Span {
  Span { starts_at: Moment.epoch() + 1h * start, ends_at: Moment.epoch() + 1h * (start + length) }
}

test "a merged span holds a hearing just if each of its hours was offered" (
  offered: List<(Hour, Hours)>,
  start: Hour,
  length: Hours,
) {
  var is_offered = true
  for hour in start..start + length {
    if not offered.any(((first, count)) => first <= hour < first + count) { is_offered = false }
  }

  joined = merged(offered.map(((first, count)) => hours(first, count)))
  expect joined.any(span => span.contains(hours(start, length))) == is_offered
}
