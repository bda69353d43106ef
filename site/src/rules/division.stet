// Divides a line of columns or rows into groups of neighbors, either evenly or at typed seams.
import ./seams { Seam, has_seam_at }
import ./wall { Columns, max_columns }

// Neighboring columns or rows, from `start` up to but not including `end`.
pub data Span { start: Int, end: Int }

pub fn Span.size(self) -> Int { @end - @start }
pub fn Span.has(self, place: Int) -> Bool { @start <= place < @end }

// Whether each of 0 up to `total` is in exactly one of the spans, and nothing else is in any.
pub spec fn cover_once(spans: [Span], total: Int) -> Bool {
  every place: Int {
    spans.count(span => span.has(place)) == if 0 <= place < total { 1 } else { 0 }
  }
}

// Divides some columns or rows into groups of at most `most`.
pub fn divide(total: Columns, most: Int, least_groups: Int = 1) -> List<Span> {
  require most >= 1
  claim cover_once(result, total)
  claim every span in result { 0 <= span.start < span.end <= total and span.size() <= most }

  // There are as many as were asked for, if there can be, and more only if fewer wouldn't fit.
  claim result.size >= min(least_groups, total)
  claim result.size <= least_groups or (result.size - 1) * most < total

  // They're in order, and differ by one at most, with the larger ones first.
  claim every i in 1..result.size { result[i].start == result[i - 1].end }
  claim every later in 0..result.size {
    every earlier in 0..later { 0 <= result[earlier].size() - result[later].size() <= 1 }
  }

  groups = min(max(total.ceil_div(most), least_groups), total)
  (smaller, larger_groups) = (total / groups, total % groups)
  var spans = List<Span>(), start = 0
  for group in 0..groups {
    invariant start == group * smaller + min(group, larger_groups) and cover_once(spans, start)
    invariant every i, span in spans {
      span.size() == smaller + if i < larger_groups { 1 } else { 0 }
    }

    end = start + smaller + if group < larger_groups { 1 } else { 0 }
    spans.push(Span { start, end })
    start = end
  }

  spans
}

// Any typed seams replace the even division.
pub fn divide_columns(total: Columns, most: Int, least_groups: Int, seams: [Seam]) -> List<Span> {
  require most >= 1
  claim cover_once(result, total)
  claim every span in result { 0 <= span.start < span.end <= total and span.size() <= most }
  claim if not seams.is_empty() {
    every span in result { keeps_to(span, seams, total, most) }
  }

  if seams.is_empty() { divide(total, most, least_groups) } else { divide_at(seams, total, most) }
}

// No typed seam runs through these columns. And they don't end inside any part of the wall, from
// one typed seam or end to another, that has at most `most` columns.
pub spec fn keeps_to(span: Span, seams: [Seam], total: Int, most: Int) -> Bool {
  (every seam in seams { seam <= span.start or span.end <= seam })
    and (has_seam_at(seams, span.end) or every left in 0..span.end {
      every right in span.end + 1..=total {
        if (left == 0 or has_seam_at(seams, left))
            and (right == total or has_seam_at(seams, right)) {
          right - left > most
        }
      }
    })
}

// Cuts the columns at each typed seam. A part that's still wider than `most` is divided evenly,
// since no input could carry it.
fn divide_at(seams: [Seam], total: Columns, most: Int) -> List<Span> {
  require most >= 1
  claim cover_once(result, total)
  claim every span in result { 0 <= span.start < span.end <= total and span.size() <= most }
  claim every span in result { keeps_to(span, seams, total, most) }

  var spans = List<Span>(), start = 0
  for end in 1..=total {
    invariant 0 <= start < end and cover_once(spans, start) and (end <= total or start == total)
    invariant every seam in seams { seam <= start or end <= seam }

    if end < total and not seams.has(end) { continue }
    spans.append(divide_part(Span { start, end }, most))
    start = end
  }

  spans
}

fn divide_part(part: Span, most: Int) -> List<Span> {
  proved require 0 <= part.start < part.end <= max_columns and most >= 1
  claim every place: Int {
    result.count(span => span.has(place)) == if part.has(place) { 1 } else { 0 }
  }

  claim every span in result {
    part.start <= span.start < span.end <= part.end and span.size() <= most
  }

  claim every span in result { part.size() > most or span.end == part.end }

  groups = divide(part.size(), most)
  prove part.size() > most or groups.size == 1
  prove part.size() > most or groups[0].has(part.size() - 1)
  var spans = List<Span>()
  for done, group in groups {
    invariant every place: Int {
      spans.count(span => span.has(place))
        == groups[..done].count(it => part.start + it.start <= place < part.start + it.end)
    }

    spans.push(Span { start: part.start + group.start, end: part.start + group.end })
  }

  prove every place in part.start..part.end { spans.count(span => span.has(place)) == 1 } by {
    offset = place - part.start
    prove groups.count(it => it.has(offset)) == 1
  }

  spans
}
