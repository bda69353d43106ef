// Reads a stroke as a few straights and arcs. It's read as a whole, since any short piece of a
// gentle arc would pass for a straight. Lengths are in meters.
import ./curve
import ./geometry { Point }
import ./sums { Sums }

// A stroke is read at evenly spaced points, which are further apart if it's long.
const least_spacing = 0.1
const most_steps = 250

// A short straight may stray less than a long one, or a short arc would be flattened.
const stray_per_meter = 0.02

// A reading's miss is its squared distance from the stroke, summed along the stroke. Each of these
// is the miss that one more straight has to save, from a coarse reading down to a fine one, as
// meters of stroke that are at the limit.
const prices = [4.0, 1.2, 0.4, 0.1]

// A finer reading may only be following the hand's wobble. So it's believed if each straight that
// it adds divides the miss by this.
const worthwhile_gain = 2.25

// This share of the finest reading's miss is taken to be jitter, which no reading is blamed for.
const jitter_share = 0.7

// An arc may stray this many times the limit, since the three points that it's held to wobble too.
const arc_leeway = 1.25

// An arc can fit more than a straight can, so it counts for more.
table Form | weight: F64 {
  straight | 1.0
  arc      | 1.5
}

// A straight has two points, on the line that fits it best. An arc has many, on the stroke itself.
pub data Stretch { points: List<Point>, is_straight: Bool }

// Where a stretch ends, and what it's read as.
data Boundary { at: Int, form: Form }

data Reading { boundaries: List<Boundary> = [], miss: F64 = 0.0, weight: F64 = 0.0 }

// A stretch is straight if it keeps within `limit` of the line that fits it best, or within its
// allowance if it's short.
pub fn of(stroke: [Point], limit: F64) -> List<Stretch> {
  length = curve.length(stroke)
  steps = (length / least_spacing).round().to_int_clamped(1, most_steps)
  points = curve.stations(stroke, 0.0, length / F64(steps), steps + 1)
  boundaries = best_reading(points, length / F64(steps), limit).boundaries

  var stretches = List<Stretch>(), first = 0
  for next in boundaries {
    if next.at <= first { continue }

    // A wobbly straight may have been cut into several stretches.
    longest = boundaries.last_where(
      boundary => boundary.at > first and keeps_to_line(points[first..=boundary.at], limit)
    )
    last = longest?.at else next.at
    is_straight = longest is not none or next.form == :straight
    part = points[first..=last]
    stretches.push(Stretch {
      points: if is_straight { line_along(part) } else { part.list() },
      is_straight,
    })

    first = last
  }

  stretches
}

fn allowance(length: F64, limit: F64) -> F64 { min(length * stray_per_meter, limit) }

fn keeps_to_line(points: [Point], limit: F64) -> Bool {
  line = line_along(points)
  curve.stray(points, line) <= allowance(curve.length(line), limit)
}

// The ends of the line that fits the points. Those near the ends don't count, since a hand has
// often begun to turn the corner there.
fn line_along(points: [Point]) -> List<Point> {
  var middle = Sums()
  for point in points[points.size / 8..points.size - points.size / 8] { middle.add(point) }
  (mean, way) = (middle.mean(), middle.direction())
  [points[0], points[points.size - 1]].map(end => mean + way * (end - mean).dot(way))
}

fn best_reading(points: [Point], spacing: F64, limit: F64) -> Reading {
  misses = List.filled_by(points.size, last => misses_up_to(points[..=last], spacing, limit))
  var readings = prices.map(price => cheapest(misses, price * limit * limit))
  jitter = jitter_share * readings[readings.size - 1].miss

  // Once a reading is within a fifteenth of the limit, there's little left to gain.
  negligible = (limit / 15.0).powi(2) * spacing * F64(points.size)
  readings.sort_by(
    reading => (reading.miss - jitter + negligible).ln() + reading.weight * worthwhile_gain.ln()
  )

  // Evenly spaced corners can pass for one arc, until that's held against the stroke.
  readings.remove(readings.find_where(reading => reading.has_true_arcs(points, limit)) else 0)
}

// Whether each arc keeps near the circle through its ends and its middle.
fn Reading.has_true_arcs(self, points: [Point], limit: F64) -> Bool {
  var first = 0
  for boundary in @boundaries {
    part = points[first..=boundary.at]
    arc = curve.through([part[0], part[part.size / 2], part[part.size - 1]])
    if boundary.form == :arc and curve.stray(part, arc) > arc_leeway * limit { return false }
    first = boundary.at
  }

  true
}

// How badly a straight and an arc would miss a stretch.
data Misses { straight: F64, arc: F64 }

// The misses from each earlier point to the last one.
fn misses_up_to(points: [Point], spacing: F64, limit: F64) -> List<Misses> {
  var misses = List<Misses>(), stretch = Sums()
  stretch.add(Point {})
  for first in reverse 0..points.size - 1 {
    stretch.add(points[first] - points[points.size - 1])
    (line, circle) = (stretch.line_miss(), stretch.circle_miss())

    // An arc's mean squared distance from its line is a fifth of the square of its greatest.
    count = F64(points.size - first)
    is_bowed = 5.0 * (line - circle) / count > allowance((count - 1.0) * spacing, limit).powi(2)
    misses.push(Misses {
      straight: line * spacing,
      arc: if is_bowed { circle * spacing } else { F64.infinity() },
    })
  }

  misses.reversed()
}

// The reading whose miss and price add up to the least. The best one up to each point is the best
// one up to some earlier point, and one more stretch.
fn cheapest(misses: [List<Misses>], price: F64) -> Reading {
  var best: List<Reading> = [Reading {}]
  for last in 1..misses.size {
    var least_cost = F64.infinity(), start = 0, chosen = Form.straight
    for first, stretch in misses[last] {
      for form in Form.all {
        cost = best[first].miss + stretch.of(form) + (best[first].weight + form.weight) * price
        if cost < least_cost { (least_cost, start, chosen) = (cost, first, form) }
      }
    }

    best.push(Reading {
      boundaries: best[start].boundaries + [Boundary { at: last, form: chosen }],
      miss: best[start].miss + misses[last][start].of(chosen),
      weight: best[start].weight + chosen.weight,
    })
  }

  best[best.size - 1]
}

fn Misses.of(self, form: Form) -> F64 {
  if form == :straight { @straight } else { @arc }
}
