// Where a sale's numbered arrows go.
import math { tau }
import ./bubbles { Bubble }
import ./camera { Point }

// Where to paint an arrow of this size between each of these points and the next. Seen end on, a
// line's arrows would pile up, so each slides along it until its digit is clear of the others. One
// that would then cover a bubble's disc steps aside.
pub fn middles(centers: [Point], size: F64, avoided: [Bubble]) -> List<Point> {
  var placed = List<Point>()
  for i in 1..centers.size {
    (low, high, top) = (centers[i - 1], centers[i], centers[centers.size - 1])
    way = (top.y - centers[0].y).atan2(top.x - centers[0].x)
    var middle = Point { x: (low.x + high.x) / 2.0, y: (low.y + high.y) / 2.0 }
    while crowds(middle, size, placed) { middle = middle.moved(way, 1.0) }

    heading = (low.y - high.y).atan2(low.x - high.x)
    clear = nearest_where(middle, size / 4.0, it => {
      not crowds(it, size, placed) and not covers(it, heading, size, avoided)
    })

    placed.push(clear)
  }

  placed
}

fn crowds(middle: Point, size: F64, others: [Point]) -> Bool {
  others.any(other => other.distance_to(middle) < 2.0 * size)
}

// An arrow is roughly a circle with a tip.
fn covers(middle: Point, heading: F64, size: F64, avoided: [Bubble]) -> Bool {
  tip = middle.moved(heading, 2.3 * size)
  avoided.any(
    it => min(it.center.distance_to(middle) - 1.5 * size, it.center.distance_to(tip))
      < it.disc_radius
  )
}

// Looks in wider and wider rings, which are `step` apart.
fn nearest_where(start: Point, step: F64, suits: fn(Point) -> Bool) -> Point {
  var distance = 0.0
  loop {
    for spoke in 0..16 {
      point = start.moved(tau * F64(spoke) / 16.0, distance)
      if suits(point) { return point }
    }

    distance += step
  }
}
