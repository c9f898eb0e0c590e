import math { pi }
import ../rules/samples { random_day }
import ../rules/stall { Stall }
import ./camera { Camera }
import ./space { center_of }

// The corners of an arrow as it's painted, and points along its edges, in units of its size.
const arrow_outline = [(-1.3, 0.0), (-1.3, 0.9), (-0.4, 0.9), (0.5, 1.55), (1.4, 0.78), (2.3, 0.0)]

test "from every side, each arrow's digit is on a phone's picture, and clear of the others and of the bubbles" {
  set_time_limit(5m)
  is_choosing_polish = each(false, true)
  for played in random_day(each(Stall.barrow, Stall.square, Stall.arcade), each(1..=3)) {
    (side, chute) = (played.before.heap.side, played.settled.chute())

    // With no oranges to hide them, every bubble is in the way.
    offers = if is_choosing_polish {
      bubbles.for_polishes(played.before)
    } else {
      bubbles.for_dimples(played.before, 0)
    }

    for step in 0..16 {
      // At 45 degrees, a straight line of fruit is seen exactly end on.
      for pitch in [0.15, 0.5, pi / 4.0, 1.2] {
        view = Camera(camera.Angle { yaw: F64(step) * pi / 8.0, pitch }, side, 320.0, 294.0)
        (centers, size) = (chute.map(at => view.project(center_of(at, side))), view.arrow_size())
        avoided = bubbles.showing(offers, view, none)
        placed = middles(centers, size, avoided)
        expect placed.size == max(chute.size - 1, 0)
        for i, middle in placed {
          expect 8.0 < middle.x < 312.0 and 36.0 < middle.y < 286.0
          expect placed[..i].all(it => (it.x - middle.x).hypot(it.y - middle.y) >= 16.0)

          // The widest number reaches 9 pixels from its center.
          way = (centers[i].y - centers[i + 1].y).atan2(centers[i].x - centers[i + 1].x)
          for bubble in avoided.filter(it => it.center.distance_to(middle) < 30.0) {
            for (along, out) in arrow_outline {
              edges = [-out, out].map(
                it => middle.moved(way, along * size).moved(way + pi / 2.0, it * size)
              )
              expect edges.all(it => it.distance_to(bubble.center) > 9.5)
            }
          }
        }
      }
    }
  }
}
