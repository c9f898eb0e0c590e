// Which room or dimple a point of the canvas means.
import ../rules/spot { Spot }
import ./bubbles
import ./camera { Camera, Point }
import ./layout { Piece, back_to_front, is_hidden }

// Who wins a point, in order. `focus` is the spot that's already pointed at.
pub fn spot_under(pieces: [Piece], camera: Camera, point: Point, focus: Spot? = none) -> Spot? {
  // A polish's bubble is over everything else.
  for bubble in bubbles.polishes_showing(pieces, camera, focus) {
    if bubble.center.distance_to(point) <= bubble.disc_radius { return bubble.at }
  }

  // Where a dimple's disc shows, no pale ring counts, so the nearest disc or orange wins.
  if shows_dimples_disc(pieces, camera, point) {
    return nearest(pieces, camera, point, camera.disc_radius())
  }

  // Anywhere else, the nearest ring or orange wins.
  nearest(pieces, camera, point, camera.bubble_radius())
}

// Of the oranges and the dimples' bubbles at this point, the one that's nearest to the player. A
// bubble counts as far as `reach` from its center.
fn nearest(pieces: [Piece], camera: Camera, point: Point, reach: F64) -> Spot? {
  for (shape, center) in reverse back_to_front(pieces, camera) {
    distance = center.distance_to(point)
    match shape {
      :orange(fruit) if distance <= fruit.radius(camera) => return fruit.at
      // A trial orange replaces a bubble, and has to be at least as easy to hit.
      :orange(fruit) if fruit.is_trial and distance <= reach => return fruit.at
      :dimple_bubble(at, _) if distance <= reach => return at
      else => {}
    }
  }

  none
}

// The answer is as if no room were being tried, so that trying one doesn't change what a point
// means. In Peek inside, a disc can be read through a faded orange.
fn shows_dimples_disc(pieces: [Piece], camera: Camera, point: Point) -> Bool {
  pieces.any(piece => {
    if not is_over_dimple(piece) { return false }
    center = camera.project(piece.center)
    if center.distance_to(point) > camera.disc_radius() { return false }
    if camera.is_spread() { return true }
    settled = pieces.filter(it => not is_over_dimple(it))
    not is_hidden(settled, camera, Point { ..point, depth: center.depth })
  })
}

fn is_over_dimple(piece: Piece) -> Bool {
  piece.shape is :dimple_bubble(_, _) or (piece.shape is :orange(fruit) and fruit.is_trial)
}
