import ../rules/spot { pyramid }
import ./space { center_of }

test "oranges are drawn two radii apart exactly when they're neighbors" {
  for a in pyramid(4) {
    for b in pyramid(4) {
      gap = (center_of(a, 4) - center_of(b, 4)).length()
      expect gap.is_near(2.0, 0.000001) == a.neighbors().has(b)
    }
  }
}

test "the whole pyramid is in view from any angle, on any screen" {
  side = each(4, 5, 6)
  (width, height) = each((340.0, 380.0), (1500.0, 500.0))
  camera =
    Camera(Angle { yaw: F64(each(0..8)) * 0.4, pitch: each(0.15, 0.5, 1.2) }, side, width, height)
  radius = camera.orange_radius()
  for at in pyramid(side) {
    point = camera.project(center_of(at, side))
    expect radius <= point.x <= width - radius and radius <= point.y <= height - radius
  }
}
