// These read the doors back from the canvas. They find which rooms touch by measuring, and don't
// ask the rules or the layout.
import test_tabs { BrowserTab, TestColor, wait }
import ../playing { camera_of, canvas, color_at, hover, open_market, point_of, saved_diary }
import ../rules/game { Game }
import ../rules/old_saves { arcade_day, barrow_day, square_day }
import ../rules/spot { Spot, pyramid }
import ../scene/camera { Angle }
import ../scene/space { center_of }

with test_tabs

// The game on a tab's canvas, and the camera that it's seen by.
data Sight { game: Game, camera: Camera }

fn Sight.new(tab: BrowserTab, angle: Angle = Angle {}) -> Sight {
  Sight { game: saved_diary(tab).replay(), camera: camera_of(tab, angle) }
}

fn Sight.point_of(self, at: Spot) -> Point { @camera.project(center_of(at, @game.heap.side)) }

// Two places in the pyramid, which may be empty, and where their centers are on the canvas.
data Pair { spots: List<Spot>, far: Point, near: Point, has_door: Bool }

// Every two places whose centers are at most this many radii apart.
fn Sight.pairs(self, within: F64) -> List<Pair> {
  heap = @game.heap
  spots = pyramid(heap.side).sorted_by(at => @point_of(at).depth)
  var pairs = List<Pair>()
  for i, a in spots {
    for b in spots[i + 1..] {
      gap = (center_of(a, heap.side) - center_of(b, heap.side)).length() - 0.001
      if gap > within { continue }
      has_door = gap <= 2.0 and heap.has(a) and heap.has(b)
      pairs.push(Pair { spots: [a, b], far: @point_of(a), near: @point_of(b), has_door })
    }
  }

  pairs
}

fn Pair.along(self, share: F64) -> Point {
  Point {
    x: @far.x + share * (@near.x - @far.x),
    y: @far.y + share * (@near.y - @far.y),
    depth: @far.depth + share * (@near.depth - @far.depth),
  }
}

// Where the farther orange's rind meets the nearer one's. Oranges are drawn a little small.
fn Pair.doorway(self) -> Point { @along(0.465) }

// Whether an orange, a leaf, a dimple's bubble or the preview may be in front of this point.
fn Sight.hides(self, point: Point) -> Bool {
  (heap, radius) = (@game.heap, @camera.orange_radius())
  for at in heap.rooms.keys() + heap.dimples() {
    center = @point_of(at)
    if center.depth < point.depth { continue }
    if center.distance_to(point) < radius + 2.0 { return true }
    has_leaf = heap.rooms.get(at) is some(room) and room.number % 3 == 0
    stalk = Point { x: center.x, y: center.y - 0.9 * radius }
    if has_leaf and stalk.distance_to(point) < 0.6 * radius { return true }
  }

  @game.chute().any(at => @point_of(at).distance_to(point) < 1.3 * radius)
}

fn shows_lamplight(tab: BrowserTab, point: Point) -> Bool {
  color_at(tab, point.x, point.y) == "#ffe98f"
}

test "a door is painted where two rooms touch, and not where one of them is missing" {
  set_time_limit(3m)
  (save, turns) = each((barrow_day, 12), (square_day, 20), (arcade_day, 40))
  tab = open_market(saved: save.text(turns: turns))
  sight = Sight(tab)
  in_view = sight.pairs(2.0).filter(pair => not sight.hides(pair.doorway()))
  expect in_view.count(pair => pair.has_door) >= 5
  expect in_view.count(pair => not pair.has_door) >= 5
  expect in_view.filter(pair => shows_lamplight(tab, pair.doorway()) != pair.has_door) == []
}

test "the doors are right from the tray's other three sides too" {
  set_time_limit(3m)
  tab = open_market(saved: square_day.text(turns: 20))
  tab.set_reduced_motion(true)
  for quarter in 1..=3 {
    for _ in 0..2 { tab.press("left") }
    wait(500ms)
    sight = Sight(tab, angle: Angle { yaw: Angle {}.yaw + F64(quarter) * tau / 4.0 })
    in_view = sight.pairs(2.0).filter(pair => not sight.hides(pair.doorway()))
    expect in_view.count(pair => pair.has_door) >= 5
    expect in_view.filter(pair => shows_lamplight(tab, pair.doorway()) != pair.has_door) == []
  }
}

fn peek_at(saved_text: Str) -> BrowserTab {
  tab = open_market(saved: saved_text)
  tab.set_reduced_motion(true)
  tab.click("Peek inside")
  wait(500ms)
  tab
}

// How far a point is from the line between the pair.
fn Pair.distance_to(self, point: Point) -> F64 {
  reach = (point.x - @far.x) * (@near.x - @far.x) + (point.y - @far.y) * (@near.y - @far.y)
  point.distance_to(@along((reach / @far.distance_to(@near).powi(2)).clamp(0.0, 1.0)))
}

// The points between a pair that are clear of the rooms, their tags and all the other passages.
fn Sight.clear_points(self, pair: Pair, passages: [Pair]) -> List<Point> {
  heap = @game.heap
  radius = @camera.orange_radius()
  [0.5, 0.4, 0.6, 0.3, 0.7].map(share => pair.along(share)).filter(point => {
    for at in heap.rooms.keys() + heap.dimples() {
      center = @point_of(at)
      tag = Point { x: center.x + 0.75 * radius, y: center.y + 0.7 * radius }
      if center.distance_to(point) < radius + 5.0 or tag.distance_to(point) < 0.46 * radius + 5.0 {
        return false
      }
    }

    passages.all(other => other == pair or other.distance_to(point) > 8.0)
      and @game.chute().all(at => @point_of(at).distance_to(point) > 3.0 * radius)
  })
}

// A passage is a thin line of cream, which lets two fifths of what's behind it show through.
fn is_cream_over(color: TestColor, behind: TestColor) -> Bool {
  [(color.r, 0xff, behind.r), (color.g, 0xed, behind.g), (color.b, 0xc2, behind.b)].all(
    ((seen, cream, under)) => (seen - (3 * cream + 2 * under) / 5).abs() <= 4
  )
}

fn shows_passage(tab: BrowserTab, pair: Pair, point: Point) -> Bool {
  length = pair.far.distance_to(pair.near)
  (across, down) = ((pair.far.y - pair.near.y) / length, (pair.near.x - pair.far.x) / length)
  [left, middle, right] = [-4.0, 0.0, 4.0].map(
    aside => tab.color_at(canvas(), point.x + aside * across, point.y + aside * down)
  ) else panic("three were read")
  is_cream_over(middle, left) or is_cream_over(middle, right)
}

test "peeking shows a passage between rooms that touch, and none between those that nearly do" {
  set_time_limit(3m)
  (save, turns) = each((barrow_day, 0), (barrow_day, 18), (square_day, 33))
  tab = peek_at(save.text(turns: turns))
  sight = Sight(tab)
  pairs = sight.pairs(3.0)
  passages = pairs.filter(pair => pair.has_door)
  var in_view = List<Pair>()
  for pair in pairs {
    points = sight.clear_points(pair, passages)
    if points.is_empty() { continue }
    in_view.push(pair)
    is_shown = points.any(point => shows_passage(tab, pair, point))
    expect (pair.spots, is_shown) == (pair.spots, pair.has_door)
  }

  expect in_view.count(pair => pair.has_door) >= 5
  expect in_view.count(pair => not pair.has_door) >= 5
}

fn is_lit(tab: BrowserTab, point: Point) -> Bool { color_at(tab, point.x, point.y) == "#fff27a" }

test "pointing at a buried room lights its passages, and no others" {
  set_time_limit(3m)
  heart = Spot(1, 1, 1)
  tab = peek_at(barrow_day.text())
  hover(tab, heart)
  sight = Sight(tab)
  passages = sight.pairs(2.0)

  // The other seven of its twelve have rooms painted over them.
  for other in [Spot(2, 1, 0), Spot(2, 2, 0), Spot(2, 1, 1), Spot(0, 0, 2), Spot(0, 1, 2)] {
    pair = passages.first_where(it => it.spots.has(heart) and it.spots.has(other))
      else panic("they touch")

    // Thin passages, faded rooms and a running mouse cover parts of each.
    expect List.filled_by(13, n => pair.along(0.2 + 0.05 * F64(n))).any(point => is_lit(tab, point))
  }

  others = passages.filter(pair => not pair.spots.has(heart))
  points = others.flat_map(pair => sight.clear_points(pair, passages))
  expect points.size >= 10 and not points.any(point => is_lit(tab, point))
}
