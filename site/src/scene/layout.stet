// What's on the tray at one moment, and the order to paint it in.
import math { tau }
import ../rules/cheer
import ../rules/game { Game, Move, Shopper }
import ../rules/heap { Heap }
import ../rules/room { Room }
import ../rules/spot { Spot }
import ./camera { Camera, Point }
import ./space { Vector, center_of, outward }

// A trial orange is one that the player is holding over a dimple.
pub data Fruit {
  room: Room,
  at: Spot,
  cheer: Int,
  is_buried: Bool,
  is_trial: Bool,
  is_polished: Bool,
  spin: F64 = 0.0,
}

// When the heap is spread out, the halls shrink further, to keep out of the way.
pub fn Fruit.radius(self, camera: Camera) -> F64 {
  // A trial orange hides all that its bubble's disc did, or another's could come up under the
  // pointer.
  if @is_trial { return max(camera.orange_radius(), camera.number_radius()) }
  camera.orange_radius() * (if @room.kind == :hall { 1.0 - 0.42 * camera.spread } else { 1.0 })
}

// `reach` points from the orange that the shopper wants toward the shopper.
pub data Hand { shopper: Shopper, reach: Vector, is_holding: Bool = false }

pub type Shape =
  | orange(Fruit)
  | door(a: Spot, b: Spot, is_buried: Bool)
  | dimple(at: Spot, gain: Int)
  | polish(at: Spot, gain: Int)
  | hand(Hand)
  | leaver(Room)
  | polisher(size: F64, seconds: F64)

pub data Piece { shape: Shape, center: Vector }

pub fn at_rest(heap: Heap, trial: Spot? = none, polished: Spot? = none) -> List<Piece> {
  var pieces = List<Piece>()
  for at, room in heap.rooms {
    center = center_of(at, heap.side)
    fruit = Fruit {
      room,
      at,
      cheer: cheer.of_room(heap, at),
      is_buried: cheer.is_buried(heap, at),
      is_trial: at == trial,
      is_polished: at == polished,
    }

    pieces.push(Piece { shape: :orange(fruit), center })

    // Each door is added just once, by the newer of its rooms.
    for other in heap.doors(at).filter(it => heap.rooms[it].number < room.number) {
      doorway = center.toward(center_of(other, heap.side), 0.5)
      is_buried = fruit.is_buried or cheer.is_buried(heap, other)
      pieces.push(Piece { shape: :door(at, other, is_buried), center: doorway })
    }
  }

  pieces
}

// A marker for each dimple, with what the room in this slot of the crate would add there.
pub fn markers(game: Game, slot: Int) -> List<Piece> {
  now = game.cheer()
  game.heap.dimples().filter_map(at => {
    gain = (try game.after_settling(Move { slot, at })).cheer() - now
    Piece { shape: :dimple(at, gain), center: center_of(at, game.heap.side) }
  })
}

// A marker for each orange that can be polished, with how much better its sale would be.
pub fn polish_markers(game: Game) -> List<Piece> {
  game.polishable().filter_map(at => {
    gain = (try game.after_polish(at)).sale_gain_over(game)
    Piece { shape: :polish(at, gain), center: center_of(at, game.heap.side) }
  })
}

pub fn pointing_hand(game: Game) -> List<Piece> {
  shopper = game.shopper else return []
  side = game.heap.side
  [hand_at(shopper, center_of(shopper.target, side), outward(shopper.target, side))]
}

// A pointing hand's center is this far from what it points at.
pub const pointing_distance = 2.5

pub fn hand_at(shopper: Shopper, wanted: Vector, reach: Vector) -> Piece {
  Piece { shape: :hand(Hand { shopper, reach }), center: wanted + reach * pointing_distance }
}

// Those that are equally near go from left to right, so that trying a room doesn't reorder them.
pub fn back_to_front(pieces: [Piece], camera: Camera) -> List<(Shape, Point)> {
  pieces
    .map(piece => (piece.shape, camera.project(piece.center)))
    .sorted_by(it => (it.1.depth, it.1.x))
}

// Whether an orange is painted over this point.
fn is_hidden(pieces: [Piece], camera: Camera, point: Point) -> Bool {
  pieces.any(piece => {
    :orange(fruit) = piece.shape else return false
    center = camera.project(piece.center)
    center.depth > point.depth and center.distance_to(point) <= fruit.radius(camera)
  })
}

pub data Bubble { at: Spot, gain: Int, point: Point, is_behind: Bool }

// Half of the rim is always round the back, so these bubbles show through the heap, as the arrows
// do. One is left out only if it would overlap a nearer one, or the one that's pointed at.
pub fn polish_bubbles(pieces: [Piece], camera: Camera, focus: Spot?) -> List<Bubble> {
  var bubbles = List<Bubble>(), chosen: Bubble? = none
  offers = pieces.filter(it => it.shape is :polish(_, _))
  for (shape, point) in reverse back_to_front(offers, camera) {
    :polish(at, gain) = shape else continue
    bubble = Bubble { at, gain, point, is_behind: is_hidden(pieces, camera, point) }
    if at == focus { chosen = bubble }
    if bubbles.all(it => it.is_clear_of(bubble, camera)) { bubbles.push(bubble) }
  }

  first = chosen else return bubbles
  [first] + bubbles.filter(it => it.is_clear_of(first, camera))
}

// Their edges may just overlap.
fn Bubble.is_clear_of(self, other: Bubble, camera: Camera) -> Bool {
  @point.distance_to(other.point) >= 1.9 * camera.number_radius()
}

// The room or the dimple that shows at this point of the canvas.
pub fn spot_under(pieces: [Piece], camera: Camera, x: F64, y: F64, focus: Spot? = none) -> Spot? {
  for bubble in polish_bubbles(pieces, camera, focus) {
    if bubble.point.distance_to(Point { x, y }) <= camera.number_radius() { return bubble.at }
  }

  // A pale ring never takes a point from a disc.
  reach = if is_on_disc(pieces, camera, x, y) {
    camera.number_radius()
  } else {
    camera.marker_radius()
  }

  for (shape, point) in reverse back_to_front(pieces, camera) {
    distance = (point.x - x).hypot(point.y - y)
    match shape {
      :orange(fruit) if distance <= fruit.radius(camera) => return fruit.at
      // A trial orange replaces a marker, and has to be at least as easy to hit.
      :orange(fruit) if fruit.is_trial and distance <= reach => return fruit.at
      :dimple(at, _) if distance <= reach => return at
      else => {}
    }
  }

  none
}

// Whether a dimple's colored disc would show at this point, if no room were being tried. In Peek
// inside, it can show through a faded orange.
fn is_on_disc(pieces: [Piece], camera: Camera, x: F64, y: F64) -> Bool {
  pieces.any(piece => {
    if not piece.is_over_dimple() { return false }
    center = camera.project(piece.center)
    point = Point { ..center, x, y }
    center.distance_to(point) <= camera.number_radius()
      and (camera.spread > 0.0
        or not is_hidden(pieces.filter(it => not it.is_over_dimple()), camera, point))
  })
}

fn Piece.is_over_dimple(self) -> Bool {
  @shape is :dimple(_, _) or (@shape is :orange(fruit) and fruit.is_trial)
}

// Whether another orange is painted over the center of the one at this spot.
pub fn is_covered(pieces: [Piece], camera: Camera, at: Spot) -> Bool {
  var found: Point? = none
  for (shape, point) in back_to_front(pieces, camera) {
    :orange(fruit) = shape else continue
    if found is some(center) {
      if (point.x - center.x).hypot(point.y - center.y) <= fruit.radius(camera) { return true }
    } else if fruit.at == at {
      found = point
    }
  }

  false
}

pub data Disc { center: Point, radius: F64 }

// The discs of all the bubbles whose number shows, or some of it.
pub fn numbers(pieces: [Piece], camera: Camera, focus: Spot?) -> List<Disc> {
  radius = camera.number_radius()
  var centers = polish_bubbles(pieces, camera, focus).map(it => it.point)
  for piece in pieces.filter(it => it.shape is :dimple(_, _)) {
    center = camera.project(piece.center)
    parts = [-0.7, 0.0, 0.7].map(across => center.moved(0.0, across * radius))
    if parts.any(part => not is_hidden(pieces, camera, part)) { centers.push(center) }
  }

  centers.map(center => Disc { center, radius })
}

// Where to paint an arrow of this size between each of these points and the next. Seen end on, a
// line's arrows would pile up, so each slides along it until its digit is clear of the others. One
// that would then cover a number steps aside.
pub fn arrow_middles(centers: [Point], size: F64, avoided: [Disc]) -> List<Point> {
  var middles = List<Point>()
  for i in 1..centers.size {
    (low, high, top) = (centers[i - 1], centers[i], centers[centers.size - 1])
    way = (top.y - centers[0].y).atan2(top.x - centers[0].x)
    var middle = Point { x: (low.x + high.x) / 2.0, y: (low.y + high.y) / 2.0 }
    while crowds(middle, size, middles) { middle = middle.moved(way, 1.0) }

    heading = (low.y - high.y).atan2(low.x - high.x)
    clear = nearest_where(middle, size / 4.0, it => {
      not crowds(it, size, middles) and not covers(it, heading, size, avoided)
    })

    middles.push(clear)
  }

  middles
}

fn crowds(middle: Point, size: F64, others: [Point]) -> Bool {
  others.any(other => other.distance_to(middle) < 2.0 * size)
}

// An arrow is roughly a circle with a tip.
fn covers(middle: Point, heading: F64, size: F64, discs: [Disc]) -> Bool {
  tip = middle.moved(heading, 2.3 * size)
  discs.any(
    it => min(it.center.distance_to(middle) - 1.5 * size, it.center.distance_to(tip)) < it.radius
  )
}

// Looks in wider and wider rings, which are `step` apart.
fn nearest_where(start: Point, step: F64, suits: fn(Point) -> Bool) -> Point {
  var distance = 0.0
  loop {
    for spoke in 0..16 {
      point = start.moved(tau * F64(spoke) / 16.0, distance)
      if suits(point) { return point }
    }

    distance += step
  }
}
