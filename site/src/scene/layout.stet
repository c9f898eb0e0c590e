// What's on the tray at one moment, and the order to paint it in.
import ../rules/cheer
import ../rules/game { Game, Shopper }
import ../rules/heap { Heap }
import ../rules/room { Room }
import ../rules/spot { Spot }
import ./camera { Camera, Point }
import ./space { Vector, center_of, outward }

// A trial orange is one that the player is holding over a dimple.
pub data Fruit {
  room: Room,
  at: Spot,
  cheer: Int,
  is_buried: Bool,
  is_trial: Bool,
  is_polished: Bool,
  spin: F64 = 0.0,
}

// When the heap is spread out, the halls shrink further, to keep out of the way.
pub fn Fruit.radius(self, camera: Camera) -> F64 {
  // A trial orange hides all that its bubble's disc did, or another's could come up under the
  // pointer.
  if @is_trial { return max(camera.orange_radius(), camera.disc_radius()) }
  camera.orange_radius() * (if @room.kind == :hall { 1.0 - 0.42 * camera.spread } else { 1.0 })
}

// `reach` points from the orange that the shopper wants toward the shopper.
pub data Hand { shopper: Shopper, reach: Vector, is_holding: Bool = false }

pub type Shape =
  | orange(Fruit)
  | door(a: Spot, b: Spot, is_buried: Bool)
  | dimple_bubble(at: Spot, gain: Int)
  | polish_bubble(at: Spot, gain: Int)
  | hand(Hand)
  | leaver(Room)
  | polisher(size: F64, seconds: F64)

pub data Piece { shape: Shape, center: Vector }

pub fn at_rest(heap: Heap, trial: Spot? = none, polished: Spot? = none) -> List<Piece> {
  var pieces = List<Piece>()
  for at, room in heap.rooms {
    center = center_of(at, heap.side)
    fruit = Fruit {
      room,
      at,
      cheer: cheer.of_room(heap, at),
      is_buried: cheer.is_buried(heap, at),
      is_trial: at == trial,
      is_polished: at == polished,
    }

    pieces.push(Piece { shape: :orange(fruit), center })

    // Each door is added just once, by the newer of its rooms.
    for other in heap.doors(at).filter(it => heap.rooms[it].number < room.number) {
      doorway = center.toward(center_of(other, heap.side), 0.5)
      is_buried = fruit.is_buried or cheer.is_buried(heap, other)
      pieces.push(Piece { shape: :door(at, other, is_buried), center: doorway })
    }
  }

  pieces
}

pub fn pointing_hand(game: Game) -> List<Piece> {
  shopper = game.shopper else return []
  side = game.heap.side
  [hand_at(shopper, center_of(shopper.target, side), outward(shopper.target, side))]
}

// A pointing hand's center is this far from what it points at.
pub const pointing_distance = 2.5

pub fn hand_at(shopper: Shopper, wanted: Vector, reach: Vector) -> Piece {
  Piece { shape: :hand(Hand { shopper, reach }), center: wanted + reach * pointing_distance }
}

// Those that are equally near go from left to right, so that trying a room doesn't reorder them.
pub fn back_to_front(pieces: [Piece], camera: Camera) -> List<(Shape, Point)> {
  pieces
    .map(piece => (piece.shape, camera.project(piece.center)))
    .sorted_by(it => (it.1.depth, it.1.x))
}

// Whether an orange is painted over this point.
pub fn is_hidden(pieces: [Piece], camera: Camera, point: Point) -> Bool {
  pieces.any(piece => {
    :orange(fruit) = piece.shape else return false
    center = camera.project(piece.center)
    center.depth > point.depth and center.distance_to(point) <= fruit.radius(camera)
  })
}
