// What's on the tray at one moment, and the order to paint it in.
import ../rules/heap { Heap }
import ../rules/room { Room }
import ../rules/spot { Spot }
import ./camera { Camera, Point }
import ./space { Vector, center_of }

pub data Fruit { room: Room, at: Spot }

pub type Shape = orange(Fruit) | door(Spot, Spot)

pub data Piece { shape: Shape, center: Vector }

pub fn at_rest(heap: Heap) -> List<Piece> {
  var pieces = List<Piece>()
  for at, room in heap.rooms {
    center = center_of(at, heap.side)
    pieces.push(Piece { shape: :orange(Fruit { room, at }), center })

    // Each door is added just once, by the newer of its rooms.
    for other in heap.doors(at).filter(it => heap.rooms[it].number < room.number) {
      doorway = center.toward(center_of(other, heap.side), 0.5)
      pieces.push(Piece { shape: :door(at, other), center: doorway })
    }
  }

  pieces
}

pub fn back_to_front(pieces: [Piece], camera: Camera) -> List<(Shape, Point)> {
  pieces.map(piece => (piece.shape, camera.project(piece.center))).sorted_by(it => it.1.depth)
}
