// What's on the tray at one moment, and the order to paint it in.
import ../rules/game { Game }
import ../rules/room { Room }
import ../rules/spot { Spot }
import ./camera { Camera, Point }
import ./space { Vector, center_of }

pub data Fruit { room: Room, at: Spot }

pub type Shape = orange(Fruit)

pub data Piece { shape: Shape, center: Vector }

pub fn at_rest(game: Game) -> List<Piece> {
  side = game.heap.side
  game.heap.rooms.map((at, room) => Piece {
    shape: :orange(Fruit { room, at }),
    center: center_of(at, side),
  })
}

pub fn back_to_front(pieces: [Piece], camera: Camera) -> List<(Shape, Point)> {
  pieces.map(piece => (piece.shape, camera.project(piece.center))).sorted_by(it => it.1.depth)
}
