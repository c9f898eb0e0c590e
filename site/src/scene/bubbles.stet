// A bubble says what a move would gain, with a number on a colored disc. A dimple's bubble has a
// pale ring round its disc, and stands among the oranges, which can hide it. A polish's has no
// ring, and is painted over the whole heap.
import ../rules/game { Game, Turn }
import ../rules/spot { Spot }
import ./camera { Camera, Point }
import ./layout { Piece, back_to_front, is_hidden }
import ./space { center_of }

// One for each dimple, with what the room in this slot of the crate would add there.
pub fn for_dimples(game: Game, slot: Int) -> List<Piece> {
  now = game.cheer()
  game.heap.dimples().filter_map(at => {
    gain = (try game.after_settling(Turn { slot, at })).cheer() - now
    Piece { shape: :dimple_bubble(at, gain), center: center_of(at, game.heap.side) }
  })
}

// One for each orange that can be polished, with how much better its sale would be.
pub fn for_polishes(game: Game) -> List<Piece> {
  game.polishable().filter_map(at => {
    gain = (try game.after_polish(at)).sale_gain_over(game)
    Piece { shape: :polish_bubble(at, gain), center: center_of(at, game.heap.side) }
  })
}

// A bubble of either kind, where it is on the canvas.
pub data Bubble { at: Spot, gain: Int, center: Point, disc_radius: F64, shows_through_heap: Bool }

// All the bubbles whose number shows, or some of it.
pub fn showing(pieces: [Piece], camera: Camera, focus: Spot?) -> List<Bubble> {
  polishes_showing(pieces, camera, focus) + dimples_showing(pieces, camera)
}

fn dimples_showing(pieces: [Piece], camera: Camera) -> List<Bubble> {
  disc_radius = camera.disc_radius()
  pieces.filter_map(piece => {
    :dimple_bubble(at, gain) = piece.shape else return none
    center = camera.project(piece.center)
    parts = [-0.7, 0.0, 0.7].map(across => center.moved(0.0, across * disc_radius))
    if parts.all(part => is_hidden(pieces, camera, part)) { return none }
    Bubble { at, gain, center, disc_radius, shows_through_heap: false }
  })
}

// Half of the rim is always round the back, so these show through the heap, as the arrows do. One
// is left out only if it would overlap a nearer one, or the one that's pointed at. The topmost
// comes first.
pub fn polishes_showing(pieces: [Piece], camera: Camera, focus: Spot?) -> List<Bubble> {
  disc_radius = camera.disc_radius()
  var kept = List<Bubble>(), chosen: Bubble? = none
  offers = pieces.filter(it => it.shape is :polish_bubble(_, _))
  for (shape, center) in reverse back_to_front(offers, camera) {
    :polish_bubble(at, gain) = shape else continue
    shows_through_heap = is_hidden(pieces, camera, center)
    bubble = Bubble { at, gain, center, disc_radius, shows_through_heap }
    if at == focus { chosen = bubble }
    if kept.all(it => it.is_clear_of(bubble)) { kept.push(bubble) }
  }

  first = chosen else return kept
  [first] + kept.filter(it => it.is_clear_of(first))
}

// Their edges may just overlap.
fn Bubble.is_clear_of(self, other: Bubble) -> Bool {
  @center.distance_to(other.center) >= 1.9 * @disc_radius
}
