// One whole frame.
import browser
import ../rules/cheer { Change }
import ../rules/spot { Spot }
import ../scene/bubbles
import ../scene/camera { Camera, Point }
import ../scene/layout { Fruit, Hand, Piece, Shape }
import ../scene/space { center_of, outward }
import ../townsfolk
import ./brush { Pen, around, disc }
import ./door
import ./festival
import ./hand
import ./market
import ./marks
import ./mouse { Mouse }
import ./orange
import ./tray

pub data Picture {
  width: F64,
  height: F64,
  camera: Camera,
  side: Int,
  pieces: List<Piece>,
  chute: List<Spot>,
  popups: List<Change>,
  popup_age: F64,
  focus: Spot?,
  is_finished: Bool,
  hour: F64,
  seconds: F64,
}

pub fn Picture.paint(self, pen: Pen) {
  pen.line_cap = :round
  pen.line_join = :round
  market.street(pen, @width, @height, @hour)
  tray.paint(pen, @camera, @side)
  market.dusk(pen, @width, @height, @hour)
  if @is_finished { festival.fireworks(pen, @width, @height, @seconds) }

  @paint_shadows(pen)
  if @camera.shows_inside() { @paint_passages(pen) }
  for (shape, point) in layout.back_to_front(@pieces, @camera) { @paint_shape(pen, shape, point) }
  @paint_polish_bubbles(pen)
  @paint_arrows(pen)
  @paint_polisher(pen)
  @paint_popups(pen)

  market.awning(pen, @width, @height, @hour)
  if @is_finished {
    top = @point_of(Spot(0, 0, @side - 1))
    around(pen, top, @camera.orange_radius(), () => festival.flag(pen, @seconds))
  }
}

fn Picture.point_of(self, at: Spot) -> Point { @camera.project(center_of(at, @side)) }

fn Picture.paint_shadows(self, pen: Pen) {
  tray.lying_flat(pen, @camera, 0.0, () => {
    for piece in @pieces {
      if piece.shape is :orange(fruit) and piece.center.z < 1.5 {
        radius = 1.07 * fruit.radius(@camera) / @camera.scale
        disc(pen, piece.center.x, piece.center.y, radius, "#3a170559")
      }
    }
  })
}

fn Picture.paint_shape(self, pen: Pen, shape: Shape, point: Point) {
  match shape {
    :orange(fruit) => around(pen, point, fruit.radius(@camera), () => @paint_fruit(pen, fruit))
    :door(a, b, is_buried) => if not is_buried and not @camera.shows_inside() {
      door.paint(pen, @camera, @point_of(a), @point_of(b))
    }
    :hand(arm) => @paint_hand(pen, arm, point)
    :dimple_bubble(_, gain) => {
      around(pen, point, @camera.bubble_radius(), () => marks.dimple_bubble(pen, gain, @seconds))
    }
    // These are painted over the whole heap.
    :polish_bubble(_, _) | :polisher(_, _) => {}
    :leaver(room) => {
      mouse = Mouse { number: room.number, seconds: @seconds }
      around(pen, point, 0.26 * @camera.scale, () => mouse.float(pen))
    }
  }
}

fn Picture.paint_fruit(self, pen: Pen, fruit: Fruit) {
  // A buried orange shows only through chinks, so it's left in shadow. That saves time too.
  if fruit.is_buried and not @camera.shows_inside() { return disc(pen, 0.0, 0.0, 1.0, "#96400c") }

  if fruit.at == @focus { disc(pen, 0.0, 0.0, 1.09, "#ffffff") }
  if fruit.is_trial { pen.global_alpha = 0.8 }
  if @is_faded(fruit.at) { pen.global_alpha = 0.25 }
  pen.rotate(fruit.spin)
  orange.paint(pen, fruit.room, @camera.angle, @seconds)
  if @chute.find(fruit.at) is some(position) { marks.ring(pen, position == 0, @seconds) }
  if fruit.is_polished { orange.gleam(pen, @seconds) }
  if @camera.shows_inside() and fruit.room.kind != :hall { marks.worth(pen, fruit.cheer) }
}

// While the player peeks at one room, all but it and its neighbors fade.
fn Picture.is_faded(self, at: Spot) -> Bool {
  @camera.shows_inside()
    and @focus is some(chosen)
    and at != chosen
    and not chosen.neighbors().has(at)
}

fn Picture.paint_passages(self, pen: Pen) {
  for number, piece in @pieces {
    :door(a, b, _) = piece.shape else continue
    (from, to) = (@point_of(a), @point_of(b))
    if a == @focus or b == @focus {
      door.busy_passage(pen, @camera, from, to, Mouse { number, seconds: @seconds })
    } else {
      door.passage(pen, @camera, from, to)
    }
  }
}

fn Picture.paint_polish_bubbles(self, pen: Pen) {
  for bubble in reverse bubbles.polishes_showing(@pieces, @camera, @focus) {
    around(pen, bubble.center, @camera.bubble_radius(), () => {
      marks.polish_bubble(
        pen,
        bubble.gain,
        bubble.shows_through_heap,
        is_tried: bubble.at == @focus,
      )
    })
  }
}

fn Picture.paint_polisher(self, pen: Pen) {
  for piece in @pieces {
    :polisher(size, seconds) = piece.shape else continue
    point = @camera.project(piece.center)
    around(pen, point, max(@camera.orange_radius(), 26.0), () => {
      // It stands on the side that the hand doesn't come from.
      if point.x < @camera.origin.x { pen.scale(-1, 1) }
      Mouse { number: 1, seconds }.rub(pen, size)
    })
  }
}

fn Picture.paint_arrows(self, pen: Pen) {
  sold = @chute.first() else return
  are_behind = @camera.project(outward(sold, @side)).depth < -0.3
  avoided = bubbles.showing(@pieces, @camera, @focus)
  marks.arrows(pen, @chute.map(at => @point_of(at)), @camera.arrow_size(), are_behind, avoided)
}

fn Picture.paint_popups(self, pen: Pen) {
  size = 0.55 * @camera.bubble_radius()
  for change in @popups {
    around(pen, @point_of(change.at), size, () => marks.popup(pen, change.by, @popup_age))
  }
}

fn Picture.paint_hand(self, pen: Pen, arm: Hand, point: Point) {
  // The arm is swung toward the nearer side of the screen, where it hides less of the table.
  shoulder = @camera.project(arm.reach)
  (across, down) = (shoulder.x - @camera.origin.x, shoulder.y - @camera.origin.y)
  direction = down.atan2(1.8 * across)
  gap = if arm.is_holding { 0.0 } else { layout.pointing_distance }
  wanted = Point { x: point.x - gap * across, y: point.y - gap * down }
  around(pen, wanted, @camera.orange_radius(), () => {
    hand.paint(pen, townsfolk.of(arm.shopper), direction, arm.is_holding, @seconds)
  })
}
