// One whole frame.
import browser
import ../rules/spot { Spot }
import ../scene/camera { Camera, Point }
import ../scene/layout { Fruit, Hand, Piece }
import ./brush { Pen, disc, placed }
import ../scene/space { center_of }
import ./door
import ../townsfolk
import ./festival
import ./hand
import ./market
import ./marks
import ./mouse { Mouse }
import ./orange
import ./tray

pub data Picture {
  width: F64,
  height: F64,
  camera: Camera,
  side: Int,
  pieces: List<Piece>,
  chute: List<Spot>,
  is_finished: Bool,
  hour: F64,
  seconds: F64,
}

pub fn Picture.paint(self, pen: Pen) {
  pen.line_cap = :round
  pen.line_join = :round
  market.street(pen, @width, @height, @hour)
  if @is_finished { festival.fireworks(pen, @width, @height, @seconds) }
  tray.paint(pen, @camera, @side)
  market.dusk(pen, @width, @height, @hour)
  @paint_shadows(pen)
  for (shape, point) in layout.back_to_front(@pieces, @camera) {
    match shape {
      :orange(fruit) => @paint_fruit(pen, fruit, point)
      :dimple(_, gain) => placed(
        pen,
        point.x,
        point.y,
        @camera.marker_radius(),
        () => marks.dimple(pen, gain, @seconds),
      )
      :hand(arm) => @paint_hand(pen, arm, point)
      :leaver(room) => placed(
        pen,
        point.x,
        point.y,
        0.26 * @camera.scale,
        () => Mouse { number: room.number, seconds: @seconds }.float(pen),
      )
      :door(from, to) => door.paint(pen, @camera, @point_of(from), @point_of(to))
    }
  }

  marks.chute(pen, @chute.map(at => @point_of(at)), @camera.orange_radius(), @seconds)
  market.awning(pen, @width, @height, @hour)
  if @is_finished {
    top = @point_of(Spot(0, 0, @side - 1))
    placed(pen, top.x, top.y, @camera.orange_radius(), () => festival.flag(pen, @seconds))
  }
}

fn Picture.point_of(self, at: Spot) -> Point { @camera.project(center_of(at, @side)) }

fn Picture.paint_shadows(self, pen: Pen) {
  tray.lying_flat(pen, @camera, 0.0, () => {
    for piece in @pieces {
      if piece.shape is :orange(_) and piece.center.z < 1.5 {
        disc(pen, piece.center.x, piece.center.y, 1.02, "#3a170559")
      }
    }
  })
}

fn Picture.paint_hand(self, pen: Pen, arm: Hand, point: Point) {
  // The arm is swung toward the nearer side of the screen, where it hides less of the table.
  shoulder = @camera.project(arm.reach)
  direction = (shoulder.y - @camera.origin.y).atan2(1.8 * (shoulder.x - @camera.origin.x))
  placed(pen, point.x, point.y, @camera.orange_radius(), () => {
    hand.paint(pen, townsfolk.of(arm.shopper), direction, arm.is_holding, @seconds)
  })
}

fn Picture.paint_fruit(self, pen: Pen, fruit: Fruit, point: Point) {
  placed(pen, point.x, point.y, @camera.orange_radius(), () => {
    if fruit.is_trial {
      marks.dashed_ring(pen, 1.09, 0.07, "#ffffff", @seconds)
      pen.global_alpha = 0.85
    }

    pen.rotate(fruit.spin)
    orange.paint(pen, fruit.room, @camera.angle, @seconds)
  })
}
