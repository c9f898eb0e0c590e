import math { pi }
import random
import ../rules/samples { after_plain_moves, full_heap, random_day }
import ../rules/spot { pyramid }
import ../rules/stall { Stall }

test "a pyramid of five has eight doors, each midway between its rooms" {
  doors = at_rest(full_heap(2)).filter(piece => piece.shape is :door(_, _, _))
  expect doors.size == 8
  expect doors[0].center == Vector { x: 0.0, y: -1.0, z: 1.0 }
}

test "all day, two oranges have one door between them if they touch, and none otherwise" {
  for turn in random_day(each(Stall.barrow, Stall.square, Stall.arcade), each(1..=3)) {
    var oranges = Map<Spot, Vector>(), doors = List<(Spot, Spot)>()
    for piece in at_rest(turn.after.heap) {
      if piece.shape is :orange(fruit) { oranges[fruit.at] = piece.center }
      if piece.shape is :door(a, b, _) { doors.extend([(a, b), (b, a)]) }
    }

    var touching = Set<(Spot, Spot)>()
    for a, here in oranges {
      for b, there in oranges {
        if (here - there).length().is_near(2.0, 0.000001) { touching.add((a, b)) }
      }
    }

    expect oranges.keys() == turn.after.heap.rooms.keys()
    expect Set.of(doors) == touching and doors.size == touching.size
  }
}

test "a marker counts what a room does for its neighbors too" {
  // This is the page's first day, which is drawn in playing.tests. Slot 0 has a pantry.
  gains = markers(Game(:barrow, 8), 0).map(piece => piece.shape)
  expect gains == [
    :dimple(Spot(3, 2, 0), 0),
    :dimple(Spot(2, 3, 0), 0),
    :dimple(Spot(3, 3, 0), 0),
    // It feeds two bedrooms, and covers a side of each.
    :dimple(Spot(0, 1, 1), 8),
    // It feeds and covers one bedroom, but takes some of the lookout's sky.
    :dimple(Spot(1, 1, 1), 3),
  ]
}

// The column, the row and the number of each bubble in the opening view, from the worst to the
// best.
fn polish_gains(game: Game) -> List<(Int, Int, Int)> {
  view = Camera(camera.Angle {}, game.heap.side, 912.0, 628.0)
  bubbles = polish_bubbles(at_rest(game.heap) + polish_markers(game), view, none)
  bubbles.map(it => (it.at.column, it.at.row, it.gain)).sorted_by(it => (it.2, it.1, it.0))
}

test "an orange's bubble compares its sale with the present one" {
  expect polish_gains(Game(:barrow, 8))
    == [(1, 3, -5), (0, 2, -1), (0, 0, 0), (1, 0, 0), (2, 0, 0), (3, 0, 0), (0, 1, 0), (0, 3, 1)]
  gains = polish_gains(after_plain_moves(:square, 2, 14))
  expect gains.size == 13 and gains[0] == (4, 3, -18) and gains[12] == (2, 0, 9)
  expect polish_gains(after_plain_moves(:square, 2, 2)).has((4, 3, 11))
}

test "on a phone, a bubble points at its own orange, and one that the keys turn to is shown" {
  game = after_plain_moves(:arcade, 5, 24)
  pieces = at_rest(game.heap) + polish_markers(game)
  expect game.polishable().size == 17
  for at in game.polishable() {
    center = center_of(at, 6)
    for off in [-0.45, 0.0, 0.45] {
      for pitch in [0.15, 0.5, 1.2] {
        view = Camera(camera.Angle { yaw: center.x.atan2(center.y) + off, pitch }, 6, 320.0, 294.0)
        bubbles = polish_bubbles(pieces, view, at)
        expect bubbles.any(it => it.at == at and not it.is_behind)
        expect bubbles.all(
          it => spot_under(pieces, view, it.point.x, it.point.y, focus: at) == it.at
        )
      }
    }
  }
}

test "the pointer finds the orange in front, and not one that it hides" {
  camera = Camera(camera.Angle { yaw: 0.0, pitch: 0.15 }, 2, 800.0, 600.0)
  hidden = camera.project(center_of(Spot(0, 0, 0), 2))
  expect spot_under(at_rest(full_heap(2)), camera, hidden.x, hidden.y) == Spot(0, 1, 0)
}

test "a second tap hits the trial orange wherever the first hit its marker" {
  // When a phone peeks into the largest heap, a marker is larger than an orange.
  view = Camera(camera.Angle {}, 6, 390.0, 360.0, spread: 1.0)
  (game, at) = (Game(:arcade, 1), Spot(5, 5, 0))
  tried = game.after_settling(Move { slot: 0, at }) else panic("that isn't a dimple")
  point = view.project(center_of(at, 6))
  y = point.y + view.marker_radius() - 0.5
  expect spot_under(markers(game, 0), view, point.x, y) == at
  expect spot_under(at_rest(tried.heap, trial: at), view, point.x, y) == at
}

// The oranges and the bubbles, with the first room of the crate being tried here if it can be.
fn trying(game: Game, focus: Spot?) -> List<Piece> {
  tried = if focus is some(at) { game.after_settling(Move { slot: 0, at }) } else { none }
  oranges = at_rest(tried?.heap else game.heap, trial: if tried is none { none } else { focus })
  oranges.filter(it => it.shape is :orange(_))
    + markers(game, 0).filter(it => not (it.shape is :dimple(at, _) and at == focus))
}

// The dimple whose colored disc is left showing at this point, once the oranges and the discs have
// all been painted.
fn disc_showing(pieces: [Piece], view: Camera, point: Point) -> Spot? {
  var showing: Spot? = none
  for (shape, center) in back_to_front(pieces, view) {
    distance = center.distance_to(point)
    if shape is :orange(fruit) and distance <= fruit.radius(view) { showing = none }
    if shape is :dimple(at, _) and distance <= view.number_radius() { showing = at }
  }

  showing
}

test "a disc that shows means its dimple, and a point goes on meaning what it has chosen" {
  set_time_limit(5m)
  (stall, spread) = (each(Stall.barrow, Stall.square, Stall.arcade), each(0.0, 1.0))
  (width, height) = each((220.0, 220.0), (320.0, 294.0), (375.0, 345.0), (912.0, 628.0))
  var player = random.new(1), discs_hit = 0
  for number, turn in random_day(stall, 1) {
    // From straight ahead, a whole row is equally near.
    yaw = if number % 4 == 0 { 0.0 } else { 2.0 * pi * player.float() }
    angle = camera.Angle { yaw, pitch: 0.15 + 1.05 * player.float() }
    view = Camera(angle, stall.side, width, height, spread: spread)
    var scenes = Map<Spot, List<Piece>>()
    for at in turn.before.heap.dimples() { scenes[at] = trying(turn.before, at) }
    untried = trying(turn.before, none)
    for at, tried in scenes {
      center = view.project(center_of(at, stall.side))
      for _ in 0..20 {
        point = center.moved(2.0 * pi * player.float(), 1.5 * view.marker_radius() * player.float())

        // In Peek inside, a number can be read through a faded orange too.
        is_on_a_number = scenes.any((other, _) => {
          view.project(center_of(other, stall.side)).distance_to(point) <= view.number_radius()
        })

        is_off_the_room =
          center.distance_to(point) > max(view.orange_radius(), view.number_radius())
        if spread == 1.0 and is_on_a_number and is_off_the_room {
          expect spot_under(tried, view, point.x, point.y) != at
        }

        for pieces in [untried, tried] {
          chosen = spot_under(pieces, view, point.x, point.y)
          if disc_showing(pieces, view, point) is some(shown) {
            expect chosen == shown
            discs_hit += 1
          }

          next = if chosen is some(spot) { scenes.get(spot) else untried } else { untried }
          expect spot_under(next, view, point.x, point.y) == chosen
        }
      }
    }
  }

  expect discs_hit > 100
}

test "an orange is covered exactly when the line from its center to the player meets another" {
  (stall, spread) = (each(Stall.barrow, Stall.square, Stall.arcade), each(0.0, 1.0))
  var answers = Set<Bool>()
  for number, turn in random_day(stall, 1) {
    (heap, sold) = (turn.before.heap, turn.before.shopper?.target else continue)
    pieces = at_rest(heap) + markers(turn.before, 0) + pointing_hand(turn.before)
    for pitch in [0.15, 0.5, 1.2] {
      yaw = 2.4 * F64(number) + pitch
      sight = Vector { x: yaw.sin() * pitch.cos(), y: yaw.cos() * pitch.cos(), z: pitch.sin() }
      is_blocked = heap.rooms.any((at, room) => {
        var way = center_of(at, heap.side) - center_of(sold, heap.side)
        way.z *= 1.0 + 0.4 * spread
        along = way.x * sight.x + way.y * sight.y + way.z * sight.z
        radius = if spread == 0.0 { 0.95 } else if room.kind == :hall { 0.3364 } else { 0.58 }
        along > 0.0 and (way - sight * along).length() <= radius
      })

      view = Camera(camera.Angle { yaw, pitch }, heap.side, 800.0, 600.0, spread: spread)
      expect is_covered(pieces, view, sold) == is_blocked
      answers.add(is_blocked)
    }
  }

  expect answers.size == 2
}

// Round the back leaves the orange within 0.45 radians of the front, so the button always goes.
test "nothing covers an orange on the rim that's nearly in front" {
  side = each(4, 5, 6)
  pieces = at_rest(full_heap(side))
  for at in pyramid(side).filter(it => it.is_on_rim(side)) {
    center = center_of(at, side)
    for off in [-0.45, -0.4, 0.0, 0.4, 0.45] {
      for pitch in [0.15, 0.5, 0.85, 1.2] {
        angle = camera.Angle { yaw: center.x.atan2(center.y) + off, pitch }
        expect not is_covered(pieces, Camera(angle, side, 800.0, 600.0), at)
      }
    }
  }
}

// The corners of an arrow as it's painted, and points along its edges, in units of its size.
const arrow_outline = [(-1.3, 0.0), (-1.3, 0.9), (-0.4, 0.9), (0.5, 1.55), (1.4, 0.78), (2.3, 0.0)]

test "from every side, each arrow's digit is on a phone's picture, and clear of the others and of the bubbles" {
  set_time_limit(5m)
  has_cloth = each(false, true)
  for turn in random_day(each(Stall.barrow, Stall.square, Stall.arcade), each(1..=3)) {
    (side, chute) = (turn.before.heap.side, turn.settled.chute())

    // With no oranges to hide them, every bubble is in the way.
    bubbles = if has_cloth { polish_markers(turn.before) } else { markers(turn.before, 0) }
    for step in 0..16 {
      // At 45 degrees, a straight line of fruit is seen exactly end on.
      for pitch in [0.15, 0.5, pi / 4.0, 1.2] {
        view = Camera(camera.Angle { yaw: F64(step) * pi / 8.0, pitch }, side, 320.0, 294.0)
        (centers, size) = (chute.map(at => view.project(center_of(at, side))), view.arrow_size())
        discs = numbers(bubbles, view, none)
        middles = arrow_middles(centers, size, discs)
        expect middles.size == max(chute.size - 1, 0)
        for i, middle in middles {
          expect 8.0 < middle.x < 312.0 and 36.0 < middle.y < 286.0
          expect middles[..i].all(it => (it.x - middle.x).hypot(it.y - middle.y) >= 16.0)

          // The widest number reaches 9 pixels from its center.
          way = (centers[i].y - centers[i + 1].y).atan2(centers[i].x - centers[i + 1].x)
          for disc in discs.filter(it => it.center.distance_to(middle) < 30.0) {
            for (along, out) in arrow_outline {
              edges = [-out, out].map(
                it => middle.moved(way, along * size).moved(way + pi / 2.0, it * size)
              )
              expect edges.all(it => it.distance_to(disc.center) > 9.5)
            }
          }
        }
      }
    }
  }
}
