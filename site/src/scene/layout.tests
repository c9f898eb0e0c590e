import ../rules/samples { full_heap, random_day }
import ../rules/spot { pyramid }
import ../rules/stall { Stall }
import ./bubbles

test "a pyramid of five has eight doors, each midway between its rooms" {
  doors = at_rest(full_heap(2)).filter(piece => piece.shape is :door(_, _, _))
  expect doors.size == 8
  expect doors[0].center == Vector { x: 0.0, y: -1.0, z: 1.0 }
}

test "all day, two oranges have one door between them if they touch, and none otherwise" {
  for played in random_day(each(Stall.barrow, Stall.square, Stall.arcade), each(1..=3)) {
    var oranges = Map<Spot, Vector>(), doors = List<(Spot, Spot)>()
    for piece in at_rest(played.after.heap) {
      if piece.shape is :orange(fruit) { oranges[fruit.at] = piece.center }
      if piece.shape is :door(a, b, _) { doors.extend([(a, b), (b, a)]) }
    }

    var touching = Set<(Spot, Spot)>()
    for a, here in oranges {
      for b, there in oranges {
        if (here - there).length().is_near(2.0, 0.000001) { touching.add((a, b)) }
      }
    }

    expect oranges.keys() == played.after.heap.rooms.keys()
    expect Set.of(doors) == touching and doors.size == touching.size
  }
}

test "an orange is covered exactly when the line from its center to the player meets another" {
  (stall, spread) = (each(Stall.barrow, Stall.square, Stall.arcade), each(0.0, 1.0))
  var answers = Set<Bool>()
  for number, played in random_day(stall, 1) {
    (heap, sold) = (played.before.heap, played.before.shopper?.target else continue)
    pieces = at_rest(heap) + bubbles.for_dimples(played.before, 0) + pointing_hand(played.before)
    for pitch in [0.15, 0.5, 1.2] {
      yaw = 2.4 * F64(number) + pitch
      sight = Vector { x: yaw.sin() * pitch.cos(), y: yaw.cos() * pitch.cos(), z: pitch.sin() }
      is_blocked = heap.rooms.any((at, room) => {
        var way = center_of(at, heap.side) - center_of(sold, heap.side)
        way.z *= 1.0 + 0.4 * spread
        along = way.x * sight.x + way.y * sight.y + way.z * sight.z
        radius = if spread == 0.0 { 0.95 } else if room.kind == :hall { 0.3364 } else { 0.58 }
        along > 0.0 and (way - sight * along).length() <= radius
      })

      view = Camera(camera.Angle { yaw, pitch }, heap.side, 800.0, 600.0, spread: spread)
      expect is_hidden(pieces, view, view.project(center_of(sold, heap.side))) == is_blocked
      answers.add(is_blocked)
    }
  }

  expect answers.size == 2
}

// Round the back leaves the orange within 0.45 radians of the front, so the button always goes.
test "nothing covers an orange on the rim that's nearly in front" {
  side = each(4, 5, 6)
  pieces = at_rest(full_heap(side))
  for at in pyramid(side).filter(it => it.is_on_rim(side)) {
    center = center_of(at, side)
    for off in [-0.45, -0.4, 0.0, 0.4, 0.45] {
      for pitch in [0.15, 0.5, 0.85, 1.2] {
        angle = camera.Angle { yaw: center.x.atan2(center.y) + off, pitch }
        view = Camera(angle, side, 800.0, 600.0)
        expect not is_hidden(pieces, view, view.project(center))
      }
    }
  }
}
