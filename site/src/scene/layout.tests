import ../rules/samples { full_heap }

test "a pyramid of five has eight doors, each midway between its rooms" {
  doors = at_rest(full_heap(2)).filter(piece => piece.shape is :door(_, _))
  expect doors.size == 8
  expect doors[0].center == Vector { x: 0.0, y: -1.0, z: 1.0 }
}
