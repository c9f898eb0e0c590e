import ./samples { full_heap, heap_of, ragged_heap }

const hall = Room { number: 99, kind: :hall }

test "a dimple opens only when all four of its oranges are there" {
  var heap = heap_of(2, [Spot(0, 0, 0), Spot(1, 0, 0), Spot(0, 1, 0)])
  expect heap.dimples() == [Spot(1, 1, 0)] and heap.missing() == 2
  expect not heap.settle(Spot(0, 0, 1), hall)
  expect heap.settle(Spot(1, 1, 0), hall)
  expect heap.dimples() == [Spot(0, 0, 1)]
}

test "an orange can't go off the tray, or where another is" {
  var heap = heap_of(2, [Spot(0, 0, 0)])
  expect not heap.settle(Spot(2, 0, 0), hall)
  expect not heap.settle(Spot(0, 0, 0), hall)
}

test "a corner has three doors, the top has four, and the heart has twelve" {
  heap = full_heap(4)
  expect [Spot(0, 0, 0), Spot(0, 0, 3), Spot(1, 1, 1)].map(at => heap.doors(at).size) == [3, 4, 12]
}

test "an unfinished heap always has a dimple" (choices: List<u8>) {
  heap = ragged_heap(choices)
  expect heap.dimples().is_empty() == (heap.missing() == 0)
}
