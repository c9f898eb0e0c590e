import ./samples { full_heap }

// These are spots in a pyramid that's four wide.
const corner = Spot(0, 0, 0)
const cellar = Spot(1, 1, 0)
const ridge = Spot(0, 0, 1)
const face = Spot(1, 0, 1)
const heart = Spot(1, 1, 1)
const top = Spot(0, 0, 3)

fn cheer_among_halls(kind: Kind) -> List<Int> {
  [corner, cellar, ridge, face, heart, top].map(
    at => of_room(full_heap(4, kinds: [(at, kind)]), at)
  )
}

expect cheer_among_halls(:bedroom) == [3, 12, 3, 5, 12, 0]
expect cheer_among_halls(:lookout) == [3, 0, 6, 4, 0, 16]
expect cheer_among_halls(:kitchen) == [1, 1, 1, 1, 1, 1]
expect [Kind.hall, :pantry, :parlor].all(kind => cheer_among_halls(kind).sum() == 0)

test "a pantry feeds only the bedrooms that it touches" {
  kinds: List<(Spot, Kind)> = [
    (face, :pantry),
    (heart, :bedroom),
    (ridge, :bedroom),
    (corner, :bedroom),
  ]
  heap = full_heap(4, kinds: kinds)
  expect of_room(heap, face) == 6
  expect of_kind(heap, :bedroom) == Tally { rooms: 3, cheer: 18 }
  expect of_heap(heap) == 24
}

test "a parlor counts each kind of neighbor once" {
  kinds: List<(Spot, Kind)> = [
    (heart, :parlor),
    (cellar, :bedroom),
    (face, :bedroom),
    (Spot(0, 0, 2), :lookout),
  ]
  expect of_room(full_heap(4, kinds: kinds), heart) == 4
}

test "a playroom gains from every tumble" {
  var heap = full_heap(4, kinds: [(Spot(0, 0, 2), :playroom)])
  expect of_heap(heap) == 1
  _ = heap.sell(corner)
  expect of_heap(heap) == 7
  _ = heap.sell(corner)
  expect of_heap(heap) == 13
}

test "a change follows its room down the heap" {
  before = full_heap(4, kinds: [(ridge, :playroom), (top, :lookout), (heart, :bedroom)])
  var after = copy before
  _ = after.sell(corner)
  expect changes(before, after)
    == [Change { at: corner, by: 6 }, Change { at: Spot(0, 0, 2), by: -4 }]
}
