// The heap of oranges, and the only ways to change it.
import ./room { Room }
import ./spot { Spot, are_touching, is_straightest, pyramid }

pub type Heap { pub readonly side: Int, pub readonly rooms: Map<Spot, Room> }
  // Every orange sits on the tray, or on a complete dimple of four others.
  claim every at, _ in @rooms { at.fits(@side) and is_supported(@rooms, at) }

spec fn is_supported(rooms: Map<Spot, Room>, at: Spot) -> Bool {
  at.layer == 0 or every under in at.below() { rooms.has(under) }
}

pub spec fn have_distinct_numbers(rooms: Map<Spot, Room>) -> Bool {
  every at, room in rooms {
    every elsewhere, other in rooms { elsewhere == at or other.number != room.number }
  }
}

pub spec fn are_numbered_below(rooms: Map<Spot, Room>, limit: Int) -> Bool {
  every _, room in rooms { room.number < limit }
}

pub fn Heap.new(side: Int) -> Heap { Heap { side, rooms: Map() } }

pub fn Heap.has(self, at: Spot) -> Bool { @rooms.has(at) }

// Whether a new orange could rest here. A free place on the tray counts as a dimple too.
pub fn Heap.is_dimple(self, at: Spot) -> Bool {
  at.fits(@side) and not @has(at) and (at.layer == 0 or at.below().all(under => @has(under)))
}

pub fn Heap.dimples(self) -> List<Spot> {
  // The page offers every place where an orange can be settled, and no other.
  claim every at: Spot {
    result.has(at) == (at.fits(@side) and not @rooms.has(at) and is_supported(@rooms, at))
  }

  pyramid(@side).filter(at => @is_dimple(at))
}

// How many more oranges would finish the pyramid.
pub fn Heap.missing(self) -> Int { pyramid(@side).size - @rooms.size }

// Returns false if the spot isn't a dimple.
pub fn Heap.settle(edit self, at: Spot, room: Room) -> Bool {
  claim result == (at.fits(@side) and not old @rooms.has(at) and is_supported(old @rooms, at))
  claim if result { @rooms.get(at) == room } else { identical(self, old self) }
  claim every other: Spot { other == at or @rooms.get(other) == old @rooms.get(other) }
  claim if result { @rooms.size == old @rooms.size + 1 and @side == old @side }

  if not @is_dimple(at) { return false }
  @rooms[at] = room
  true
}

// The finished pyramid, with a hall standing in for each room that's still to come.
pub fn Heap.filled_with_halls(self) -> Heap {
  var filled = copy self
  for at in pyramid(@side) { _ = filled.settle(at, Room { number: 0, kind: :hall }) }

  filled
}

// The rooms that the room at this spot has a door to.
pub fn Heap.doors(self, at: Spot) -> List<Spot> {
  claim every other: Spot {
    result.has(other) == (@rooms.has(at) and @rooms.has(other) and are_touching(at, other))
  }

  claim result.size <= 12

  // A room's cheer counts its doors, so none may be listed twice.
  claim every later in 0..result.size {
    every earlier in 0..later { result[earlier] != result[later] }
  }

  if @has(at) { at.neighbors().filter(other => @has(other)) } else { [] }
}

// The highest orange that bears on `base`, which may be that orange itself. If several are equally
// high, it's the newest of them.
fn Heap.summit_over(self, base: Spot) -> Spot {
  require @has(base)
  claim @has(result) and result.bears_on(base)
  claim every other, _ in @rooms {
    if other.bears_on(base) { other.layer <= result.layer }
  }

  claim every other, room in @rooms {
    if other.bears_on(base) and other.layer == result.layer { room.number <= @rooms[result].number }
  }

  var summit = base
  for at, room in @rooms {
    is_newer = at.layer == summit.layer and room.number > @rooms[summit].number
    if at.bears_on(base) and (at.layer > summit.layer or is_newer) { summit = at }
  }

  summit
}

// The preview of a sale. The first spot is the one that's sold, and the orange at each later spot
// rolls into the one before it, in this order. The last spot is left empty.
//
// Up to four oranges lean on a gap, but as soon as one has filled it, the others are held up again.
// So a single file of fruit moves, and it's the one that leads to the highest.
pub fn Heap.chute(self, sold: Spot) -> List<Spot> {
  require @has(sold)
  claim result.size > 0 and result[0] == sold
  claim every i in 0..result.size { @has(result[i]) and result[i].layer == sold.layer + i }

  // Each orange rolls into a spot that it was resting on.
  claim every i in 1..result.size { result[i].below().has(result[i - 1]) }

  // Of all the fruit that the sold orange held up, none is higher than the one that moves last.
  claim result[result.size - 1].bears_on(sold)
  claim every other, _ in @rooms {
    if other.bears_on(sold) { other.layer <= result[result.size - 1].layer }
  }

  // Of those that are just as high, none is newer.
  spec last = result[result.size - 1]
  claim every other, room in @rooms {
    if other.bears_on(sold) and other.layer == last.layer { room.number <= @rooms[last].number }
  }

  // Several lines may lead down from that orange, and this is the straightest.
  claim every i in 1..result.size { is_straightest(result[i - 1], result[i], sold) }

  summit = @summit_over(sold)
  var spots: List<Spot> = [summit]
  while spots[0] != sold {
    invariant every i in 0..spots.size { @has(spots[i]) and spots[i].layer == spots[0].layer + i }

    spots.insert(0, spots[0].step_toward(sold))
  }

  spots
}

// Takes an orange out, lets the fruit above it roll down, and returns the room that was sold.
pub fn Heap.sell(edit self, sold: Spot) -> Room {
  require @has(sold)
  spec preview = old @chute(sold)
  claim result == old @rooms[sold] and @side == old @side

  // The outcome matches the preview.
  claim every i in 1..preview.size {
    @rooms.get(preview[i - 1]) == (old @rooms)[preview[i]].tumbled()
  }

  claim not @has(preview[preview.size - 1])
  claim every other: Spot {
    preview.has(other) or @rooms.get(other) == old @rooms.get(other)
  }

  // A shopper never costs the village more than one room.
  claim @rooms.size == old @rooms.size - 1

  // No room is copied or made up on the way.
  claim if have_distinct_numbers(old @rooms) { have_distinct_numbers(@rooms) }
  claim every _, room in @rooms {
    any _, earlier in old @rooms { earlier.number == room.number }
  }

  chute = @chute(sold)
  before = copy @rooms
  for i in 1..chute.size {
    invariant @side == old @side and @rooms.size == before.size
    invariant every at: Spot { @rooms.has(at) == before.has(at) }
    invariant every at: Spot { chute.has(at) or @rooms.get(at) == before.get(at) }
    invariant every j in 1..i { @rooms.get(chute[j - 1]) == before[chute[j]].tumbled() }
    invariant every j in 1..i { @rooms[chute[j - 1]].number == before[chute[j]].number }

    @rooms[chute[i - 1]] = before[chute[i]].tumbled()
  }

  // Nothing rests on the highest orange, so its spot can be left empty.
  top = chute[chute.size - 1]
  prove every at, _ in before {
    if at.below().has(top) { at.bears_on(sold) and at.layer > top.layer }
  }

  prove every at, _ in before { not at.below().has(top) }
  @rooms.swap_remove(top)
  prove every at, _ in @rooms { is_supported(@rooms, at) } by {
    prove before.has(at) and is_supported(before, at) and not at.below().has(top)
  }

  // Each room comes from a different spot.
  prove every at, room in @rooms {
    before.get(came_from(at, sold, chute)) is some(earlier) and earlier.number == room.number
  } by {
    if chute.has(at) {
      above = at.layer - sold.layer + 1
      prove 1 <= above < chute.size and chute[above - 1] == at
      prove @rooms[chute[above - 1]].number == before[chute[above]].number
    } else {
      prove came_from(at, sold, chute) == at
    }
  }

  prove every at, _ in @rooms {
    every other, _ in @rooms {
      at == other or came_from(at, sold, chute) != came_from(other, sold, chute)
    }
  }

  before[sold]
}

// Where the room that's at this spot after a sale was before it.
spec fn came_from(at: Spot, sold: Spot, chute: [Spot]) -> Spot {
  position = at.layer - sold.layer
  if 0 <= position < chute.size - 1 and chute[position] == at { chute[position + 1] } else { at }
}
