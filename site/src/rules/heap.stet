// The heap of oranges, and the only ways to change it.
import ./room { Room }
import ./spot { Spot, are_touching, pyramid }

pub type Heap { pub readonly side: Int, pub readonly rooms: Map<Spot, Room> }
  // Every orange sits on the tray, or on a complete dimple of four others.
  claim every at, _ in @rooms { at.fits(@side) and is_supported(@rooms, at) }

spec fn is_supported(rooms: Map<Spot, Room>, at: Spot) -> Bool {
  at.layer == 0 or every under in at.below() { rooms.has(under) }
}

pub fn Heap.new(side: Int) -> Heap { Heap { side, rooms: Map() } }

pub fn Heap.has(self, at: Spot) -> Bool { @rooms.has(at) }

// Whether a new orange could rest here. A free place on the tray counts as a dimple too.
pub fn Heap.is_dimple(self, at: Spot) -> Bool {
  at.fits(@side) and not @has(at) and (at.layer == 0 or at.below().all(under => @has(under)))
}

pub fn Heap.dimples(self) -> List<Spot> { pyramid(@side).filter(at => @is_dimple(at)) }

// How many more oranges would finish the pyramid.
pub fn Heap.missing(self) -> Int { pyramid(@side).size - @rooms.size }

// Returns false if the spot isn't a dimple.
pub fn Heap.settle(edit self, at: Spot, room: Room) -> Bool {
  claim result == (at.fits(@side) and not old @rooms.has(at) and is_supported(old @rooms, at))
  claim if result { @rooms.get(at) == room } else { identical(self, old self) }
  claim every other: Spot { other == at or @rooms.get(other) == old @rooms.get(other) }

  if not @is_dimple(at) { return false }
  @rooms[at] = room
  true
}

// The rooms that the room at this spot has a door to.
pub fn Heap.doors(self, at: Spot) -> List<Spot> {
  claim every other: Spot {
    result.has(other) == (@rooms.has(at) and @rooms.has(other) and are_touching(at, other))
  }

  claim result.size <= 12

  if @has(at) { at.neighbors().filter(other => @has(other)) } else { [] }
}
