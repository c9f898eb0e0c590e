// How much the mice like their rooms.
import ./heap { Heap }
import ./room { Kind }
import ./spot { Spot }

pub const burial_bonus = 4
pub const per_bedroom_fed = 3
pub const per_tumble = 6
pub const per_kind_of_guest = 2

// The tray or a dimple always covers the four sides underneath, which leaves these.
pub const coverable_sides = 8

// How many oranges are beside this spot, or on top of it.
pub fn cover(heap: Heap, at: Spot) -> Int { heap.doors(at).count(other => other.layer >= at.layer) }

pub fn is_buried(heap: Heap, at: Spot) -> Bool { cover(heap, at) == coverable_sides }

pub fn open_skylights(heap: Heap, at: Spot) -> Int {
  at.above().count(other => not heap.has(other))
}

pub fn storey(at: Spot) -> Int { at.layer + 1 }

pub fn doors_to(heap: Heap, at: Spot, kind: Kind) -> Int {
  heap.doors(at).count(other => heap.rooms[other].kind == kind)
}

pub fn kinds_of_guest(heap: Heap, at: Spot) -> Int {
  Kind.all.count(kind => kind != :hall and doors_to(heap, at, kind) > 0)
}

pub fn of_room(heap: Heap, at: Spot) -> Int {
  room = heap.rooms[at]
  match room.kind {
    :hall => 0
    :bedroom => cover(heap, at) + (if is_buried(heap, at) { burial_bonus } else { 0 })
    :lookout => storey(at) * open_skylights(heap, at)
    :pantry => per_bedroom_fed * doors_to(heap, at, :bedroom)
    :playroom => 1 + per_tumble * room.tumbles
    :parlor => per_kind_of_guest * kinds_of_guest(heap, at)
    :kitchen => 1
  }
}

pub fn of_heap(heap: Heap) -> Int { heap.rooms.keys().sum(at => of_room(heap, at)) }

pub data Tally { rooms: Int, cheer: Int }

pub fn of_kind(heap: Heap, kind: Kind) -> Tally {
  spots = heap.rooms.keys().filter(at => heap.rooms[at].kind == kind)
  Tally { rooms: spots.size, cheer: spots.sum(at => of_room(heap, at)) }
}

pub data Change { at: Spot, by: Int }

// The rooms whose cheer has changed, each at the spot where it is now.
pub fn changes(before: Heap, after: Heap) -> List<Change> {
  earlier = Map.of(before.rooms.keys(), at => (before.rooms[at].number, of_room(before, at)))
  all = after.rooms.map((at, room) => Change {
    at,
    by: of_room(after, at) - (earlier.get(room.number) else 0),
  })

  all.filter(change => change.by != 0)
}
