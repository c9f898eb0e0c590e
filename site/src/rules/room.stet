// What an orange can be hollowed into.

// A hall is a bare room that nobody lives in.
pub type Kind = hall | bedroom | lookout | pantry | playroom | parlor | kitchen

pub data Room {
  // Rooms are numbered in the order that they join the heap.
  number: Int,
  kind: Kind,
  // How many times this orange has rolled down a layer.
  tumbles: Int = 0,
}

pub fn Room.tumbled(self) -> Room {
  // The claims about a sale rest on this, since they say that each room that rolls has tumbled.
  claim result.number == @number and result.kind == @kind and result.tumbles == @tumbles + 1

  Room { ..self, tumbles: @tumbles + 1 }
}
