// The three sizes of game.
import ./room { Kind }

// A day starts with `stocked` oranges on the tray, and each shopper waits `patience` turns.
pub table Stall | title: Str      | side: Int | stocked: Int | patience: Int {
  barrow        | "Corner barrow" | 4         | 17           | 3
  square        | "Market square" | 5         | 32           | 3
  arcade        | "Grand arcade"  | 6         | 54           | 4
}

// Rooms are dealt from this bag, which is shuffled again when it runs out, so no kind stays away
// for long. The barrow leaves out two kinds, so that there's less to learn at first.
pub fn Stall.bag(self) -> List<Kind> {
  basics: List<Kind> = [
    :bedroom, :bedroom, :bedroom, :lookout, :lookout, :pantry, :pantry, :playroom, :playroom,
  ]
  if self == :barrow { basics } else { basics + [:bedroom, :parlor, :parlor, :kitchen] }
}
