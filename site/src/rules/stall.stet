// The three sizes of game.
import ./room { Kind }
import ./spot { pyramid }

// A day starts with `stocked` oranges on the tray, and each shopper waits `patience` turns.
pub table Stall | title: Str      | side: Int | stocked: Int | patience: Int {
  barrow        | "Corner barrow" | 4         | 17           | 3
  square        | "Market square" | 5         | 32           | 3
  arcade        | "Grand arcade"  | 6         | 54           | 4
}

// Whether a shopper comes after this many turns, on a day when no shoes are shined.
pub fn Stall.expects_shopper(self, turns: Int) -> Bool {
  // The first comes in the morning, and each of the others just as the one before has bought.
  if turns % @patience != 0 { return false }

  // Each turn has added an orange, and each of those shoppers has taken one away.
  sales = turns / @patience
  missing = pyramid(@side).size - (@stocked + turns - sales)

  // Nobody comes if the pyramid would be finished before they could buy.
  missing > @patience
}

// Rooms are dealt from this bag, which is shuffled again when it runs out, so no kind stays away
// for long. The barrow leaves out two kinds, so that there's less to learn at first.
pub fn Stall.bag(self) -> List<Kind> {
  basics: List<Kind> = [
    :bedroom, :bedroom, :bedroom, :lookout, :lookout, :pantry, :pantry, :playroom, :playroom,
  ]
  if self == :barrow { basics } else { basics + [:bedroom, :parlor, :parlor, :kitchen] }
}
