// What the page calls things.
import ./rules/cheer
import ./rules/game { marmalade_price }
import ./rules/room { Kind }

pub table title(kind: Kind) -> Str {
  :hall     => "Hall"
  :bedroom  => "Bedroom"
  :lookout  => "Lookout"
  :pantry   => "Pantry"
  :playroom => "Playroom"
  :parlor   => "Parlor"
  :kitchen  => "Kitchen"
}

pub table wish(kind: Kind) -> Str {
  :hall     => "Holds the others up"
  :bedroom  => "Likes to be buried"
  :lookout  => "Needs open air"
  :pantry   => "Feeds the bedrooms"
  :playroom => "Loves to roll"
  :parlor   => "Likes mixed company"
  :kitchen  => "Wants to be bought"
}

pub fn scoring(kind: Kind) -> Text {
  match kind {
    :hall => "Nobody lives here, so nobody minds if it's sold."
    :bedroom => "1 for each orange beside or on it, and {cheer.burial_bonus} more for all eight."
    :lookout => "Its storey, times the empty places on top of it."
    :pantry => "{cheer.per_bedroom_fed} for each bedroom next door."
    :playroom => "1, and {cheer.per_tumble} more each time it rolls down."
    :parlor => "{cheer.per_kind_of_guest} for each kind of room next door, except halls."
    :kitchen => "1, or {marmalade_price} once sold. On the tray's rim, it lures shoppers."
  }
}

pub fn signed(change: Int) -> Text {
  if change < 0 { "−{-change}" } else { "+{change}" }
}
