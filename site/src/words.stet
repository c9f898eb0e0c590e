// What the page calls things.
import ./rules/cheer
import ./rules/game { PolishRefusal, ShineRefusal, marmalade_price }
import ./rules/heap { Heap }
import ./rules/room { Kind }
import ./rules/spot { Spot }

pub table title(kind: Kind) -> Str {
  :hall     => "Hall"
  :bedroom  => "Bedroom"
  :lookout  => "Lookout"
  :pantry   => "Pantry"
  :playroom => "Playroom"
  :parlor   => "Parlor"
  :kitchen  => "Kitchen"
}

pub table wish(kind: Kind) -> Str {
  :hall     => "Holds the others up"
  :bedroom  => "Likes to be buried"
  :lookout  => "Needs open air"
  :pantry   => "Feeds the bedrooms"
  :playroom => "Loves to roll"
  :parlor   => "Likes company"
  :kitchen  => "Wants to be bought"
}

pub fn scoring(kind: Kind) -> Text {
  match kind {
    :hall => "Nobody lives here, so nobody minds if it's sold."
    :bedroom => "1 for each orange beside or on it, and {cheer.burial_bonus} more for all eight."
    :lookout => "Its storey, times the empty places on top of it."
    :pantry => "{cheer.per_bedroom_fed} for each bedroom next door."
    :playroom => "1, and {cheer.per_tumble} more each time it rolls down."
    :parlor => "{cheer.per_kind_of_guest} for each kind of room next door, except halls."
    :kitchen => "1, or {marmalade_price} once sold. On the rim, it lures the next shopper."
  }
}

pub fn signed(change: Int) -> Text {
  if change < 0 { "−{-change}" } else { "+{change}" }
}

// Why the room at this spot is worth what it is.
pub fn reason(heap: Heap, at: Spot) -> Text {
  room = heap.rooms[at]
  match room.kind {
    :hall => "Nobody lives here."
    :bedroom if cheer.is_buried(heap, at) => "Buried, and as snug as can be."
    :bedroom => "Covered on {cheer.cover(heap, at)} of {cheer.coverable_sides} sides."
    :lookout =>
      "{cheer.open_skylights(heap, at).with_noun("empty place", "empty places")} on top of it."
    :pantry => "Feeds {cheer.doors_to(heap, at, :bedroom).with_noun("bedroom", "bedrooms")}."
    :playroom => "Has rolled {room.tumbles.with_noun("time", "times")}."
    :parlor => "{cheer.kinds_of_guest(heap, at).with_noun("kind", "kinds")} of room next door."
    :kitchen if at.is_on_rim(heap.side) => "Shoppers can smell the marmalade."
    :kitchen => "No shopper can reach it here."
  }
}

pub fn stars(earned: Int) -> Text {
  [1, 2, 3].map(n => if n <= earned { "★" } else { "☆" }).join("")
}

pub fn countdown(turns_left: Int) -> Text {
  match turns_left {
    0 => "Buying now"
    1 => "Buys after this turn"
    else => "Buys in {turns_left} turns"
  }
}

pub table why_no_polish(refusal: PolishRefusal) -> Str {
  :older_day       => "Polishing starts with the next day."
  :no_shopper      => "There's nobody to polish an orange for."
  :already_tempted => "A shopper can be tempted only once."
  :wants_kitchen   => "No polish can tempt a shopper from a kitchen."
  :no_cloths       => "There are no cloths left to polish with."
}

// The same, to fit on the Polish button.
pub table why_no_polish_briefly(refusal: PolishRefusal) -> Str {
  :older_day       => "Starts next day"
  :no_shopper      => "No shopper"
  :already_tempted => "Already tempted"
  :wants_kitchen   => "Wants a kitchen"
  :no_cloths       => "Needs a cloth"
}

pub table why_no_shine(refusal: ShineRefusal) -> Str {
  :older_day  => "Shining starts with the next day."
  :no_shopper => "There's no shopper to shine for."
  :too_late   => "They have to buy before the pyramid is finished."
  :no_cloths  => "A shine needs a cloth."
}

pub table unreadable_save(has_older_save: Bool) -> Str {
  false => "Your saved day and records couldn't be read, so this is a fresh start."
  true  => "Your saved day and records couldn't be read, so these are from an earlier save."
}
