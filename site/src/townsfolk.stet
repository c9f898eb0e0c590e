// The people who come to buy.
import ./rules/game { Shopper }

pub table Person | title: Str    | remark: Str                      | sleeve: Str | skin: Str {
  plum           | "Mrs. Plum"   | "The bottom ones are sweetest."  | "#7d3c74"   | "#f3c9a8"
  okafor         | "Dr. Okafor"  | "One a day, I tell my patients." | "#2f7d5b"   | "#8a5636"
  baker          | "The baker"   | "I only want it for the zest."   | "#e9e4da"   | "#dba47c"
  captain        | "Captain Ito" | "It keeps off the scurvy."       | "#25335e"   | "#edc199"
  nell           | "Little Nell" | "That one winked at me!"         | "#d8433b"   | "#b47a52"
  vicar          | "The vicar"   | "Did something just squeak?"     | "#33303b"   | "#f6d2bd"
  mayor          | "Mayor Rao"   | "Oddly light, for its size."     | "#d9a521"   | "#a56b44"
}

pub fn of(shopper: Shopper) -> Person { Person.all[shopper.number % Person.all.size] }
