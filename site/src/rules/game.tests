import ./goals
import ./samples { after_plain_turns, evening_of, played_plainly, random_day }

fn after_first_dimple(game: Game, slot: Int = 0) -> Game {
  game.after_turn(Turn { slot, at: game.heap.dimples()[0] }) else panic("a dimple was refused")
}

test "a turn settles the chosen room, and leaves the rest of the crate" {
  game = Game(:square, 1)
  next = after_first_dimple(game, slot: 1)
  expect next.heap.rooms[game.heap.dimples()[0]] == Room { number: 32, kind: game.crate[1] }
  expect (next.crate[0], next.crate[2]) == (game.crate[0], game.crate[2])
}

test "a turn needs a slot of the crate and a dimple" {
  game = Game(:barrow, 1)
  expect game.after_turn(Turn { slot: each(-1, 3), at: game.heap.dimples()[0] }) is none
  expect game.after_turn(Turn { slot: 0, at: Spot(0, 0, 3) }) is none
}

test "the barrow's shopper buys on every third turn" {
  var game = Game(:barrow, 1), sizes = List<Int>()
  for _ in 0..7 {
    game = after_first_dimple(game)
    sizes.push(game.heap.rooms.size)
  }

  expect sizes == [18, 19, 19, 20, 21, 21, 22]
}

test "every day ends with a whole pyramid, however it's played" (stall: Stall, seed: u16) {
  day = random_day(stall, seed)
  for played in day {
    expect not played.before.is_over()
    if played.after.shopper is some(shopper) { expect shopper.target.is_on_rim(stall.side) }
  }

  expected = match stall {
    :barrow => (18, 5)
    :square => (33, 10)
    :arcade => (48, 11)
  }

  evening = evening_of(day)
  expect (day.size, evening.sold.size) == expected and evening.is_over() and evening.shopper is none
}

test "a kitchen on the rim draws the next shopper, who pays for it" (seed: u8) {
  var game = Game(:square, seed)
  game.crate = [:kitchen, :hall, :hall]
  at = game.heap.dimples().first_where(it => it.is_on_rim(5)) else panic("the rim is full")
  game = game.after_turn(Turn { slot: 0, at }) else panic("a dimple was refused")
  game = after_first_dimple(after_first_dimple(game, slot: 1), slot: 2)
  expect game.shopper?.target == at

  paid = game.after_sale()
  expect paid.cheer() == cheer.of_heap(paid.heap) + 12
}

fn polished(game: Game, column: Int, row: Int) -> Game {
  game.after_polish(Spot(column, row, 0)) else panic("a polish was refused")
}

test "the first shopper can be tempted once, to any other orange on the rim, and buys it" {
  morning = Game(:barrow, 8)
  expect morning.cloths == 2 and morning.shopper?.target == Spot(3, 1, 0)
  expect morning.polishable().map(at => (at.column, at.row))
    == [(0, 0), (1, 0), (2, 0), (3, 0), (0, 1), (0, 2), (0, 3), (1, 3)]

  var game = polished(morning, 1, 3)
  for (slot, column, row) in [(2, 3, 3), (1, 2, 3), (0, 3, 2)] {
    expect game.polish_refusal() == :already_tempted and game.polishable() == []
    game = game.after_turn(Turn { slot, at: Spot(column, row, 0) }) else panic("that's no dimple")
  }

  expect (game.sold[0].kind, game.cheer(), game.cloths) == (:pantry, 18, 1)
  expect game.polish_refusal() is none
}

test "a polished kitchen pays, and nobody is tempted away from a kitchen" {
  game = after_plain_turns(:square, 2, 2)
  turn = goals.grannys_turn(game) else panic("the day is over")
  tempted = polished(game, 4, 3).after_turn(turn) else panic("a dimple was refused")
  expect (tempted.cheer(), tempted.cloths) == (26, 1)

  plain = after_plain_turns(:square, 2, 3)
  expect (plain.cheer(), plain.cloths) == (19, 2) and plain.shopper?.target == Spot(4, 3, 0)
  expect plain.polish_refusal() == :wants_kitchen and not plain.sale_leaves_cloth()
}

test "mice leave a third cloth, but not a fourth" {
  (turns, kind, is_promised) = each((3, Kind.pantry, true), (9, Kind.lookout, false))
  expect after_plain_turns(:barrow, 5, turns - 1).sale_leaves_cloth() == is_promised
  game = after_plain_turns(:barrow, 5, turns)
  expect game.sold.last()?.kind == kind and game.cloths == 3
}

test "nothing can be polished on an older day, or without a shopper or a cloth" {
  expect Game(:barrow, 8, rules: :original).polish_refusal() == :older_day
  expect after_plain_turns(:barrow, 5, 15).polish_refusal() == :no_shopper
  spent = polished(polished(Game(:barrow, 8), 0, 0).after_sale(), 1, 3).after_sale()
  expect spent.polish_refusal() == :no_cloths
}

fn shined(game: Game) -> Game { game.after_shine() else panic("a shine was refused") }

// The first day's lookout, bedroom and two pantries, the last of which goes on top.
const four_turns: List<Turn> = [
  Turn { slot: 2, at: Spot(3, 3, 0) },
  Turn { slot: 1, at: Spot(2, 3, 0) },
  Turn { slot: 0, at: Spot(3, 2, 0) },
  Turn { slot: 0, at: Spot(0, 1, 1) },
]

fn after_turns(start: Game, turns: [Turn]) -> Game {
  var game = start
  for turn in turns {
    game = game.after_turn(turn) else panic("a dimple was refused")
  }

  game
}

test "a shine puts the sale off by a turn, and the next shopper waits the usual time" {
  morning = shined(Game(:barrow, 8))
  expect morning.shopper == Shopper { number: 0, target: Spot(3, 1, 0), turns_left: 4 }
  expect (morning.cloths, morning.cheer(), morning.heap.missing()) == (1, 15, 13)

  waiting = after_turns(morning, four_turns[..3])
  expect waiting.sold == [] and waiting.cheer() == 25 and waiting.crate[0] == :pantry
  game = after_turns(morning, four_turns)
  expect game.sold.map(room => room.kind) == [:hall]
  expect game.cheer() == 33 and game.shopper?.turns_left == 3
}

test "a shopper can be both tempted and shined, in either order" {
  morning = Game(:barrow, 8)
  both = each(shined(polished(morning, 1, 3)), polished(shined(morning), 1, 3))
  expect both.cloths == 0 and both.shopper?.turns_left == 4
  expect (both.cheer(), both.after_sale().cheer()) == (15, 10)
  game = after_turns(both, four_turns)
  expect (game.sold[0].kind, game.cheer(), game.cloths) == (:pantry, 22, 0)
}

test "a shopper who wants a kitchen can be shined" {
  game = shined(after_plain_turns(:square, 2, 3))
  expect game.shopper == Shopper { number: 1, target: Spot(4, 3, 0), turns_left: 4 }
  expect game.cloths == 1
  (waiting, paid) = (played_plainly(game, 3), played_plainly(game, 4))
  expect (waiting.sold.size, waiting.cheer()) == (1, 35)
  expect (paid.sold[1].kind, paid.cheer()) == (:kitchen, 49)
}

test "the same shopper can be shined for as long as there are cloths" {
  game = shined(shined(shined(after_plain_turns(:barrow, 5, 3))))
  expect game.shopper?.turns_left == 6 and game.cloths == 0
  expect game.shine_refusal() == :no_cloths and game.after_shine() is none
}

test "a shine makes room for the cloth that the sale leaves" {
  full = after_plain_turns(:barrow, 5, 8)
  expect full.cloths == 3 and not full.sale_leaves_cloth()
  expect shined(full).cloths == 2 and shined(full).sale_leaves_cloth()
  game = played_plainly(shined(full), 2)
  expect (game.sold[2].kind, game.cheer(), game.cloths) == (:lookout, 68, 3)
}

test "nothing can be shined on an older day, without a shopper, or while they're buying" {
  (older, alone) = (Game(:barrow, 8, rules: :original), after_plain_turns(:barrow, 5, 15))
  expect older.shine_refusal() == :older_day and older.after_shine() is none
  expect alone.cloths == 3 and alone.shine_refusal() == :no_shopper and alone.after_shine() is none
  buying = after_turns(Game(:barrow, 8), four_turns[..2]).after_settling(four_turns[2])
  expect buying is some(game) and game.after_shine() is none
}

test "no shine keeps a shopper waiting until the pyramid is whole" {
  game = shined(after_plain_turns(:barrow, 5, 12))
  expect game.shopper?.turns_left == 4 and (game.heap.missing(), game.cloths) == (5, 2)
  expect game.shine_refusal() == :too_late and game.after_shine() is none
  evening = played_plainly(game, 6)
  expect evening.is_over() and evening.sold.size == 5
}

fn rooms_dealt(stall: Stall, seed: Int, shine_rarity: Int?) -> List<Kind> {
  day = random_day(stall, seed, shine_rarity: shine_rarity)
  expect evening_of(day).is_over() and evening_of(day).shopper is none
  day.map(it => it.after.crate[it.turn.slot])
}

test "however it's shined, a day deals the same rooms in the same order, and leaves nobody waiting" (
  stall: Stall,
  seed: u16,
) {
  plain = rooms_dealt(stall, seed, none)
  for rarity in [1, 3, 10] {
    dealt = rooms_dealt(stall, seed, rarity)

    // Longer waits can leave time for fewer shoppers, which makes the day shorter.
    expect dealt == plain[..dealt.size]
  }
}
