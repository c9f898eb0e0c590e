import ./goals
import ./samples { after_plain_moves }

fn after_first_dimple(game: Game, slot: Int = 0) -> Game {
  game.after_turn(Move { slot, at: game.heap.dimples()[0] }) else panic("a dimple was refused")
}

test "a turn settles the chosen room, and leaves the rest of the crate" {
  game = Game(:square, 1)
  next = after_first_dimple(game, slot: 1)
  expect next.heap.rooms[game.heap.dimples()[0]] == Room { number: 32, kind: game.crate[1] }
  expect (next.crate[0], next.crate[2]) == (game.crate[0], game.crate[2])
}

test "a move needs a slot of the crate and a dimple" {
  game = Game(:barrow, 1)
  expect game.after_turn(Move { slot: each(-1, 3), at: game.heap.dimples()[0] }) is none
  expect game.after_turn(Move { slot: 0, at: Spot(0, 0, 3) }) is none
}

test "the barrow's shopper buys on every third turn" {
  var game = Game(:barrow, 1), sizes = List<Int>()
  for _ in 0..7 {
    game = after_first_dimple(game)
    sizes.push(game.heap.rooms.size)
  }

  expect sizes == [18, 19, 19, 20, 21, 21, 22]
}

test "every day ends with a whole pyramid, however it's played" (stall: Stall, seed: u16) {
  var game = Game(stall, seed), player = random.new(seed), turns = 0
  while not game.is_over() {
    at = player.choice(game.heap.dimples()) else panic("there's no dimple")
    game = game.after_turn(Move { slot: player.below(3), at }) else panic("a dimple was refused")
    turns += 1
    if game.shopper is some(shopper) { expect shopper.target.is_on_rim(stall.side) }
  }

  expected = match stall {
    :barrow => (18, 5)
    :square => (33, 10)
    :arcade => (48, 11)
  }

  expect (turns, game.sold.size) == expected and game.shopper is none
}

test "a kitchen on the rim draws the next shopper, who pays for it" (seed: u8) {
  var game = Game(:square, seed)
  game.crate = [:kitchen, :hall, :hall]
  at = game.heap.dimples().first_where(it => it.is_on_rim(5)) else panic("the rim is full")
  game = game.after_turn(Move { slot: 0, at }) else panic("a dimple was refused")
  game = after_first_dimple(after_first_dimple(game, slot: 1), slot: 2)
  expect game.shopper?.target == at

  paid = game.after_sale()
  expect paid.cheer() == cheer.of_heap(paid.heap) + 12
}

fn polished(game: Game, column: Int, row: Int) -> Game {
  game.after_polish(Spot(column, row, 0)) else panic("a polish was refused")
}

test "the first shopper can be tempted once, to any other orange on the rim, and buys it" {
  morning = Game(:barrow, 8)
  expect morning.cloths == 2 and morning.shopper?.target == Spot(3, 1, 0)
  expect morning.polishable().map(at => (at.column, at.row))
    == [(0, 0), (1, 0), (2, 0), (3, 0), (0, 1), (0, 2), (0, 3), (1, 3)]

  var game = polished(morning, 1, 3)
  for (slot, column, row) in [(2, 3, 3), (1, 2, 3), (0, 3, 2)] {
    expect game.polish_refusal() == :already_tempted and game.polishable() == []
    game = game.after_turn(Move { slot, at: Spot(column, row, 0) }) else panic("that's no dimple")
  }

  expect (game.sold[0].kind, game.cheer(), game.cloths) == (:pantry, 18, 1)
  expect game.polish_refusal() is none
}

test "a polished kitchen pays, and nobody is tempted away from a kitchen" {
  game = after_plain_moves(:square, 2, 2)
  move = goals.grannys_move(game) else panic("the day is over")
  tempted = polished(game, 4, 3).after_turn(move) else panic("a dimple was refused")
  expect (tempted.cheer(), tempted.cloths) == (26, 1)

  plain = after_plain_moves(:square, 2, 3)
  expect (plain.cheer(), plain.cloths) == (19, 2) and plain.shopper?.target == Spot(4, 3, 0)
  expect plain.polish_refusal() == :wants_kitchen and not plain.sale_leaves_cloth()
}

test "mice leave a third cloth, but not a fourth" {
  (turns, kind, is_promised) = each((3, Kind.pantry, true), (9, Kind.lookout, false))
  expect after_plain_moves(:barrow, 5, turns - 1).sale_leaves_cloth() == is_promised
  game = after_plain_moves(:barrow, 5, turns)
  expect game.sold.last()?.kind == kind and game.cloths == 3
}

test "nothing can be polished on an older day, or without a shopper or a cloth" {
  expect Game(:barrow, 8, rules: :original).polish_refusal() == :older_day
  expect after_plain_moves(:barrow, 5, 15).polish_refusal() == :no_shopper
  spent = polished(polished(Game(:barrow, 8), 0, 0).after_sale(), 1, 3).after_sale()
  expect spent.polish_refusal() == :no_cloths
}
