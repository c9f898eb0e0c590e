fn after_first_dimple(game: Game, slot: Int = 0) -> Game {
  game.after_turn(Move { slot, at: game.heap.dimples()[0] }) else panic("a dimple was refused")
}

test "a turn settles the chosen room, and leaves the rest of the crate" {
  game = Game(:square, 1)
  next = after_first_dimple(game, slot: 1)
  expect next.heap.rooms[game.heap.dimples()[0]] == Room { number: 32, kind: game.crate[1] }
  expect (next.crate[0], next.crate[2]) == (game.crate[0], game.crate[2])
}

test "a move needs a slot of the crate and a dimple" {
  game = Game(:barrow, 1)
  expect game.after_turn(Move { slot: each(-1, 3), at: game.heap.dimples()[0] }) is none
  expect game.after_turn(Move { slot: 0, at: Spot(0, 0, 3) }) is none
}

test "the barrow's shopper buys on every third turn" {
  var game = Game(:barrow, 1), sizes = List<Int>()
  for _ in 0..7 {
    game = after_first_dimple(game)
    sizes.push(game.heap.rooms.size)
  }

  expect sizes == [18, 19, 19, 20, 21, 21, 22]
}

test "every day ends with a whole pyramid, however it's played" (stall: Stall, seed: u16) {
  var game = Game(stall, seed), player = random.new(seed), turns = 0
  while not game.is_over() {
    at = player.choice(game.heap.dimples()) else panic("there's no dimple")
    game = game.after_turn(Move { slot: player.below(3), at }) else panic("a dimple was refused")
    turns += 1
    if game.shopper is some(shopper) { expect shopper.target.is_on_rim(stall.side) }
  }

  expected = match stall {
    :barrow => (18, 5)
    :square => (33, 10)
    :arcade => (48, 11)
  }

  expect (turns, game.sold.size) == expected and game.shopper is none
}

test "a kitchen on the rim draws the next shopper, who pays for it" (seed: u8) {
  var game = Game(:square, seed)
  game.crate = [:kitchen, :hall, :hall]
  at = game.heap.dimples().first_where(it => it.is_on_rim(5)) else panic("the rim is full")
  game = game.after_turn(Move { slot: 0, at }) else panic("a dimple was refused")
  game = after_first_dimple(after_first_dimple(game, slot: 1), slot: 2)
  expect game.shopper?.target == at

  paid = game.after_sale()
  expect paid.cheer() == cheer.of_heap(paid.heap) + 12
}
