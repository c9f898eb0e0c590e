import ./samples { evening_of, random_day }
import ./stall { Stall }

expect [69, 70, 99, 100, 140].map(reached => stars([70, 85, 100], reached)) == [0, 1, 2, 3, 3]

test "three stars can be earned, but not by careless play" {
  seed = each(1..=3)
  morning = Game(each(Stall.barrow, Stall.square, Stall.arcade), seed)
  goals = for_day(morning)
  evenings = [false, true].map(may_polish => granny_plays(morning, may_polish))
  expect evenings.all(it => it.is_over()) and evenings.any(it => stars(goals, it.cheer()) == 3)
  expect stars(goals, morning.cheer()) == 0
  expect stars(goals, evening_of(random_day(morning.stall, seed)).cheer()) <= 1
}

test "Granny's polishing raises a new day's stars, but not an older day's" {
  expect for_day(Game(:square, 2, rules: :original)) == [189, 229, 270]
  expect for_day(Game(:square, 2)) == [196, 238, 280]

  var game = Game(:square, 2), polishes = List<(Int, Spot)>()
  for rooms in 0..33 {
    if grannys_polish(game) is some(at) {
      polishes.push((rooms, at))
      game = game.after_polish(at) else panic("a polish was refused")
    }

    game = game.after_turn(grannys_turn(game) else break) else panic("a dimple was refused")
  }

  expect polishes == [(11, Spot(4, 2, 0)), (14, Spot(4, 2, 0)), (26, Spot(0, 3, 0))]
}

test "the stars stay as they were when she does worse by polishing" {
  expect granny_plays(Game(:barrow, 8), may_polish: true).cheer() == 133
  expect for_day(Game(:barrow, 8)) == [109, 133, 157]
}

// README.md's rule for Granny's polishes, done the slow way.
fn model_polish(game: Game, turn: Turn) -> Spot? {
  if game.shopper?.turns_left != 1 { return none }
  var best: Spot? = none, to_beat = promise(game, turn) + 4
  for row in 0..game.heap.side {
    for column in 0..game.heap.side {
      reckoning = promise(game.after_polish(Spot(column, row, 0)) else continue, turn)
      if reckoning > to_beat { (best, to_beat) = (Spot(column, row, 0), reckoning) }
    }
  }

  best
}

test "she polishes for 5 or more, and a tie goes to the lowest row and then column" {
  var game = Game(each(Stall.barrow, Stall.square), each(1..=12))
  loop {
    chosen = model_polish(game, grannys_turn(game) else break)
    expect grannys_polish(game) == chosen
    if chosen is some(at) {
      game = game.after_polish(at) else panic("a polish was refused")
    }

    game = game.after_turn(grannys_turn(game) else break) else panic("a dimple was refused")
  }
}
