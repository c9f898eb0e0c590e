import random
import ./stall { Stall }

expect [69, 70, 99, 100, 140].map(reached => stars([70, 85, 100], reached)) == [0, 1, 2, 3, 3]

fn careless_cheer(morning: Game, seed: Int) -> Int {
  var game = morning, player = random.new(seed)
  loop {
    at = player.choice(game.heap.dimples()) else return game.cheer()
    game = game.after_turn(Move { slot: player.below(3), at }) else panic("a dimple was refused")
  }
}

test "three stars can be earned, but not by careless play" {
  seed = each(1..=3)
  morning = Game(each(Stall.barrow, Stall.square, Stall.arcade), seed)
  goals = for_day(morning)
  evening = granny_plays(morning)
  expect evening.is_over() and stars(goals, evening.cheer()) == 3
  expect stars(goals, morning.cheer()) == 0
  expect stars(goals, careless_cheer(morning, seed)) <= 1
}
