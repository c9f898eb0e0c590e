import random
import ./game { Turn }
import ./old_saves { barrow_day }
import ./samples { diary_of, first_day_with, random_turn, text_of }
import ./spot { Spot, pyramid }

test "a saved move that breaks the rules is skipped" {
  spots = [Spot(0, 0, 3), Spot(Int.max_value(), Int.min_value(), 1), Spot(3, 3, 0)]
  heap =
    first_day_with(spots.map(at => Move.turn(Turn { slot: 0, at })), rules: :original).replay().heap
  expect heap.rooms.size == 18 and heap.has(Spot(3, 3, 0))
}

test "each stall keeps its most cheer and its most stars" {
  var diary = first_visit
  diary.record(120, 3)
  diary.record(140, 2)
  diary.begin(:square, 1)
  diary.record(200, 1)
  expect diary.best_at(:barrow) == Best { stall: :barrow, cheer: 140, stars: 3 }
  expect diary.best_at(:arcade) is none
}

test "an older day keeps its rules, also as the last day, but a day that's begun has the newest" {
  var diary = diary_of(barrow_day.text(turns: 2))
  expect diary.replay().cloths == 0
  diary.begin(:barrow, barrow_day.seed)
  diary = diary_of(text_of(diary))
  expect diary.replay().cloths == 2
  diary.go_back()
  expect diary.replay().cloths == 0
}

test "a last day that was on offer before the rules changed comes back with the old ones" {
  var diary = diary_of("\{\"last_day\":{barrow_day.text(turns: 2)}}")
  diary.begin(:square, 1)
  diary.go_back()
  expect diary.today.opening.rules == :original and diary.today.moves.size == 2
}

test "a saved polish that isn't allowed is skipped" {
  places = [(1, 1), (3, 3), (3, 1), (0, 3), (1, 3)]
  moves = places.map(it => Move.polish(Spot(it.0, it.1, 0)))
  game = first_day_with(moves).replay()
  expect game.shopper?.target == Spot(0, 3, 0)
  expect (game.cloths, game.cheer(), game.after_sale().cheer()) == (1, 15, 16)
  expect first_day_with(moves, rules: :original).replay().shopper?.target == Spot(3, 1, 0)
}

test "a saved shine that isn't allowed is skipped" {
  moves = List.filled(3, Move.shine)
  game = first_day_with(moves).replay()
  expect game.shopper?.turns_left == 5 and game.cloths == 0
  expect first_day_with(moves, rules: :original).replay().shopper?.turns_left == 3
}

// It counts for itself, from the rules in README.md.
test "in a day full of shines and polishes, the wait and the cloths add up, and nobody is tempted twice" (
  stall: Stall,
  seed: u16,
) {
  var game = Game(stall, seed), player = random.new(seed)
  var cloths = 2, wait = stall.patience, is_tempted = false
  loop {
    turn = random_turn(game, edit player) else break
    match player.below(14) {
      0 => {
        next = game.after_move(:shine)
        expect (next is not none) == (cloths > 0 and 0 < wait < game.heap.missing() - 1)
        game = next else continue
        (cloths, wait) = (cloths - 1, wait + 1)
      }
      // Most of these are tried anywhere in the pyramid, where few are allowed.
      1..=7 => {
        spots = if player.below(7) == 0 { game.polishable() } else { pyramid(stall.side) }
        at = player.choice(spots) else continue
        next = game.after_move(:polish(at))
        expect (next is not none) == game.polishable().has(at)
        game = next else continue
        expect not is_tempted
        (cloths, is_tempted) = (cloths - 1, true)
      }
      else => {
        sale = game.sold.size
        game = game.after_move(:turn(turn)) else panic("no such dimple")
        expect (game.sold.size > sale) == (wait == 1)
        if wait > 0 { wait -= 1 }
        if game.sold.get(sale) is some(room) {
          if room.kind is not :hall | :kitchen and not is_tempted { cloths = min(cloths + 1, 3) }
          if game.heap.missing() > stall.patience { wait = stall.patience }
          is_tempted = false
        }
      }
    }

    expect game.cloths == cloths and cloths >= 0 and (game.shopper?.turns_left else 0) == wait
  }

  expect game.is_over() and wait == 0
}
