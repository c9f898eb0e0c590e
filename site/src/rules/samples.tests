// Heaps and days for tests to start from.
import json
import random { Rng }
import ./diary { Day, Diary, Opening, first_visit }
import ./game { Game, Move, Rules, Turn, newest_rules }
import ./goals
import ./heap { Heap }
import ./room { Kind, Room }
import ./save { SavedDiary, SavedMove }
import ./spot { Spot, pyramid }
import ./stall { Stall }

// Settles an orange at each spot in turn. Those that `kinds` doesn't name are halls.
pub fn heap_of(side: Int, spots: [Spot], kinds: List<(Spot, Kind)> = []) -> Heap {
  var built = Heap(side)
  for number, at in spots {
    kind = kinds.first_where(it => it.0 == at).map(it => it.1) else Kind.hall
    if not built.settle(at, Room { number, kind }) { panic("that spot isn't a dimple") }
  }

  built
}

pub fn full_heap(side: Int, kinds: List<(Spot, Kind)> = []) -> Heap {
  heap_of(side, pyramid(side), kinds: kinds)
}

// A heap with a full tray, and then an orange in whichever dimple each choice picks.
pub fn ragged_heap(choices: [u8]) -> Heap {
  var built = heap_of(5, pyramid(5)[..25])
  for choice in choices {
    // Generated lists are short, so each choice is used several times to get tall heaps.
    for _ in 0..3 {
      dimples = built.dimples()
      if dimples.is_empty() { break }
      _ = built.settle(dimples[Int(choice) % dimples.size], Room {
        number: built.rooms.size,
        kind: :hall,
      })
    }
  }

  built
}

// Any room of the crate, in any dimple. It's none once the day is over.
pub fn random_turn(game: Game, edit player: Rng) -> Turn? {
  at = try player.choice(game.heap.dimples())
  Turn { slot: player.below(3), at }
}

// `settled` is the game between the two halves of the turn.
pub data Played { before: Game, turn: Turn, settled: Game, after: Game }

// Every turn of a day that's played at random. On average, the player tries to shine before one
// turn in `shine_rarity`, or never if that's none.
pub fn random_day(stall: Stall, seed: Int, shine_rarity: Int? = none) -> List<Played> {
  var before = Game(stall, seed), player = random.new(seed), turns = List<Played>()
  loop {
    while shine_rarity is some(n) and player.below(n) == 0 {
      before = before.after_shine() else break
    }

    turn = random_turn(before, edit player) else return turns
    settled = before.after_settling(turn) else panic("a dimple was refused")
    after = before.after_turn(turn) else panic("a dimple was refused")
    turns.push(Played { before, turn, settled, after })
    before = after
  }
}

// How a day that's played at random ends.
pub fn evening_of(day: [Played]) -> Game { day[day.size - 1].after }

// What the page saves for a diary.
pub fn text_of(diary: Diary) -> Text { json.encode(SavedDiary(diary)) }

pub fn diary_of(text: Str) -> Diary { json.decode<SavedDiary>(text).diary() }

// A diary with these moves on the first day, whether or not they're allowed.
pub fn first_day_with(moves: [Move], rules: Rules = newest_rules) -> Diary {
  opening = Opening { ..first_visit.today.opening, rules }
  Diary { today: Day { opening, moves: moves.map(move => SavedMove(move)) } }
}

// The game after this many of the turns that Granny takes when she isn't polishing.
pub fn after_plain_turns(stall: Stall, seed: Int, turns: Int) -> Game {
  played_plainly(Game(stall, seed), turns)
}

pub fn played_plainly(start: Game, turns: Int) -> Game {
  var game = start
  for _ in 0..turns {
    game = game.after_turn(goals.grannys_turn(game) else break) else panic("a dimple was refused")
  }

  game
}
