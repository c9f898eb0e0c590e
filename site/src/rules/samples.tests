// Heaps and days for tests to start from.
import random
import ./game { Game, Move }
import ./goals
import ./heap { Heap }
import ./room { Kind, Room }
import ./spot { Spot, pyramid }
import ./stall { Stall }

// Settles an orange at each spot in turn. Those that `kinds` doesn't name are halls.
pub fn heap_of(side: Int, spots: [Spot], kinds: List<(Spot, Kind)> = []) -> Heap {
  var built = Heap(side)
  for number, at in spots {
    kind = kinds.first_where(it => it.0 == at).map(it => it.1) else Kind.hall
    if not built.settle(at, Room { number, kind }) { panic("that spot isn't a dimple") }
  }

  built
}

pub fn full_heap(side: Int, kinds: List<(Spot, Kind)> = []) -> Heap {
  heap_of(side, pyramid(side), kinds: kinds)
}

// A heap with a full tray, and then an orange in whichever dimple each choice picks.
pub fn ragged_heap(choices: [u8]) -> Heap {
  var built = heap_of(5, pyramid(5)[..25])
  for choice in choices {
    // Generated lists are short, so each choice is used several times to get tall heaps.
    for _ in 0..3 {
      dimples = built.dimples()
      if dimples.is_empty() { break }
      _ = built.settle(dimples[Int(choice) % dimples.size], Room {
        number: built.rooms.size,
        kind: :hall,
      })
    }
  }

  built
}

// `settled` is the game between the two halves of the turn.
pub data Turn { before: Game, move: Move, settled: Game, after: Game }

// Every turn of a day that's played at random.
pub fn random_day(stall: Stall, seed: Int) -> List<Turn> {
  var before = Game(stall, seed), player = random.new(seed), turns = List<Turn>()
  loop {
    at = player.choice(before.heap.dimples()) else return turns
    move = Move { slot: player.below(3), at }
    settled = before.after_settling(move) else panic("a dimple was refused")
    after = before.after_turn(move) else panic("a dimple was refused")
    turns.push(Turn { before, move, settled, after })
    before = after
  }
}

// The game after this many of the moves that Granny makes when she isn't polishing.
pub fn after_plain_moves(stall: Stall, seed: Int, turns: Int) -> Game {
  played_plainly(Game(stall, seed), turns)
}

pub fn played_plainly(start: Game, turns: Int) -> Game {
  var game = start
  for _ in 0..turns {
    game = game.after_turn(goals.grannys_move(game) else break) else panic("a dimple was refused")
  }

  game
}
