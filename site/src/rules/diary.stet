// What's saved between visits. It holds the moves and not the heap, so whatever has happened to the
// saved text, the heap that comes back was built by the rules.
import json { Json }
import ./game { Game, Move }
import ./stall { Stall }

// This day makes a good first one, since its first shopper comes to the front of the tray.
const first_seed = 8

pub data Best { stall: Stall, cheer: Int, stars: Int }

pub data Diary {
  stall: Stall = :barrow,
  seed: Int = first_seed,
  moves: List<Move> = [],
  bests: List<Best> = [],
}

pub Diary is Json

// Each move is a whole turn on the game that the earlier ones left, unless it isn't allowed there.
spec fn played(morning: Game, moves: [Move]) -> Game {
  last = moves.last() else return morning
  before = played(morning, moves[..moves.size - 1])
  before.after_turn(last) else before
}

pub fn Diary.replay(self) -> Game {
  // The page makes a move by adding it to the diary, so this brings the claims on a turn to the
  // page.
  claim identical(result, played(Game(@stall, @seed), @moves))
  claim not result.is_sale_due()

  var game = Game(@stall, @seed)
  for move in @moves { game = game.after_turn(move) else continue }

  game
}

// Whether both are at the same point of the same day, whatever their records are.
pub fn Diary.has_same_game(self, other: Diary) -> Bool {
  @stall == other.stall and @seed == other.seed and @moves == other.moves
}

pub fn Diary.best_at(self, stall: Stall) -> Best? {
  @bests.first_where(best => best.stall == stall)
}

// Days differ, so the most cheer and the most stars may come from different ones.
pub fn Diary.record(edit self, cheer: Int, stars: Int) {
  stall = @stall
  before = @best_at(stall) else Best { stall, cheer, stars }
  @bests.retain(best => best.stall != stall)
  @bests.push(Best { stall, cheer: max(cheer, before.cheer), stars: max(stars, before.stars) })
}
