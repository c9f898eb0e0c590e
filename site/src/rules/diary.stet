// What's saved between visits. It holds the moves and not the heap, so whatever has happened to the
// saved text, the heap that comes back was built by the rules.
import json { Json }
import ./game { Game, Move, Turn, Rules, newest_rules }
import ./spot { Spot }
import ./stall { Stall }

// This day makes a good first one, since its first shopper comes to the front of the tray.
const first_seed = 8

pub data Best { stall: Stall, cheer: Int, stars: Int }

// A move as it's saved, which is a turn with two flags. An earlier version couldn't read the save
// unless every move had a slot and a spot, even where they mean nothing. One that was made by hand
// is kept as it was written, whatever it has in those.
pub type SavedMove { slot: Int, at: Spot, is_polish: Bool = false, is_shine: Bool = false }
pub SavedMove is Json { omits_defaults = true }

pub fn SavedMove.new(move: Move) -> SavedMove {
  match move {
    :turn(turn) => SavedMove { slot: turn.slot, at: turn.at }
    :polish(at) => SavedMove { slot: 0, at, is_polish: true }
    // The crate has no such slot, so an earlier version skips this, and never takes it for a turn.
    :shine => SavedMove { slot: -1, at: Spot(0, 0, 0), is_shine: true }
  }
}

pub fn SavedMove.move(self) -> Move {
  if @is_polish { return :polish(@at) }
  if @is_shine { :shine } else { :turn(Turn { slot: @slot, at: @at }) }
}

pub data Day { stall: Stall, seed: Int, rules: Rules = :original, moves: List<SavedMove> }

// A save that names no rules is from before they first changed.
pub data Diary {
  stall: Stall = :barrow,
  seed: Int = first_seed,
  rules: Rules = :original,
  moves: List<SavedMove> = [],
  bests: List<Best> = [],
  last_day: Day? = none,
}

pub Diary is Json

pub const first_visit = Diary { rules: newest_rules }

pub proof fn moves_replay_as_made(game: Game, turn: Turn, at: Spot) {
  claim identical(game.after_move(SavedMove(:turn(turn)).move()), game.after_turn(turn))
  claim identical(game.after_move(SavedMove(:polish(at)).move()), game.after_polish(at))
  claim identical(game.after_move(SavedMove(:shine).move()), game.after_shine())
}

// Each move is a whole turn, a polish or a shine on the game that the earlier ones left, unless it
// isn't allowed there.
spec fn played(morning: Game, moves: [SavedMove]) -> Game {
  last = moves.last() else return morning
  before = played(morning, moves[..moves.size - 1])
  before.after_move(last.move()) else before
}

pub fn Diary.replay(self) -> Game {
  // The page makes a move by adding it to the diary, so this brings the claims on a move to the
  // page.
  claim identical(result, played(Game(@stall, @seed, rules: @rules), @moves))
  claim result.rules == @rules
  claim not result.is_sale_due()

  var game = Game(@stall, @seed, rules: @rules)
  for saved in @moves { game = game.after_move(saved.move()) else continue }

  game
}

fn Diary.today(self) -> Day {
  Day { stall: @stall, seed: @seed, rules: @rules, moves: @moves }
}

// Whether both are at the same point of the same day, with the same day to go back to, whatever
// their records are.
pub fn Diary.has_same_game(self, other: Diary) -> Bool {
  claim result == (Diary { ..self, bests: other.bests } == other)

  @today() == other.today() and @last_day == other.last_day
}

pub fn Diary.play(edit self, move: Move) {
  claim @moves == old @moves + [SavedMove(move)]
  claim identical(self, Diary { ..old self, moves: @moves, last_day: none })

  @moves.push(SavedMove(move))
  @last_day = none
}

pub fn Diary.undo(edit self) {
  // It stops at the morning, and neither ends an offer to go back nor renews one.
  claim identical(self, Diary { ..old self, moves: @moves })

  _ = @moves.pop()
}

pub fn Diary.begin(edit self, stall: Stall, seed: Int) {
  claim @stall == stall and @seed == seed and @moves.is_empty() and @bests == old @bests
  claim @rules == :polishing
  claim @can_go_back() == (old @can_go_back() or not old @moves.is_empty())

  if not @moves.is_empty() { @last_day = @today() }
  self = Diary { ..self, stall, seed, rules: newest_rules, moves: [] }
}

pub fn Diary.can_go_back(self) -> Bool { @moves.is_empty() and @last_day is not none }

pub fn Diary.go_back(edit self) {
  claim not @can_go_back()

  // Whatever was saved, it changes no record, and never drops a day that has a move.
  claim @bests == old @bests
  claim if not old @moves.is_empty() or old @last_day is none { identical(self, old self) }

  if @can_go_back() and @last_day is some(last) {
    Day { stall, seed, rules, moves } = last
    self = Diary { ..self, stall, seed, rules, moves, last_day: none }
  }
}

// However many stalls the player looks at, going back gives exactly the day that was ended.
pub proof fn ended_day_comes_back(ended: Diary, mornings: [(Stall, Int)]) {
  require not ended.moves.is_empty() and not mornings.is_empty()
  claim after_beginning(ended, mornings).can_go_back()
  claim after_going_back(after_beginning(ended, mornings)) == Diary { ..ended, last_day: none }

  if mornings.size > 1 { ended_day_comes_back(ended, mornings[..mornings.size - 1]) }
}

spec fn after_beginning(diary: Diary, mornings: [(Stall, Int)]) -> Diary {
  (stall, seed) = mornings.last() else return diary
  var next = after_beginning(diary, mornings[..mornings.size - 1])
  next.begin(stall, seed)
  next
}

spec fn after_going_back(diary: Diary) -> Diary {
  var next = diary
  next.go_back()
  next
}

pub fn Diary.best_at(self, stall: Stall) -> Best? {
  @bests.first_where(best => best.stall == stall)
}

// Days differ, so the most cheer and the most stars may come from different ones.
pub fn Diary.record(edit self, cheer: Int, stars: Int) {
  stall = @stall
  before = @best_at(stall) else Best { stall, cheer, stars }
  @bests.retain(best => best.stall != stall)
  @bests.push(Best { stall, cheer: max(cheer, before.cheer), stars: max(stars, before.stars) })
}
