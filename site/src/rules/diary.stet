// What's saved between visits. It holds the moves and not the heap, so whatever has happened to the
// saved text, the heap that comes back was built by the rules. save.stet has the shape of that
// text.
import ./game { Game, Move, Rules, newest_rules }
import ./save { SavedMove }
import ./stall { Stall }

// This day makes a good first one, since its first shopper comes to the front of the tray.
pub const first_seed = 8

pub data Best { stall: Stall, cheer: Int, stars: Int }

// All that decides a day, before the player's first move.
pub data Opening { stall: Stall, seed: Int, rules: Rules = newest_rules }

pub fn Opening.morning(self) -> Game { Game(@stall, @seed, rules: @rules) }

pub data Day { opening: Opening, moves: List<SavedMove> = [] }

// `last_day` is the one that the player can go back to.
pub data Diary { today: Day, bests: List<Best> = [], last_day: Day? = none }

pub const first_visit = Diary {
  today: Day { opening: Opening { stall: :barrow, seed: first_seed } },
}

// Each move is a whole turn, a polish or a shine on the game that the earlier ones left, unless it
// isn't allowed there.
spec fn played(morning: Game, moves: [SavedMove]) -> Game {
  last = moves.last() else return morning
  before = played(morning, moves[..moves.size - 1])
  before.after_move(last.move()) else before
}

pub fn Diary.replay(self) -> Game {
  // The page makes a move by adding it to the diary, so this brings the claims on a move to the
  // page.
  spec opening = @today.opening
  claim identical(
    result,
    played(Game(opening.stall, opening.seed, rules: opening.rules), @today.moves),
  )
  claim result.rules == opening.rules
  claim not result.is_sale_due()

  var game = @today.opening.morning()
  for saved in @today.moves { game = game.after_move(saved.move()) else continue }

  game
}

// Whether both are at the same point of the same day, with the same day to go back to, whatever
// their records are.
pub fn Diary.has_same_game(self, other: Diary) -> Bool {
  claim result == (Diary { ..self, bests: other.bests } == other)

  @today == other.today and @last_day == other.last_day
}

pub fn Diary.play(edit self, move: Move) {
  claim @today.moves == old @today.moves + [SavedMove(move)]
    and @today.opening == old @today.opening
  claim identical(self, Diary { ..old self, today: @today, last_day: none })

  @today.moves.push(SavedMove(move))
  @last_day = none
}

pub fn Diary.undo(edit self) {
  // It stops at the morning, and neither ends an offer to go back nor renews one.
  claim identical(self, Diary { ..old self, today: @today })
    and @today.opening == old @today.opening

  _ = @today.moves.pop()
}

pub fn Diary.begin(edit self, stall: Stall, seed: Int) {
  claim @today.opening == Opening { stall, seed, rules: :polishing }
  claim @today.moves.is_empty() and @bests == old @bests
  claim @can_go_back() == (old @can_go_back() or not old @today.moves.is_empty())

  if not @today.moves.is_empty() { @last_day = @today }
  @today = Day { opening: Opening { stall, seed } }
}

pub fn Diary.can_go_back(self) -> Bool { @today.moves.is_empty() and @last_day is not none }

pub fn Diary.go_back(edit self) {
  claim not @can_go_back()

  // Whatever was saved, it changes no record, and never drops a day that has a move.
  claim @bests == old @bests
  claim if not old @today.moves.is_empty() or old @last_day is none { identical(self, old self) }

  if @can_go_back() and @last_day.take() is some(last) { @today = last }
}

// However many stalls the player looks at, going back gives exactly the day that was ended.
pub proof fn ended_day_comes_back(ended: Diary, mornings: [(Stall, Int)]) {
  require not ended.today.moves.is_empty() and not mornings.is_empty()
  claim after_beginning(ended, mornings).can_go_back()
  claim after_going_back(after_beginning(ended, mornings)) == Diary { ..ended, last_day: none }

  if mornings.size > 1 { ended_day_comes_back(ended, mornings[..mornings.size - 1]) }
}

spec fn after_beginning(diary: Diary, mornings: [(Stall, Int)]) -> Diary {
  (stall, seed) = mornings.last() else return diary
  var next = after_beginning(diary, mornings[..mornings.size - 1])
  next.begin(stall, seed)
  next
}

spec fn after_going_back(diary: Diary) -> Diary {
  var next = diary
  next.go_back()
  next
}

pub fn Diary.best_at(self, stall: Stall) -> Best? {
  @bests.first_where(best => best.stall == stall)
}

// Days differ, so the most cheer and the most stars may come from different ones.
pub fn Diary.record(edit self, cheer: Int, stars: Int) {
  stall = @today.opening.stall
  before = @best_at(stall) else Best { stall, cheer, stars }
  @bests.retain(best => best.stall != stall)
  @bests.push(Best { stall, cheer: max(cheer, before.cheer), stars: max(stars, before.stars) })
}
