// What's saved between visits. It holds the moves and not the heap, so whatever has happened to the
// saved text, the heap that comes back was built by the rules.
import json { Json }
import ./game { Game, Move, Rules, newest_rules }
import ./spot { Spot }
import ./stall { Stall }

// This day makes a good first one, since its first shopper comes to the front of the tray.
const first_seed = 8

pub data Best { stall: Stall, cheer: Int, stars: Int }

// Any kind of move. This isn't a variant, so that a turn is saved as it always was. A polish has no
// use for its slot, nor a shine for either field, but an earlier version couldn't read the records
// without them.
pub data Entry { slot: Int, at: Spot, is_polish: Bool = false, is_shine: Bool = false }
pub Entry is Json { omits_defaults = true }

pub fn Entry.turn(move: Move) -> Entry { Entry { slot: move.slot, at: move.at } }

pub fn Entry.polish(at: Spot) -> Entry { Entry { slot: 0, at, is_polish: true } }

// The crate has no such slot, so an earlier version skips this, and never takes it for a turn.
pub fn Entry.shine() -> Entry { Entry { slot: -1, at: Spot(0, 0, 0), is_shine: true } }

pub data Day { stall: Stall, seed: Int, rules: Rules = :original, moves: List<Entry> }

// A save that names no rules is from before they first changed.
pub data Diary {
  stall: Stall = :barrow,
  seed: Int = first_seed,
  rules: Rules = :original,
  moves: List<Entry> = [],
  bests: List<Best> = [],
  last_day: Day? = none,
}

pub Diary is Json

pub const first_visit = Diary { rules: newest_rules }

// It's none if the move isn't allowed.
fn after_entry(game: Game, entry: Entry) -> Game? {
  // Once a shopper has been tempted, no move shifts their hand, and only a shine costs a cloth,
  // until they've bought that orange.
  claim if game.shopper is some(waiting) and waiting.is_tempted and result is some(next) {
    next.cloths == game.cloths - (if entry.is_shine { 1 } else { 0 })
      and (next.sold == game.sold + [game.heap.rooms[waiting.target]]
        or (next.shopper is some(later) and later.is_tempted and later.target == waiting.target))
  }

  Entry { slot, at, is_polish, is_shine } = entry
  if is_polish { return game.after_polish(at) }
  if is_shine { game.after_shine() } else { game.after_turn(Move { slot, at }) }
}

pub proof fn entries_replay_as_made(game: Game, move: Move, at: Spot) {
  claim identical(after_entry(game, Entry.turn(move)), game.after_turn(move))
  claim identical(after_entry(game, Entry.polish(at)), game.after_polish(at))
  claim identical(after_entry(game, Entry.shine()), game.after_shine())
}

// Each move is a whole turn, a polish or a shine on the game that the earlier ones left, unless it
// isn't allowed there.
spec fn played(morning: Game, moves: [Entry]) -> Game {
  last = moves.last() else return morning
  before = played(morning, moves[..moves.size - 1])
  after_entry(before, last) else before
}

pub fn Diary.replay(self) -> Game {
  // The page makes a move by adding it to the diary, so this brings the claims on a turn to the
  // page.
  claim identical(result, played(Game(@stall, @seed, rules: @rules), @moves))
  claim result.rules == @rules
  claim not result.is_sale_due()

  var game = Game(@stall, @seed, rules: @rules)
  for move in @moves { game = after_entry(game, move) else continue }

  game
}

fn Diary.today(self) -> Day {
  Day { stall: @stall, seed: @seed, rules: @rules, moves: @moves }
}

// Whether both are at the same point of the same day, with the same day to go back to, whatever
// their records are.
pub fn Diary.has_same_game(self, other: Diary) -> Bool {
  claim result == (Diary { ..self, bests: other.bests } == other)

  @today() == other.today() and @last_day == other.last_day
}

pub fn Diary.play(edit self, move: Entry) {
  claim @moves == old @moves + [move]
  claim identical(self, Diary { ..old self, moves: @moves, last_day: none })

  @moves.push(move)
  @last_day = none
}

pub fn Diary.undo(edit self) {
  // It stops at the morning, and neither ends an offer to go back nor renews one.
  claim identical(self, Diary { ..old self, moves: @moves })

  _ = @moves.pop()
}

pub fn Diary.begin(edit self, stall: Stall, seed: Int) {
  claim @stall == stall and @seed == seed and @moves.is_empty() and @bests == old @bests
  claim @rules == :polishing
  claim @can_go_back() == (old @can_go_back() or not old @moves.is_empty())

  if not @moves.is_empty() { @last_day = @today() }
  self = Diary { ..self, stall, seed, rules: newest_rules, moves: [] }
}

pub fn Diary.can_go_back(self) -> Bool { @moves.is_empty() and @last_day is not none }

pub fn Diary.go_back(edit self) {
  claim not @can_go_back()

  // Whatever was saved, it changes no record, and never drops a day that has a move.
  claim @bests == old @bests
  claim if not old @moves.is_empty() or old @last_day is none { identical(self, old self) }

  if @can_go_back() and @last_day is some(last) {
    Day { stall, seed, rules, moves } = last
    self = Diary { ..self, stall, seed, rules, moves, last_day: none }
  }
}

// However many stalls the player looks at, going back gives exactly the day that was ended.
pub proof fn ended_day_comes_back(ended: Diary, mornings: [(Stall, Int)]) {
  require not ended.moves.is_empty() and not mornings.is_empty()
  claim after_beginning(ended, mornings).can_go_back()
  claim after_going_back(after_beginning(ended, mornings)) == Diary { ..ended, last_day: none }

  if mornings.size > 1 { ended_day_comes_back(ended, mornings[..mornings.size - 1]) }
}

spec fn after_beginning(diary: Diary, mornings: [(Stall, Int)]) -> Diary {
  (stall, seed) = mornings.last() else return diary
  var next = after_beginning(diary, mornings[..mornings.size - 1])
  next.begin(stall, seed)
  next
}

spec fn after_going_back(diary: Diary) -> Diary {
  var next = diary
  next.go_back()
  next
}

pub fn Diary.best_at(self, stall: Stall) -> Best? {
  @bests.first_where(best => best.stall == stall)
}

// Days differ, so the most cheer and the most stars may come from different ones.
pub fn Diary.record(edit self, cheer: Int, stars: Int) {
  stall = @stall
  before = @best_at(stall) else Best { stall, cheer, stars }
  @bests.retain(best => best.stall != stall)
  @bests.push(Best { stall, cheer: max(cheer, before.cheer), stars: max(stars, before.stars) })
}
