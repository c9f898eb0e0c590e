// The shape of the saved text, which has to stay as earlier versions read and wrote it. No other
// module sees these types' fields.
import json { Json }
import ./diary { Best, Day, Diary, Opening, first_seed }
import ./game { Game, Move, Rules, Turn }
import ./spot { Spot }
import ./stall { Stall }

// A move as it's saved, which is a turn with two flags. An earlier version couldn't read the save
// unless every move had a slot and a spot, even where they mean nothing. One that was made by hand
// is kept as it was written, whatever it has in those.
pub type SavedMove { slot: Int, at: Spot, is_polish: Bool = false, is_shine: Bool = false }
pub SavedMove is Json { omits_defaults = true }

pub fn SavedMove.new(move: Move) -> SavedMove {
  match move {
    :turn(turn) => SavedMove { slot: turn.slot, at: turn.at }
    :polish(at) => SavedMove { slot: 0, at, is_polish: true }
    // The crate has no such slot, so an earlier version skips this, and never takes it for a turn.
    :shine => SavedMove { slot: -1, at: Spot(0, 0, 0), is_shine: true }
  }
}

pub fn SavedMove.move(self) -> Move {
  if @is_polish { return :polish(@at) }
  if @is_shine { :shine } else { :turn(Turn { slot: @slot, at: @at }) }
}

pub proof fn moves_replay_as_made(game: Game, turn: Turn, at: Spot) {
  claim identical(game.after_move(SavedMove(:turn(turn)).move()), game.after_turn(turn))
  claim identical(game.after_move(SavedMove(:polish(at)).move()), game.after_polish(at))
  claim identical(game.after_move(SavedMove(:shine).move()), game.after_shine())
}

// Today's fields stand beside the records, and any of them may be missing. A save that names no
// rules is from before they first changed.
pub type SavedDiary {
  stall: Stall = :barrow,
  seed: Int = first_seed,
  rules: Rules = :original,
  moves: List<SavedMove> = [],
  bests: List<Best> = [],
  last_day: SavedDay? = none,
}

pub SavedDiary is Json

pub fn SavedDiary.new(diary: Diary) -> SavedDiary {
  SavedDay { stall, seed, rules, moves } = SavedDay(diary.today)
  last_day = diary.last_day.map(day => SavedDay(day))
  SavedDiary { stall, seed, rules, moves, bests: diary.bests, last_day }
}

pub fn SavedDiary.diary(self) -> Diary {
  today = SavedDay { stall: @stall, seed: @seed, rules: @rules, moves: @moves }
  Diary { today: today.day(), bests: @bests, last_day: @last_day?.day() }
}

// Nothing is lost or changed on the way into the saved shape, or out of it.
pub proof fn diaries_keep_their_meaning(diary: Diary, saved: SavedDiary) {
  claim SavedDiary(diary).diary() == diary
  claim SavedDiary(saved.diary()) == saved
}

// The last day may lack only its rules.
type SavedDay { stall: Stall, seed: Int, rules: Rules = :original, moves: List<SavedMove> }
pub SavedDay is Json

fn SavedDay.new(day: Day) -> SavedDay {
  Opening { stall, seed, rules } = day.opening
  SavedDay { stall, seed, rules, moves: day.moves }
}

fn SavedDay.day(self) -> Day {
  Day { opening: Opening { stall: @stall, seed: @seed, rules: @rules }, moves: @moves }
}
