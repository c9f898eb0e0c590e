// The day that's being played, and its save.
import storage
import ../rules/diary { Diary, first_visit }
import ../rules/game { Move }
import ../rules/goals
import ../rules/save { SavedDiary }
import ../rules/stall { Stall }
import ./acting
import ./presses { Press }
import ./turntable

// Only `:unsent` outlasts a browser that's killed. Earlier versions saved in `:local`, so what they
// left there stands in until this one has saved.
live older = storage.slot("diary", SavedDiary(first_visit))
live saved = storage.slot("diary", @older.value, area: :unsent, on.outside_change: acting.stop())
pub live diary = @saved.value.diary()
live latest = @diary.replay()
pub live can_undo = not @diary.today.moves.is_empty()

// This ends at the next save, even if the browser has no room for it.
pub live is_unreadable = @saved.found is none and (@saved.is_unreadable or @older.is_unreadable)
pub live has_older_save = @older.found is not none

// The goals take a whole game to work out, so they follow only what they depend on.
pub live opening = @diary.today.opening
pub live star_goals = goals.for_day(@opening.morning())

// The game as the page shows it. A turn takes effect at once, but its sale is acted out first.
pub live game = acting.turn?.settled else @latest

// A tab may not have heard what another has saved. The player was then looking at a different game,
// so the tab just catches up, and this returns false.
fn save(change: pure fn(edit Diary)) -> Bool {
  shown = copy @diary
  @saved.change(it => {
    var newest = it.diary()
    if not newest.has_same_game(shown) { return false }
    change(edit newest)
    it = SavedDiary(newest)
    true
  })
}

pub fn play(move: Move) {
  before = copy @latest
  after = before.after_move(move) else return
  reached = after.cheer()
  stars = goals.stars(@star_goals, reached)
  was_played = save(it => {
    it.play(move)
    if after.is_over() { it.record(reached, stars) }
  })

  if was_played { acting.start(before, move) }
}

pub fn undo() {
  // Undo's key works in the morning too, where a save would end the notice of an unreadable one.
  if not @can_undo { return @saved.read_again() }
  acting.stop()
  _ = save(it => it.undo())
}

// Returns false if the tab had to catch up instead.
pub fn begin(stall: Stall, press: Press) -> Bool {
  begin_day(stall, Random.below(1_000_000_000), press)
}

pub fn start_over(press: Press) { _ = begin_day(@opening.stall, @opening.seed, press) }

fn begin_day(stall: Stall, seed: Int, press: Press) -> Bool {
  acting.stop()
  turntable.reset()
  if not save(it => it.begin(stall, seed)) { return false }
  presses.note_new_day(press)
  true
}

pub fn go_back() {
  if save(it => it.go_back()) { turntable.reset() }
}
