// The day that's being played.
import storage
import ../rules/cheer
import ../rules/diary { Diary, first_visit }
import ../rules/game { Turn }
import ../rules/goals
import ../rules/save { SavedDiary }
import ../rules/spot { Spot }
import ../rules/stall { Stall }
import ../scene/playback { Playback }
import ../scene/rubbing { Rubbing }
import ./popups
import ./presses { Press }
import ./sound
import ./turntable

// Only `:unsent` outlasts a browser that's killed. Earlier versions saved in `:local`, so what they
// left there stands in until this one has saved.
live older = storage.slot("diary", SavedDiary(first_visit))
live saved = storage.slot("diary", @older.value, area: :unsent, on.outside_change: interrupt())
pub live diary = @saved.value.diary()
live latest = @diary.replay()
pub live can_undo = not @diary.today.moves.is_empty()

// This ends at the next save, even if the browser has no room for it.
pub live is_unreadable = @saved.found is none and (@saved.is_unreadable or @older.is_unreadable)
pub live has_older_save = @older.found is not none

// The goals take a whole game to work out, so they follow only what they depend on.
pub live opening = @diary.today.opening
pub live star_goals = goals.for_day(@opening.morning())

// A turn takes effect at once, but the page acts it out before it shows the result.
pub var acting: Playback? = none
pub var acted_seconds = 0.0

// A polish is acted out too, but no fruit moves, so the player needn't wait for it.
pub var polishing: Rubbing? = none
pub var polished_seconds = 0.0

// The game as the page shows it.
pub live game = @acting?.settled else @latest

// A tab may not have heard what another has saved. The player was then looking at a different game,
// so the tab just catches up, and this returns false.
fn save(change: pure fn(edit Diary)) -> Bool {
  shown = copy @diary
  @saved.change(it => {
    var newest = it.diary()
    if not newest.has_same_game(shown) { return false }
    change(edit newest)
    it = SavedDiary(newest)
    true
  })
}

pub fn take_turn(turn: Turn) {
  settled = @latest.after_settling(turn) else return
  changes = cheer.changes(@latest.heap, settled.heap)
  reached = settled.cheer()
  stars = goals.stars(@star_goals, reached)
  was_played = save(it => {
    it.play(:turn(turn))
    if settled.is_over() { it.record(reached, stars) }
  })

  if not was_played { return }
  popups.show(changes)
  sound.prepare()
  acted = Playback(settled, turn.at)
  if acted.chute.first() is some(sold) { turntable.face(sold, settled.heap.side, slack: 1.4) }
  @polishing = none
  @acting = acted
  @acted_seconds = 0.0
}

pub fn polish(at: Spot) {
  from = @latest.shopper?.target else return
  shopper = @latest.after_polish(at)?.shopper else return
  if not save(it => it.play(:polish(at))) { return }
  sound.prepare()
  side = @latest.heap.side
  turntable.face(at, side, slack: 1.4)
  @polishing = Rubbing { shopper, from, side }
  @polished_seconds = 0.0
}

pub fn shine() {
  if @latest.after_shine() is none { return }
  if not save(it => it.play(:shine)) { return }
  @polishing = none
  sparkle()
}

// The countdown sparkles for as long as this runs.
pub action sparkle() {
  restart if running

  await sleep(1200ms)
}

pub fn undo() {
  // Undo's key works in the morning too, where a save would end the notice of an unreadable one.
  if not @can_undo { return @saved.read_again() }
  interrupt()
  _ = save(it => it.undo())
}

// Returns false if the tab had to catch up instead.
pub fn begin(stall: Stall, press: Press) -> Bool {
  begin_day(stall, Random.below(1_000_000_000), press)
}

pub fn start_over(press: Press) { _ = begin_day(@opening.stall, @opening.seed, press) }

fn begin_day(stall: Stall, seed: Int, press: Press) -> Bool {
  interrupt()
  turntable.reset()
  if not save(it => it.begin(stall, seed)) { return false }
  presses.note_new_day(press)
  true
}

pub fn go_back() {
  if save(it => it.go_back()) { turntable.reset() }
}

pub fn advance(seconds: F64) {
  if @polishing is not none { advance_polish(seconds) }
  turn = @acting else return
  for cue in turn.cues(@acted_seconds, @acted_seconds + seconds) { sound.play(cue) }
  @acted_seconds += seconds
  if @acted_seconds < turn.duration() { return }
  if not turn.chute.is_empty() { popups.show(cheer.changes(turn.settled.heap, @latest.heap)) }
  stop_acting()
}

fn advance_polish(seconds: F64) {
  for cue in rubbing.cues(@polished_seconds, @polished_seconds + seconds) { sound.play(cue) }
  @polished_seconds += seconds
  if @polished_seconds >= rubbing.duration { @polishing = none }
}

// Drops whatever is still being shown of the last move.
fn interrupt() {
  @polishing = none
  sparkle.stop()
  stop_acting()
  popups.show([])
}

fn stop_acting() {
  @acting = none
  @acted_seconds = 0.0
}
