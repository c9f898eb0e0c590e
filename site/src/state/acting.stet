// Acts out the last move, which has already taken effect. What cuts it short depends on its kind:
//
// - The player has to wait for a turn to end, so no move can cut it short.
// - No fruit moves in a polish, so the player needn't wait, and any move cuts it short.
// - A shine's sparkle goes on beside later moves, and another shine starts it again.
//
// Undo, a new day and another tab's save call `stop`, which ends them all.
import ../rules/cheer
import ../rules/game { Game, Move, Turn }
import ../rules/spot { Spot }
import ../scene/cues
import ../scene/playback { Playback }
import ../scene/rubbing { Rubbing }
import ./popups
import ./sound
import ./turntable

// The tray has one act at a time.
type Act = turn(Playback) | polish(Rubbing)

var act: Act? = none

// How long the act has been going on.
pub var seconds = 0.0

pub live turn: Playback? = if @act is some(:turn(acted)) { acted } else { none }
pub live polish: Rubbing? = if @act is some(:polish(acted)) { acted } else { none }
pub live is_fruit_moving = @turn is not none

// The move has to be one that was allowed in the game `before`.
pub fn start(before: Game, move: Move) {
  @seconds = 0.0
  match move {
    :turn(taken) => start_turn(before, taken)
    :polish(at) => start_polish(before, at)
    :shine => {
      @act = none
      sparkle()
    }
  }
}

pub fn stop() {
  @act = none
  sparkle.stop()
  popups.show([])
}

fn start_turn(before: Game, taken: Turn) {
  settled = before.after_settling(taken) else panic("the turn wasn't allowed")
  popups.show(cheer.changes(before.heap, settled.heap))
  sound.prepare()
  acted = Playback(settled, taken.at)
  if acted.chute.first() is some(sold) { bring_into_view(sold, settled) }
  @act = :turn(acted)
}

fn start_polish(before: Game, at: Spot) {
  from = before.shopper?.target else panic("nobody was waiting")
  shopper = before.after_polish(at)?.shopper else panic("the polish wasn't allowed")
  sound.prepare()
  bring_into_view(at, before)
  @act = :polish(Rubbing { shopper, from, side: before.heap.side })
}

// The player didn't ask for the tray to turn, so it does only for an orange that's round the side
// or the back. The slack is a little under a quarter of the way round.
fn bring_into_view(at: Spot, shown: Game) { turntable.face(at, shown.heap.side, slack: 1.4) }

// The countdown sparkles for as long as this runs. It isn't an act, since it goes by the clock and
// not by the canvas's frames, and lasts as long with reduced motion.
pub action sparkle() {
  restart if running

  await sleep(1200ms)
}

pub fn advance(elapsed: F64) {
  current = @act else return
  from = @seconds
  @seconds += elapsed
  for cue in cues.between(current.timed_cues(), from, @seconds) { sound.play(cue) }
  if @seconds < current.duration() { return }
  if current is :turn(acted) and not acted.chute.is_empty() {
    popups.show(cheer.changes(acted.settled.heap, acted.settled.after_sale().heap))
  }

  @act = none
}

fn Act.timed_cues(self) -> List<(F64, cues.Cue)> {
  match self {
    :turn(acted) => acted.timed_cues()
    :polish(_) => rubbing.timed_cues
  }
}

fn Act.duration(self) -> F64 {
  match self {
    :turn(acted) => acted.duration()
    :polish(_) => rubbing.duration
  }
}
