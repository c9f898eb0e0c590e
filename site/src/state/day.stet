// The day that's being played.
import ../rules/game { Game, Move }
import ../rules/goals
import ../scene/playback { Playback }
import ./turntable

// This day makes a good first one, since its first shopper comes to the front of the tray.
const first_seed = 8

var latest = Game(:barrow, first_seed)
pub live star_goals = goals.for_day(Game(:barrow, first_seed))

// A turn takes effect at once, but the page acts it out before it shows the result.
pub var acting: Playback? = none
pub var acted_seconds = 0.0

// The game as the page shows it.
pub live game = @acting?.settled else @latest

pub fn play(move: Move) {
  settled = @latest.after_settling(move) else return
  @latest = @latest.after_turn(move) else return
  turn = Playback(settled, move.at)
  if turn.chute.first() is some(sold) { turntable.face(sold, settled.heap.side, slack: 1.4) }
  @acting = turn
  @acted_seconds = 0.0
}

pub fn advance(seconds: F64) {
  duration = @acting?.duration() else return
  @acted_seconds += seconds
  if @acted_seconds >= duration { stop_acting() }
}

pub fn stop_acting() {
  @acting = none
  @acted_seconds = 0.0
}
