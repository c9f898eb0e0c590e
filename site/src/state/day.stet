// The day that's being played.
import ../rules/game { Game, Move }
import ../rules/goals

// This day makes a good first one, since its first shopper comes to the front of the tray.
const first_seed = 8

pub var game = Game(:barrow, first_seed)
pub live star_goals = goals.for_day(Game(:barrow, first_seed))

pub fn play(move: Move) { @game = @game.after_turn(move) else return }
