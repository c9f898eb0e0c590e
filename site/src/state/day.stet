// The day that's being played.
import ../rules/game { Game }

pub var game = Game(:barrow, 1)
