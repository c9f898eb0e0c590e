// The sounds of a move, and when each falls.

pub type Cue = thud(layer: Int) | squeak | till | ting | fanfare

// Of these cues and their times, those that fall after `from`, up to and including `to`.
pub fn between(timed: [(F64, Cue)], from: F64, to: F64) -> List<Cue> {
  timed.filter(it => from < it.0 <= to).map(it => it.1)
}
