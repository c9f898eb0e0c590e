// The move that the player is thinking about.
import ../rules/cheer
import ../rules/diary { Opening }
import ../rules/game { Move, Turn }
import ../rules/room { Room }
import ../rules/spot { Spot, pyramid }
import ../scene/camera { Point }
import ./acting
import ./day
import ./presses { Press }
import ./turntable

pub var slot = 0

// While the player is choosing an orange to polish, no room is in hand.
pub var is_choosing_polish = false

tested claim if @is_choosing_polish {
  not acting.is_fruit_moving and day.game.polish_refusal() is none
}

task follow_day {
  restart on day.diary

  cancel_polish()
}

// A room in one day's heap, or a dimple if `room` is none.
data Target { at: Spot, room: Room?, opening: Opening }

var target: Target? = none

// Where the mouse is on the canvas, while that's what the player is pointing with.
pub var mouse: Point? = none

// The dimple or the room that the player is pointing at, for as long as it's still there.
pub live focus = if @target is some(chosen) and target_at(chosen.at) == chosen {
  chosen.at
} else {
  none
}

tested claim if @focus is some(at) { day.game.heap.has(at) or day.game.heap.is_dimple(at) }
tested claim if acting.is_fruit_moving { @mouse is none or @focus is none }

// The game as it would be with the chosen room settled there, or that orange polished, if it can
// be.
pub live trial = try_out()

// Every preview comes from this, so that it allows for the move that's about to be made.
pub live outlook = @trial else day.game

fn target_at(at: Spot) -> Target? {
  heap = day.game.heap
  if not heap.has(at) and not heap.is_dimple(at) { return none }
  Target { at, room: heap.rooms.get(at), opening: day.opening }
}

fn try_out() -> game.Game? {
  if acting.is_fruit_moving { return none }
  if @is_choosing_polish { return day.game.after_polish(try @focus) }
  day.game.after_settling(Turn { slot: @slot, at: try @focus })
}

pub fn choose(chosen: Int) {
  cancel_polish()
  @slot = chosen
}

pub live can_polish = not acting.is_fruit_moving and day.game.polish_refusal() is none

pub fn toggle_polish() {
  if not @is_choosing_polish and not @can_polish { return }
  @is_choosing_polish = not @is_choosing_polish

  // Otherwise one tap would polish an orange that was only being looked in on.
  @target = none
}

pub fn cancel_polish() {
  if @is_choosing_polish { toggle_polish() }
}

pub live can_shine = not acting.is_fruit_moving and day.game.shine_refusal() is none

pub fn shine(press: Press) {
  if not @can_shine or presses.is_early(press) { return }
  cancel_polish()
  day.play(:shine)
}

pub fn point_at(at: Spot?, with_mouse: Point? = none) {
  @mouse = with_mouse
  @target = if at is some(spot) { target_at(spot) } else { none }
}

// A finger can't hover, so its first tap shows what would happen, and its second makes the move.
pub fn tap(at: Spot?, press: Press) {
  if at == @focus { confirm(press) } else { point_at(at) }
}

// Makes the move that's being tried, which is a turn or a polish.
pub fn confirm(press: Press) {
  at = @focus else return
  if @trial is none or presses.is_early(press) { return }
  point_at(none)
  move: Move = if @is_choosing_polish { :polish(at) } else { :turn(Turn { slot: @slot, at }) }
  cancel_polish()
  day.play(move)
}

pub fn step(direction: Int) {
  if @is_choosing_polish {
    // An orange on the rim can be hidden by the next, unless it's nearly in front.
    step_among(day.game.polishable(), direction, slack: 0.45)
  } else {
    step_among(day.game.heap.dimples(), direction)
  }
}

pub fn visit(direction: Int) {
  heap = day.game.heap
  step_among(pyramid(heap.side).filter(at => heap.has(at)), direction)
  if @focus is some(at) and cheer.is_buried(heap, at) { turntable.peek() }
}

// Goes to the next of these spots or the previous one, and brings it into view.
fn step_among(spots: [Spot], direction: Int, slack: F64 = 0.9) {
  if spots.is_empty() { return }
  current = spots.find_where(at => at == @focus) else (if direction > 0 { -1 } else { 0 })
  next = spots[(current + direction).floor_mod(spots.size)]
  point_at(next)
  turntable.face(next, day.game.heap.side, slack: slack)
}
