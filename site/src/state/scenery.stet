// What the canvas should show now.
import ../rules/spot { Spot }
import ../scene/bubbles
import ../scene/layout { Piece }
import ../scene/playback
import ../scene/rubbing
import ./acting
import ./aim
import ./day

live trial_spot = if aim.trial is none or aim.is_choosing_polish { none } else { aim.focus }

live all_bubbles = if aim.is_choosing_polish {
  bubbles.for_polishes(day.game)
} else {
  bubbles.for_dimples(day.game, aim.slot)
}

pub live pieces = acting.turn?.pieces(acting.seconds) else between_turns()

pub live chute = if acting.is_fruit_moving and playback.is_pulling(acting.seconds) {
  List<Spot>()
} else {
  aim.outlook.chute()
}

pub live hour = time_of_day()

fn between_turns() -> List<Piece> {
  others =
    @all_bubbles.filter(piece => not (piece.shape is :dimple_bubble(at, _) and at == @trial_spot))
  is_dull = acting.polish is not none and not rubbing.has_gleam(acting.seconds)
  polished = if is_dull { none } else { day.game.polished() }
  actors = acting.polish?.pieces(acting.seconds) else layout.pointing_hand(day.game)
  layout.at_rest(aim.outlook.heap, trial: @trial_spot, polished: polished) + others + actors
}

// The sun goes down as the pyramid goes up.
fn time_of_day() -> F64 {
  added = day.game.heap.rooms.size - day.game.stall.stocked
  F64(added) / F64(added + day.game.heap.missing())
}
