// The cheer that earns each star. Some days deal far better rooms than others, so the goals come
// from Granny Pith, a simple player who plays the same day first. That keeps them within reach.
import ./cheer
import ./game { Game, Turn, marmalade_price }
import ./spot { Spot }

// Granny keeps her cloth unless a polish adds this much.
const worth_a_cloth = 5

pub fn for_day(morning: Game) -> List<Int> {
  var best = granny_plays(morning, may_polish: false).cheer()
  if morning.rules != :original {
    best = max(best, granny_plays(morning, may_polish: true).cheer())
  }

  [best * 7 / 10, best * 85 / 100, best]
}

pub fn stars(goals: [Int], reached: Int) -> Int { goals.count(goal => reached >= goal) }

fn granny_plays(morning: Game, may_polish: Bool) -> Game {
  var game = morning
  loop {
    if may_polish and grannys_polish(game) is some(at) {
      game = game.after_polish(at) else panic("Granny only picks polishes that are allowed")
    }

    turn = grannys_turn(game) else return game
    game = game.after_turn(turn) else panic("Granny only picks turns that are allowed")
  }
}

// She sees what a player sees, and not the rooms or the shoppers that are still to come.
pub fn grannys_turn(game: Game) -> Turn? {
  var turns = List<Turn>()
  for at in game.heap.dimples() {
    for slot in 0..game.crate.size { turns.push(Turn { slot, at }) }
  }

  turns.max_by(turn => promise(game, turn))
}

// On a shopper's last turn, she tries each polish ahead of the turn that she would take. The first
// wins a tie, which is the one in the lowest row, and then the lowest column.
fn grannys_polish(game: Game) -> Spot? {
  if game.shopper?.turns_left != 1 or game.polish_refusal() is not none { return none }
  turn = try grannys_turn(game)
  tried = game.polishable().filter_map(at => (at, promise(try game.after_polish(at), turn)))
  (best, promised) = try tried.max_by(it => it.1)
  if promised - promise(game, turn) >= worth_a_cloth { best } else { none }
}

// What the day would come to after this turn, if the waiting shopper bought, and halls filled all
// that's left.
fn promise(game: Game, turn: Turn) -> Int {
  settled = game.after_settling(turn) else panic("a dimple was refused")
  sold = settled.after_sale()
  lures =
    sold.heap.rooms.count((at, room) => room.kind == :kitchen and at.is_on_rim(sold.heap.side))
  jars = sold.jars_sold() + (if sold.shopper is none { 0 } else { lures })
  cheer.of_heap(sold.heap.filled_with_halls()) + marmalade_price * jars
}
