// The cheer that earns each star. Some days deal far better rooms than others, so the goals come
// from Granny Pith, a simple player who plays the same day first. That keeps them within reach.
import ./cheer
import ./game { Game, Move, marmalade_price }

pub fn for_day(morning: Game) -> List<Int> {
  best = granny_plays(morning).cheer()
  [best * 7 / 10, best * 85 / 100, best]
}

pub fn stars(goals: [Int], reached: Int) -> Int { goals.count(goal => reached >= goal) }

fn granny_plays(morning: Game) -> Game {
  var game = morning
  loop {
    move = grannys_move(game) else return game
    game = game.after_turn(move) else panic("Granny only picks moves that are allowed")
  }
}

// She sees what a player sees, and not the rooms or the shoppers that are still to come.
pub fn grannys_move(game: Game) -> Move? {
  var moves = List<Move>()
  for at in game.heap.dimples() {
    for slot in 0..game.crate.size { moves.push(Move { slot, at }) }
  }

  moves.max_by(move => promise(game.after_settling(move) else panic("a dimple was refused")))
}

// What the day would come to if the waiting shopper bought, and halls filled all that's left.
fn promise(game: Game) -> Int {
  sold = game.after_sale()
  lures =
    sold.heap.rooms.count((at, room) => room.kind == :kitchen and at.is_on_rim(sold.heap.side))
  jars = sold.jars_sold() + (if sold.shopper is none { 0 } else { lures })
  cheer.of_heap(sold.heap.filled_with_halls()) + marmalade_price * jars
}
