// A day at the market: the turns, the crate and the shoppers.
import random { Rng }
import ./cheer
import ./heap { Heap }
import ./room { Kind, Room }
import ./spot { Spot }
import ./stall { Stall }

pub const crate_size = 3
pub const marmalade_price = 12

pub data Shopper { number: Int, target: Spot, turns_left: Int }

// The player takes the room in one slot of the crate, and settles it at a spot.
pub data Move { slot: Int, at: Spot }

pub type Game {
  pub readonly stall: Stall,
  pub readonly heap: Heap,
  pub readonly crate: List<Kind> = [],
  pub readonly shopper: Shopper? = none,
  pub readonly sold: List<Room> = [],
  bag: List<Kind> = [],
  rng: Rng,
}
  // A shopper always points at an orange, and it's one on the bottom.
  claim if @shopper is some(shopper) { @heap.has(shopper.target) and shopper.target.layer == 0 }

// The same seed and the same moves always give the same day.
pub fn Game.new(stall: Stall, seed: Int) -> Game {
  var rng = random.new(seed)
  heap = morning_heap(stall, edit rng)
  var game = Game { stall, heap, rng }
  for _ in 0..crate_size {
    kind = game.deal()
    game.crate.push(kind)
  }

  game.call_shopper()
  game
}

// The grocer piles the first fruit toward the far corner, which leaves the dimples in plain view.
// A few mice have already moved in.
fn morning_heap(stall: Stall, edit rng: Rng) -> Heap {
  early_birds: List<Kind> = [:lookout, :bedroom, :hall, :pantry, :hall, :bedroom]
  var heap = Heap(stall.side)
  for number in 0..stall.stocked {
    dimples = heap.dimples().sorted_by(at => at.column + at.row + 2 * at.layer)
    kind = early_birds.get(stall.stocked - 1 - number) else Kind.hall
    _ = heap.settle(dimples[rng.below(min(3, dimples.size))], Room { number, kind })
  }

  heap
}

fn Game.deal(edit self) -> Kind {
  if @bag.is_empty() {
    @bag = @stall.bag()
    @rng.shuffle(edit @bag)
  }

  @bag.pop() else panic("a stall's bag is never empty")
}

// Nobody comes if the pyramid will be finished before they could buy.
fn Game.call_shopper(edit self) {
  if @heap.missing() <= @stall.patience { return }
  rim = @heap.rooms.keys().filter(at => at.is_on_rim(@heap.side))
  kitchens = rim.filter(at => @heap.rooms[at].kind == :kitchen)
  choices = if kitchens.is_empty() { rim } else { kitchens }

  // Every stall starts with more fruit than would fit without the rim, so there's always a choice.
  target = choices[@rng.below(choices.size)]
  @shopper = Shopper { number: @sold.size, target, turns_left: @stall.patience }
}

pub fn Game.is_over(self) -> Bool { @heap.missing() == 0 }

pub fn Game.is_sale_due(self) -> Bool { @shopper?.turns_left == 0 }

pub fn Game.jars_sold(self) -> Int { @sold.count(room => room.kind == :kitchen) }

pub fn Game.cheer(self) -> Int { cheer.of_heap(@heap) + marmalade_price * @jars_sold() }

// The preview of the waiting shopper's purchase, which is empty if nobody is waiting.
pub fn Game.chute(self) -> List<Spot> {
  shopper = @shopper else return []
  @heap.chute(shopper.target)
}

// The first half of a turn. It's none if the move isn't allowed.
pub fn Game.after_settling(self, move: Move) -> Game? {
  if @is_sale_due() { return none }
  room = Room { number: @heap.rooms.size + @sold.size, kind: try @crate.get(move.slot) }
  var next = copy self
  if not next.heap.settle(move.at, room) { return none }
  dealt = next.deal()
  next.crate[move.slot] = dealt
  if edit next.shopper is some(shopper) { shopper.turns_left -= 1 }
  next
}

// The game as it would be if the waiting shopper bought now.
pub fn Game.after_sale(self) -> Game {
  spec preview = @chute()
  claim every i in 1..preview.size {
    result.heap.rooms.get(preview[i - 1]) == @heap.rooms[preview[i]].tumbled()
  }

  claim preview.is_empty() or not result.heap.has(preview[preview.size - 1])
  claim every at: Spot {
    preview.has(at) or result.heap.rooms.get(at) == @heap.rooms.get(at)
  }

  shopper = @shopper else return self
  var next = Game { ..self, shopper: none }
  next.sold.push(next.heap.sell(shopper.target))
  next.call_shopper()
  next
}

// A whole turn, with the sale if one falls due. It's none if the move isn't allowed.
pub fn Game.after_turn(self, move: Move) -> Game? {
  settled = try @after_settling(move)
  if settled.is_sale_due() { settled.after_sale() } else { settled }
}
