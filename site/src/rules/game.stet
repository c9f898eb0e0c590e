// A day at the market: the turns, the crate, the shoppers and the cloths.
import random { Rng }
import ./cheer
import ./heap { Heap, are_numbered_below, have_distinct_numbers }
import ./room { Kind, Room }
import ./spot { Spot, pyramid }
import ./stall { Stall }

pub const crate_size = 3
pub const marmalade_price = 12
pub const morning_cloths = 2
pub const max_cloths = 3

// A day goes on by the rules that it was begun under. The original ones have no cloths.
pub type Rules = original | polishing
pub const newest_rules = Rules.polishing

// A shopper who has been tempted is pointing at a polished orange.
pub data Shopper { number: Int, target: Spot, turns_left: Int, is_tempted: Bool = false }

// The player takes the room in one slot of the crate, and settles it at a spot.
pub data Turn { slot: Int, at: Spot }

// Anything that the player does to the day. A polish or a shine takes no turn.
pub type Move = turn(Turn) | polish(at: Spot) | shine

pub type Game {
  pub readonly stall: Stall,
  pub readonly rules: Rules,
  pub readonly heap: Heap,
  pub readonly cloths: Int,
  pub readonly crate: List<Kind> = [],
  pub readonly shopper: Shopper? = none,
  pub readonly sold: List<Room> = [],
  bag: List<Kind> = [],
  rng: Rng,
  shopper_rng: Rng,
}
  // A shopper always points at an orange, and it's one on the bottom.
  claim if @shopper is some(shopper) { @heap.has(shopper.target) and shopper.target.layer == 0 }
  // A hand can reach it there, and they'll buy it before the pyramid can be finished.
  claim if @shopper is some(shopper) {
    shopper.target.is_on_rim(@heap.side) and 0 <= shopper.turns_left < @heap.missing()
  }
  // Each room has its own number, and the next to be settled gets a higher one than any. The
  // choice of the newest orange relies on that, and so does drawing each door once.
  claim have_distinct_numbers(@heap.rooms)
  claim are_numbered_below(@heap.rooms, next_room_number(@heap, @sold))
  // The village has from none to three cloths, and an older day never sees one.
  claim 0 <= @cloths <= 3
  claim if @rules == :original { @cloths == 0 and @shopper?.is_tempted != true }

// Somebody is waiting, unless the pyramid would be finished before they could buy.
spec fn has_shopper_in_time(game: Game) -> Bool {
  game.shopper is not none or game.heap.missing() <= game.stall.patience
}

// Whoever is waiting has all of the stall's usual time, and no more.
spec fn has_usual_wait(game: Game) -> Bool {
  if game.shopper is some(waiting) { waiting.turns_left == game.stall.patience }
}

// The same seed and the same moves always give the same day.
pub fn Game.new(stall: Stall, seed: Int, rules: Rules = newest_rules) -> Game {
  claim result.stall == stall and result.heap.side == stall.side
  claim result.rules == rules and (rules == :original or result.cloths == 2)
  claim result.shopper?.is_tempted != true
  claim has_shopper_in_time(result) and has_usual_wait(result)

  var rng = random.new(seed)
  heap = morning_heap(stall, edit rng)
  cloths = if rules == :original { 0 } else { morning_cloths }
  var game = Game { stall, rules, heap, cloths, rng, shopper_rng: rng }
  for _ in 0..crate_size {
    kind = game.deal()
    game.crate.push(kind)
  }

  game.draw_for_shopper()
  game.call_shopper()
  game
}

// The grocer piles the first fruit toward the far corner, which leaves the dimples in plain view.
// A few mice have already moved in.
fn morning_heap(stall: Stall, edit rng: Rng) -> Heap {
  claim have_distinct_numbers(result.rooms) and are_numbered_below(result.rooms, result.rooms.size)
  claim result.side == stall.side

  early_birds: List<Kind> = [:lookout, :bedroom, :hall, :pantry, :hall, :bedroom]
  var heap = Heap(stall.side)
  for number in 0..stall.stocked {
    invariant heap.rooms.size == number
    invariant have_distinct_numbers(heap.rooms) and are_numbered_below(heap.rooms, number)

    dimples = heap.dimples().sorted_by(at => at.column + at.row + 2 * at.layer)
    kind = early_birds.get(stall.stocked - 1 - number) else Kind.hall
    _ = heap.settle(dimples[rng.below(min(3, dimples.size))], Room { number, kind })
  }

  heap
}

fn Game.deal(edit self) -> Kind {
  if @bag.is_empty() {
    @bag = @stall.bag()
    @rng.shuffle(edit @bag)
  }

  @bag.pop() else panic("a stall's bag is never empty")
}

// Rooms are numbered from 0, and each that has joined the heap is either still there or sold.
fn next_room_number(heap: Heap, sold: [Room]) -> Int { heap.rooms.size + sold.size }

// Each turn adds one room to those that the morning had.
fn Game.turns_played(self) -> Int { next_room_number(@heap, @sold) - @stall.stocked }

// The bag and the shoppers take their random numbers from one stream. A shopper's is set aside on
// the turn when they'd usually come, so that a late sale can't change how the bag is shuffled.
fn Game.draw_for_shopper(edit self) {
  if not @stall.expects_shopper(@turns_played()) { return }
  @shopper_rng = @rng
  _ = @rng.next()
}

// Nobody comes if the pyramid will be finished before they could buy.
fn Game.call_shopper(edit self) {
  if @heap.missing() <= @stall.patience { return }
  rim = @heap.rooms.keys().filter(at => at.is_on_rim(@heap.side))
  kitchens = rim.filter(at => @heap.rooms[at].kind == :kitchen)
  choices = if kitchens.is_empty() { rim } else { kitchens }

  // Every stall starts with more fruit than would fit without the rim, so there's always a choice.
  target = choices[@shopper_rng.below(choices.size)]
  @shopper = Shopper { number: @sold.size, target, turns_left: @stall.patience }
}

pub fn Game.is_over(self) -> Bool { @heap.missing() == 0 }

pub fn Game.is_sale_due(self) -> Bool { @shopper?.turns_left == 0 }

pub fn Game.jars_sold(self) -> Int { @sold.count(room => room.kind == :kitchen) }

pub fn Game.cheer(self) -> Int { cheer.of_heap(@heap) + marmalade_price * @jars_sold() }

// The preview of the waiting shopper's purchase, which is empty if nobody is waiting.
pub fn Game.chute(self) -> List<Spot> {
  claim if @shopper is some(waiting) {
    result == @heap.chute(waiting.target)
  } else {
    result.is_empty()
  }

  shopper = @shopper else return []
  @heap.chute(shopper.target)
}

// How much more cheer this game's sale would leave than the other's, as things stand.
pub fn Game.sale_gain_over(self, other: Game) -> Int {
  @after_sale().cheer() - other.after_sale().cheer()
}

// Whether the waiting shopper's purchase will give the village a cloth.
pub fn Game.sale_leaves_cloth(self) -> Bool {
  shopper = @shopper else return false
  kind = @heap.rooms[shopper.target].kind
  @rules != :original
    and not shopper.is_tempted
    and kind != :hall
    and kind != :kitchen
    and @cloths < max_cloths
}

// The orange that has been polished, until it's sold.
pub fn Game.polished(self) -> Spot? {
  shopper = try @shopper
  if shopper.is_tempted { shopper.target } else { none }
}

pub type PolishRefusal = older_day | no_shopper | already_tempted | wants_kitchen | no_cloths

// Why nothing can be polished now. It's none if something can.
pub fn Game.polish_refusal(self) -> PolishRefusal? {
  if @rules == :original { return :older_day }
  shopper = @shopper else return :no_shopper
  if shopper.is_tempted { return :already_tempted }
  if @heap.rooms[shopper.target].kind == :kitchen { return :wants_kitchen }
  if @cloths == 0 { :no_cloths } else { none }
}

fn Game.can_polish(self, at: Spot) -> Bool {
  @heap.has(at)
    and at.is_on_rim(@heap.side)
    and at != @shopper?.target
    and not @is_sale_due()
    and @polish_refusal() is none
}

// The oranges that can be polished, row by row from the far corner.
pub fn Game.polishable(self) -> List<Spot> {
  claim every at: Spot { result.has(at) == is_polish_allowed(self, at) }

  pyramid(@heap.side).filter(at => @can_polish(at))
}

// A polish needs a cloth, another orange on the rim, and a shopper who is still waiting. They can
// be tempted only once, and never away from a kitchen.
spec fn is_polish_allowed(game: Game, at: Spot) -> Bool {
  game.shopper is some(waiting)
    and waiting.turns_left > 0
    and not waiting.is_tempted
    and game.heap.rooms[waiting.target].kind != :kitchen
    and game.cloths > 0
    and game.heap.has(at)
    and at.is_on_rim(game.heap.side)
    and at != waiting.target
}

// The game with the shopper tempted to this orange. It's none if that isn't allowed.
pub fn Game.after_polish(self, at: Spot) -> Game? {
  claim (result is not none) == is_polish_allowed(self, at)

  // It spends one cloth and moves the hand. All else stays, including what's still to be dealt.
  claim if result is some(next) {
    next.cloths == @cloths - 1
      and identical(next, Game { ..self, cloths: next.cloths, shopper: next.shopper })
  }

  claim if result is some(next) and @shopper is some(waiting) {
    next.shopper == Shopper { ..waiting, target: at, is_tempted: true }
  }

  claim if result is some(next) { next.cheer() == @cheer() and next.chute() == @heap.chute(at) }

  if not @can_polish(at) { return none }
  shopper = Shopper { ..try @shopper, target: at, is_tempted: true }
  Game { ..copy self, cloths: @cloths - 1, shopper }
}

pub type ShineRefusal = older_day | no_shopper | too_late | no_cloths

// Why no shoes can be shined now. It's none if they can.
pub fn Game.shine_refusal(self) -> ShineRefusal? {
  if @rules == :original { return :older_day }
  shopper = @shopper else return :no_shopper

  // They have to buy before the pyramid is whole, since that ends the day.
  if shopper.turns_left + 1 >= @heap.missing() { return :too_late }
  if @cloths == 0 { :no_cloths } else { none }
}

// A shine needs a cloth, and a shopper who is still waiting, whatever they're pointing at. They
// must still have fewer turns to wait afterward than there are places to fill.
spec fn is_shine_allowed(game: Game) -> Bool {
  game.cloths > 0
    and game.shopper is some(waiting)
    and waiting.turns_left > 0
    and waiting.turns_left + 1 < game.heap.missing()
}

// The game with the shopper's shoes shined. It's none if that isn't allowed.
pub fn Game.after_shine(self) -> Game? {
  claim (result is not none) == is_shine_allowed(self)

  // It spends one cloth and adds one turn. All else stays, including what's still to be dealt.
  claim if result is some(next) {
    next.cloths == @cloths - 1
      and identical(next, Game { ..self, cloths: next.cloths, shopper: next.shopper })
  }

  claim if result is some(next) and @shopper is some(waiting) {
    next.shopper is some(later)
      and later.turns_left == waiting.turns_left + 1
      and later == Shopper { ..waiting, turns_left: later.turns_left }
  }

  claim if result is some(next) { next.cheer() == @cheer() and next.chute() == @chute() }
  claim if result is some(next) { deal_alike(self, next) }

  if @is_sale_due() or @shine_refusal() is not none { return none }
  var shopper = try @shopper
  shopper.turns_left += 1
  Game { ..copy self, cloths: @cloths - 1, shopper }
}

// A turn needs a slot of the crate and a dimple, and has to wait for a sale that's due.
spec fn is_turn_allowed(game: Game, turn: Turn) -> Bool {
  game.shopper?.turns_left != 0
    and 0 <= turn.slot < game.crate.size
    and game.heap.is_dimple(turn.at)
}

// The chosen room is at the chosen spot, no other has changed, and nothing was sold.
spec fn only_adds_room(before: Game, turn: Turn, after: Game) -> Bool {
  after.heap.rooms.get(turn.at) is some(room)
    and room.kind == before.crate.get(turn.slot)
    and room.tumbles == 0
    and every _, older in before.heap.rooms { older.number < room.number }
    and after.sold == before.sold
    and every at: Spot {
      at == turn.at or after.heap.rooms.get(at) == before.heap.rooms.get(at)
    }
}

// The preview's first room was sold, each of the others rolled into the place before its own, the
// last place is empty, and no other room has changed.
spec fn follows_preview(before: Game, preview: [Spot], after: Game) -> Bool {
  preview.size > 0
    and after.sold == before.sold + [before.heap.rooms[preview[0]]]
    and every i in 1..preview.size {
      after.heap.rooms.get(preview[i - 1]) == before.heap.rooms[preview[i]].tumbled()
    }
    and not after.heap.has(preview[preview.size - 1])
    and every at: Spot {
      preview.has(at) or after.heap.rooms.get(at) == before.heap.rooms.get(at)
    }
}

// The first half of a turn, which is also what the page previews while an orange is in hand. It's
// none if the turn isn't allowed.
pub fn Game.after_settling(self, turn: Turn) -> Game? {
  claim (result is not none) == is_turn_allowed(self, turn)
  claim if result is some(settled) { only_adds_room(self, turn, settled) }

  // The shopper goes on pointing at the same orange, with one turn less to wait.
  claim if result is some(settled) { settled.shopper?.target == @shopper?.target }
  claim if result is some(settled) and @shopper is some(waiting) {
    settled.shopper is some(later) and later.turns_left == waiting.turns_left - 1
  }

  if @is_sale_due() { return none }
  room = Room { number: next_room_number(@heap, @sold), kind: try @crate.get(turn.slot) }
  var next = copy self
  if not next.heap.settle(turn.at, room) { return none }
  if edit next.shopper is some(shopper) { shopper.turns_left -= 1 }
  dealt = next.deal()
  next.crate[turn.slot] = dealt
  next.draw_for_shopper()
  next
}

// The game as it would be if the waiting shopper bought now.
pub fn Game.after_sale(self) -> Game {
  spec preview = @chute()
  claim every i in 1..preview.size {
    result.heap.rooms.get(preview[i - 1]) == @heap.rooms[preview[i]].tumbled()
  }

  claim preview.is_empty() or not result.heap.has(preview[preview.size - 1])
  claim every at: Spot {
    preview.has(at) or result.heap.rooms.get(at) == @heap.rooms.get(at)
  }

  claim result.sold == if preview.is_empty() { @sold } else { @sold + [@heap.rooms[preview[0]]] }
  claim result.cloths == @cloths + (if @sale_leaves_cloth() { 1 } else { 0 })

  // The next shopper can be tempted afresh.
  claim result.shopper?.is_tempted != true

  shopper = @shopper else return self
  var next = Game { ..self, shopper: none }
  if @sale_leaves_cloth() { next.cloths += 1 }
  next.sold.push(next.heap.sell(shopper.target))
  next.call_shopper()
  next
}

// A whole turn, with the sale if one falls due. It's none if the turn isn't allowed.
pub fn Game.after_turn(self, turn: Turn) -> Game? {
  claim (result is not none) == is_turn_allowed(self, turn)

  // On a shopper's last turn, it ends as the preview showed with the orange in hand.
  spec has_sale = @shopper?.turns_left == 1
  claim if has_sale and result is some(next) {
    @after_settling(turn) is some(in_hand) and follows_preview(in_hand, in_hand.chute(), next)
  }

  claim if has_sale and result is some(next) {
    @after_settling(turn) is some(in_hand) and next.cheer() == in_hand.after_sale().cheer()
  }

  // Any other turn moves no other room.
  claim if not has_sale and result is some(next) { only_adds_room(self, turn, next) }

  // Whatever is settled, the only room that can be sold is the one that the hand was pointing at.
  claim if result is some(next) and next.sold != @sold {
    @shopper is some(waiting) and next.sold == @sold + [@heap.rooms[waiting.target]]
  }

  // Until then, the hand stays where it is, and the countdown goes down by one.
  claim if not has_sale and result is some(next) and @shopper is some(waiting) {
    next.shopper is some(later)
      and later.target == waiting.target
      and later.turns_left == waiting.turns_left - 1
      and later.is_tempted == waiting.is_tempted
  }

  // Only the sale of an unpolished room that's neither a hall nor a kitchen changes the cloths.
  spec earns_cloth = has_sale
    and @rules == :polishing
    and @shopper is some(buyer)
    and not buyer.is_tempted
    and @heap.rooms[buyer.target].kind is :bedroom | :lookout | :pantry | :playroom | :parlor
  claim if result is some(next) {
    next.cloths == if earns_cloth { min(@cloths + 1, 3) } else { @cloths }
  }

  // The preview said so, whichever room was settled.
  claim if has_sale and result is some(next) { (next.cloths > @cloths) == @sale_leaves_cloth() }

  // However long the last shopper waited, the next waits the usual time.
  claim if has_sale and result is some(next) { has_usual_wait(next) }

  // The day never ends on a shopper who hasn't bought.
  claim if result is some(next) and @shopper is not none { not next.is_over() }

  // Shoppers keep coming, and the tray stays the same size.
  claim if has_shopper_in_time(self) and result is some(next) { has_shopper_in_time(next) }
  claim if result is some(next) { next.stall == @stall and next.heap.side == @heap.side }
  claim if result is some(next) { next.rules == @rules }

  // No sale is left hanging, which would refuse every later turn.
  claim if result is some(next) { next.shopper?.turns_left != 0 }

  settled = try @after_settling(turn)
  if settled.is_sale_due() { settled.after_sale() } else { settled }
}

// It's none if the move isn't allowed.
pub fn Game.after_move(self, move: Move) -> Game? {
  // Once a shopper has been tempted, no move shifts their hand, and only a shine costs a cloth,
  // until they've bought that orange.
  claim if @shopper is some(waiting) and waiting.is_tempted and result is some(next) {
    next.cloths == @cloths - (if move is :shine { 1 } else { 0 })
      and (next.sold == @sold + [@heap.rooms[waiting.target]]
        or (next.shopper is some(later) and later.is_tempted and later.target == waiting.target))
  }

  match move {
    :turn(turn) => @after_turn(turn)
    :polish(at) => @after_polish(at)
    :shine => @after_shine()
  }
}

// Both have dealt as many rooms, from the same bag and the same stream of random numbers.
spec fn deal_alike(one: Game, other: Game) -> Bool {
  one.stall == other.stall
    and one.turns_played() == other.turns_played()
    and one.bag == other.bag
    and identical(one.rng, other.rng)
}

// Two such games deal the same room on every later turn, whatever is settled, and whenever their
// shoppers buy. So a shine changes none of the rooms to come, even after the bag's next shuffle.
pub proof fn later_deals_match(one: Game, turn: Turn, other: Game, other_turn: Turn) {
  require deal_alike(one, other)
  claim if one.after_turn(turn) is some(next) and other.after_turn(other_turn) is some(other_next) {
    next.crate[turn.slot] == other_next.crate[other_turn.slot] and deal_alike(next, other_next)
  }
}

// The same game, as an older day would have it.
spec fn without_cloths(game: Game) -> Game {
  require game.shopper?.is_tempted != true

  Game { ..game, rules: :original, cloths: 0 }
}

// Until something is polished, cloths make no difference to what a turn deals, sells or scores.
pub proof fn unused_cloths_change_nothing(game: Game, turn: Turn) {
  require game.shopper?.is_tempted != true
  claim without_cloths(game).cheer() == game.cheer()
  claim if game.after_turn(turn) is some(next) {
    next.shopper?.is_tempted != true
      and without_cloths(game).after_turn(turn) is some(older)
      and identical(older, without_cloths(next))
  }

  proof maps_go_by_entries()
}
