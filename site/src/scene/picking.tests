import math { pi }
import random
import ../rules/game { Game, Turn }
import ../rules/samples { after_plain_turns, full_heap, random_day }
import ../rules/stall { Stall }
import ./layout { at_rest }
import ./space { center_of }

test "on a phone, a bubble points at its own orange, and one that the keys turn to is shown" {
  game = after_plain_turns(:arcade, 5, 24)
  pieces = at_rest(game.heap) + bubbles.for_polishes(game)
  expect game.polishable().size == 17
  for at in game.polishable() {
    center = center_of(at, 6)
    for off in [-0.45, 0.0, 0.45] {
      for pitch in [0.15, 0.5, 1.2] {
        view = Camera(camera.Angle { yaw: center.x.atan2(center.y) + off, pitch }, 6, 320.0, 294.0)
        shown = bubbles.polishes_showing(pieces, view, at)
        expect shown.any(it => it.at == at and not it.shows_through_heap)
        expect shown.all(it => spot_under(pieces, view, it.center, focus: at) == it.at)
      }
    }
  }
}

test "the pointer finds the orange in front, and not one that it hides" {
  camera = Camera(camera.Angle { yaw: 0.0, pitch: 0.15 }, 2, 800.0, 600.0)
  hidden = camera.project(center_of(Spot(0, 0, 0), 2))
  expect spot_under(at_rest(full_heap(2)), camera, hidden) == Spot(0, 1, 0)
}

test "a second tap hits the trial orange wherever the first hit its bubble" {
  // When a phone peeks into the largest heap, a bubble is larger than an orange.
  view = Camera(camera.Angle {}, 6, 390.0, 360.0, spread: 1.0)
  (game, at) = (Game(:arcade, 1), Spot(5, 5, 0))
  tried = game.after_settling(Turn { slot: 0, at }) else panic("that isn't a dimple")
  point = view.project(center_of(at, 6))
  edge = Point { x: point.x, y: point.y + view.bubble_radius() - 0.5 }
  expect spot_under(bubbles.for_dimples(game, 0), view, edge) == at
  expect spot_under(at_rest(tried.heap, trial: at), view, edge) == at
}

// The oranges and the bubbles, with the first room of the crate being tried here if it can be.
fn trying(game: Game, focus: Spot?) -> List<Piece> {
  tried = if focus is some(at) { game.after_settling(Turn { slot: 0, at }) } else { none }
  oranges = at_rest(tried?.heap else game.heap, trial: if tried is none { none } else { focus })
  oranges.filter(it => it.shape is :orange(_)) + bubbles.for_dimples(game, 0)
    .filter(it => not (it.shape is :dimple_bubble(at, _) and at == focus))
}

// The dimple whose colored disc is left showing at this point, once the oranges and the discs have
// all been painted.
fn disc_showing(pieces: [Piece], view: Camera, point: Point) -> Spot? {
  var showing: Spot? = none
  for (shape, center) in back_to_front(pieces, view) {
    distance = center.distance_to(point)
    if shape is :orange(fruit) and distance <= fruit.radius(view) { showing = none }
    if shape is :dimple_bubble(at, _) and distance <= view.disc_radius() { showing = at }
  }

  showing
}

test "a disc that shows means its dimple, and a point goes on meaning what it has chosen" {
  set_time_limit(5m)
  (stall, spread) = (each(Stall.barrow, Stall.square, Stall.arcade), each(0.0, 1.0))
  (width, height) = each((220.0, 220.0), (320.0, 294.0), (375.0, 345.0), (912.0, 628.0))
  var player = random.new(1), discs_hit = 0
  for number, played in random_day(stall, 1) {
    // From straight ahead, a whole row is equally near.
    yaw = if number % 4 == 0 { 0.0 } else { 2.0 * pi * player.float() }
    angle = camera.Angle { yaw, pitch: 0.15 + 1.05 * player.float() }
    view = Camera(angle, stall.side, width, height, spread: spread)
    var scenes = Map<Spot, List<Piece>>()
    for at in played.before.heap.dimples() { scenes[at] = trying(played.before, at) }
    untried = trying(played.before, none)
    for at, tried in scenes {
      center = view.project(center_of(at, stall.side))
      for _ in 0..20 {
        point = center.moved(2.0 * pi * player.float(), 1.5 * view.bubble_radius() * player.float())

        // In Peek inside, a number can be read through a faded orange too.
        is_on_a_number = scenes.any((other, _) => {
          view.project(center_of(other, stall.side)).distance_to(point) <= view.disc_radius()
        })

        is_off_the_room = center.distance_to(point) > max(view.orange_radius(), view.disc_radius())
        if spread == 1.0 and is_on_a_number and is_off_the_room {
          expect spot_under(tried, view, point) != at
        }

        for pieces in [untried, tried] {
          chosen = spot_under(pieces, view, point)
          if disc_showing(pieces, view, point) is some(shown) {
            expect chosen == shown
            discs_hit += 1
          }

          next = if chosen is some(spot) { scenes.get(spot) else untried } else { untried }
          expect spot_under(next, view, point) == chosen
        }
      }
    }
  }

  expect discs_hit > 100
}
