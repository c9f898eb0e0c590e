// A sale's numbered arrows, read back from the canvas.
import test_tabs
import ../playing {
  camera_of, color_at, color_near, hidden_sale, open_market, partway, press_and_wait, saved_diary,
}
import ../rules/spot { Spot }
import ../scene/arrows
import ../scene/bubbles
import ../scene/camera { Angle }
import ../scene/layout
import ../scene/space { center_of }

with test_tabs

const white = "#ffffff"
const blue = "#17508f"

test "each arrow has a solid digit: blue on white behind the heap, and white on blue in front" {
  set_time_limit(3m)

  // After two turns to the left, the line is seen nearly end on.
  (key, turns, yaw, fill, ink) = each(
    ("left", 0, 0.55, white, blue),
    ("left", 2, 2.121, white, blue),
    ("right", 2, -1.021, blue, white),
  )
  tab = open_market(saved: hidden_sale())
  press_and_wait(tab, key, turns)
  view = camera_of(tab, Angle { yaw })
  game = saved_diary(tab).replay()
  avoided = bubbles.showing(layout.at_rest(game.heap) + bubbles.for_dimples(game, 0), view, none)
  centers = game.chute().map(at => view.project(center_of(at, 5)))
  middles = arrows.middles(centers, view.arrow_size(), avoided)
  expect middles.size == 3
  for middle in middles {
    expect [-7.0, 7.0].all(across => color_at(tab, middle.x + across, middle.y) == fill)
    inked =
      List.filled_by(39, n => color_at(tab, middle.x + F64(n % 3 - 1), middle.y + F64(n / 3 - 6)))
    expect inked.has(ink)
  }
}

test "an arrow steps aside from a bubble, so that its digit and the bubble's number both show" {
  set_time_limit(3m)
  (is_choosing_polish, at, color) =
    each((false, Spot(0, 2, 3), "#1f6b45"), (true, Spot(0, 1, 0), "#c0262d"))
  tab = open_market(saved: partway(:arcade, 5, 24))
  if is_choosing_polish { press_and_wait(tab, "c", 1) }
  (game, view) = (saved_diary(tab).replay(), camera_of(tab, Angle {}))
  across_number = List.filled_by(27, n => color_near(tab, at, 0.03 * F64(n - 13), 0.0))
  expect across_number.has(color) and across_number.has(white) and not across_number.has(blue)

  offers = if is_choosing_polish {
    bubbles.for_polishes(game)
  } else {
    bubbles.for_dimples(game, 0)
  }

  avoided = bubbles.showing(layout.at_rest(game.heap) + offers, view, none)
  centers = game.chute().map(it => view.project(center_of(it, 6)))
  third = arrows.middles(centers, view.arrow_size(), avoided)[2]
  expect third.distance_to(view.project(center_of(at, 6))) > 30.0
  expect [-7.0, 7.0].all(across => color_at(tab, third.x + across, third.y) == white)
  expect List
    .filled_by(39, n => color_at(tab, third.x + F64(n % 3 - 1), third.y + F64(n / 3 - 6)))
    .has(blue)
}
