// The button that shows a sale that's behind the heap.
import test_tabs { BrowserTab, css, wait }
import ../playing {
  canvas, color_near, hidden_sale, hover, inspected, open_market, press_and_wait, saved_diary,
  touch,
}
import ../rules/spot { Spot, pyramid }
import ../scene/camera { Angle, Camera }
import ../scene/space { center_of }

with test_tabs

const round = "Round the back"

test "Round the back turns the tray as Show me does, and makes no move" {
  set_time_limit(3m)
  (hall, turned) = (Spot(0, 2, 0), Angle { yaw: -1.171 })
  tab = open_market(saved: hidden_sale())
  before = saved_diary(tab)
  expect tab.is_visible(round)
  tab.click(each(round, "Show me"))
  wait(1500ms)
  expect not tab.is_visible(round) and saved_diary(tab) == before
  expect color_near(tab, hall, 0.8, -0.46, angle: turned) == "#c0262d"
  hover(tab, hall, angle: turned)
  expect inspected(tab)[0] == "Hall: 0 cheer"
}

test "Round the back comes and goes as the tray turns" {
  tab = open_market()
  expect not tab.is_visible(round)
  for (button, is_shown) in [("Turn right", true), ("Turn left", false)] {
    for _ in 0..3 { tab.click(button) }
    wait(1500ms)
    expect tab.is_visible(round) == is_shown
  }
}

test "Round the back follows Peek inside, and a tilt" {
  set_time_limit(3m)
  tab = open_market(saved: hidden_sale())

  // After one turn, the hall shows over its neighbor, but not from low down.
  for (key, times, is_shown) in [
    ("p", 1, false),
    ("p", 1, true),
    ("right", 1, false),
    ("shift+up", 2, true),
    ("shift+down", 2, false),
  ] {
    press_and_wait(tab, key, times)
    expect tab.is_visible(round) == is_shown
  }
}

test "the orange in hand can cover the shopper's too, but its dimple can't" {
  set_time_limit(3m)
  is_in_hand = each(false, true)
  tab = open_market()
  if is_in_hand { touch(tab, Spot(3, 2, 0)) }
  tab.press("right")
  press_and_wait(tab, "shift+up", 2)
  expect tab.is_visible(round) == is_in_hand
}

test "Round the back is absent while fruit is moving" {
  tab = open_market()
  tab.click("Next dimple")
  press_and_wait(tab, "right", 3)
  expect tab.is_visible(round)
  tab.click(css("#settle"))
  expect not tab.is_visible(round)
  wait(1s)
  expect tab.is_visible(round)
}

test "Round the back is on the picture, and clear of every place where a dimple could be" {
  set_time_limit(3m)
  tab = open_market(saved: hidden_sale(), phone: (390, 844))
  for (width, height) in [(1280, 760), (320, 568), (390, 844), (844, 390), (667, 375)] {
    tab.resize(width, height)
    (button, picture) = (tab.bounding_box(round), tab.bounding_box(canvas()))
    expect button.overlaps(picture)
    if width < 1280 {
      expect not tab.bounding_box(css(".reminder")).overlaps(button)
    }

    (left, bottom) = (button.x - picture.x, button.y - picture.y + button.height)
    for side in 4..=6 {
      for view in every_view(side, picture.width, picture.height) {
        // No shopper waits when only the summit is left.
        for at in pyramid(side).filter(it => it.layer < side - 1) {
          point = view.project(center_of(at, side))
          expect max(left - point.x, 0.0).hypot(max(point.y - bottom, 0.0)) > view.bubble_radius()
        }
      }
    }
  }
}

fn every_view(side: Int, width: F64, height: F64) -> List<Camera> {
  var views = List<Camera>()
  for step in 0..32 {
    for pitch in [0.15, 0.3, 0.5, 0.8, 1.2] {
      for spread in [0.0, 1.0] {
        views.push(
          Camera(Angle { yaw: 0.2 * F64(step), pitch }, side, width, height, spread: spread)
        )
      }
    }
  }

  views
}
