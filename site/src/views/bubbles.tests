// Pointing at bubbles that overlap.
import test_tabs { BrowserTab, css, wait }
import ../playing { canvas, cheer_shown, open_market, partway, press_at }

with test_tabs

// In the window, the +2's disc is just above the +3's, and under its pale ring.
const plus_three = (124.0, 310.0)
const plus_two = (120.0, 294.0)

fn peek_into_square() -> BrowserTab {
  tab = open_market(saved: partway(:square, 2, 0), phone: (375, 667))
  for button in ["Peek inside", "Turn left", "Turn left", "Turn left"] { tab.tap(button) }
  wait(2s)
  tab
}

fn tap_each(tab: BrowserTab, points: [(F64, F64)]) {
  for (x, y) in points {
    press_at(tab, :finger, canvas(), x, y)
    wait(1s)
  }
}

test "a tap on another bubble tries the room there, and a second settles it" {
  set_time_limit(3m)
  tab = peek_into_square()
  tap_each(tab, [plus_three, plus_two])
  expect tab.is_visible("23 places to fill") and cheer_shown(tab) == "10"
  tap_each(tab, [plus_two])
  expect tab.is_visible("22 places to fill") and cheer_shown(tab) == "12"
}

test "two taps on a bubble add what it says" {
  set_time_limit(3m)
  (point, cheer) = each((plus_two, "12"), (plus_three, "13"))
  tab = peek_into_square()
  tap_each(tab, [point, point])
  expect cheer_shown(tab) == cheer
}

test "a mouse that rests on a bubble keeps trying its dimple" {
  set_time_limit(3m)
  tab = peek_into_square()
  box = tab.bounding_box(canvas())
  tab.point_at(canvas(), plus_two.0 - box.x, plus_two.1 - box.y)
  for _ in 0..5 {
    expect tab.texts(css("#settle")) == ["Settle here +2"]
    wait(250ms)
  }
}
