// Pointing at bubbles that overlap.
import test_tabs { BrowserTab, css, wait }
import ../playing { canvas, cheer_shown, open_phone, partway }

with test_tabs

// In the window, the +2's disc is just above the +3's, and under its pale ring.
const plus_three = (124.0, 310.0)
const plus_two = (120.0, 294.0)

fn peek_into_square() -> BrowserTab {
  partway(:square, 2, 0).close()
  tab = open_phone(375, 667)
  for button in ["Peek inside", "Turn left", "Turn left", "Turn left"] { tab.tap(button) }
  wait(2s)
  tab
}

fn tap(tab: BrowserTab, point: (F64, F64)) {
  box = tab.bounding_box(canvas())
  tab.finger_down(canvas(), point.0 - box.x, point.1 - box.y)
  tab.finger_up()
  wait(1s)
}

test "a tap on another bubble tries the room there, and a second settles it" {
  set_time_limit(3m)
  tab = peek_into_square()
  for point in [plus_three, plus_two] { tap(tab, point) }
  expect tab.is_visible("23 places to fill") and cheer_shown(tab) == "10"
  tap(tab, plus_two)
  expect tab.is_visible("22 places to fill") and cheer_shown(tab) == "12"
}

test "two taps on a bubble add what it says" {
  set_time_limit(3m)
  (point, cheer) = each((plus_two, "12"), (plus_three, "13"))
  tab = peek_into_square()
  for _ in 0..2 { tap(tab, point) }
  expect cheer_shown(tab) == cheer
}

test "a mouse that rests on a bubble keeps trying its dimple" {
  set_time_limit(3m)
  tab = peek_into_square()
  box = tab.bounding_box(canvas())
  tab.point_at(canvas(), plus_two.0 - box.x, plus_two.1 - box.y)
  for _ in 0..5 {
    expect tab.texts(css("#settle")) == ["Settle here +2"]
    wait(250ms)
  }
}
