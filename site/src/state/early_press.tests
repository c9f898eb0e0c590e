// A press that comes just after the one that began a day.
import test_tabs { BrowserTab, css, wait }
import ../playing {
  canvas, click_here, cloths, countdown, open_market, open_phone, saved_diary, shine,
}

with test_tabs

const back = "Back to the last day"

// The point is measured from the window's corner.
fn click_at(tab: BrowserTab, target: Str, x: F64, y: F64) {
  box = tab.bounding_box(target)
  tab.point_at(target, x - box.x, y - box.y)
  click_here(tab)
}

fn tap_at(tab: BrowserTab, target: Str, x: F64, y: F64) {
  box = tab.bounding_box(target)
  tab.finger_down(target, x - box.x, y - box.y)
  tab.finger_up()
}

test "a double click on a stall gives its morning, with the last day on offer" {
  tab = open_market()
  for key in ["up", "enter"] { tab.press(key) }
  tab.click("New day")
  click_at(tab, css("#arcade"), 510.0, 486.0)
  wait(120ms)
  click_at(tab, canvas(), 511.0, 486.0)
  expect tab.is_visible("37 places to fill") and cloths(tab)[0] == "2 cloths"
  tab.click(back)
  expect tab.is_visible("12 places to fill")
}

test "a double tap on a stall shines no shoes, but a tap a second later does" {
  tab = open_phone(375, 667)
  for key in ["up", "enter"] { tab.press(key) }
  tab.tap("New day")
  tap_at(tab, css("#arcade"), 90.0, 405.0)
  wait(350ms)

  // Just where this button lies depends on the day that's dealt.
  tab.tap("Shine shoes")
  expect cloths(tab)[0] == "2 cloths" and countdown(tab) == "Buys in 4 turns"
  expect tab.is_visible(back)
  wait(1s)
  tab.tap("Shine shoes")
  expect cloths(tab)[0] == "1 cloth" and countdown(tab) == "Buys in 5 turns"
  expect not tab.is_visible(back)
}
