// Windows from 320 pixels wide.
import test_tabs { BrowserTab, css }
import ../playing { open_market, save_elsewhere }
import ../rules/old_saves { barrow_day, square_day }

with test_tabs

fn is_within(tab: BrowserTab, selector: Str, width: Int) -> Bool {
  tab.bounding_boxes(css(selector)).all(box => box.x >= 0.0 and box.x + box.width <= F64(width))
}

test "a small phone has room for the menu, Help and New day" {
  set_time_limit(3m)
  tab = open_market(phone: (320, 568))
  if each(false, true) { save_elsewhere(tab, barrow_day.text()) }
  expect not tab.overflows_horizontally(css("html"))
  expect tab.count(css(".menu button")) == 4 and is_within(tab, ".menu button", 320)
  for button in ["Help", "New day"] {
    tab.tap(button)
    expect is_within(tab, "dialog", 320) and not tab.overflows_horizontally(css("dialog"))
    tab.tap("Back to the tray")
  }
}

// Some are on each side of every change of layout. Those that are nearly square leave the least
// room beside the heap.
const windows = [
  (320, 568), (359, 640), (360, 640), (375, 667), (561, 800), (861, 700), (1001, 400), (1271, 700),
  (320, 240), (479, 320), (480, 320), (501, 500), (568, 320), (640, 360), (640, 480), (861, 500),
]

type Screen = morning | choosing_polish | finished | offer | unreadable | new_day | help

test "in any window, nothing scrolls sideways or is cut off, and a finger can hit the menu" {
  set_time_limit(5m)
  screen = Screen.all[each(0..Screen.all.size)]
  tab = open_market(phone: (375, 667))
  if screen == :unreadable { save_elsewhere(tab, "not a diary") }
  if screen is :finished | :offer { save_elsewhere(tab, square_day.text()) }
  match screen {
    :choosing_polish => for key in ["c", "up"] { tab.press(key) }
    :offer => tab.tap("Try this day again")
    :new_day => tab.tap("New day")
    :help => for target in ["Help", css(".help summary")] { tab.tap(target) }
    else => {}
  }

  for (width, height) in windows {
    tab.resize(width, height)
    if screen is :new_day | :help {
      expect is_within(tab, "dialog", width) and not tab.overflows_horizontally(css("dialog"))
    } else {
      expect not tab.overflows_horizontally(css("html, .notes, .stage"))
      expect is_within(tab, "button", width)
      expect tab.bounding_boxes(css(".menu button")).all(it => min(it.width, it.height) >= 44.0)
    }
  }
}
