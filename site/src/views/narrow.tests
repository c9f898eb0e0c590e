// Windows from 320 pixels wide.
import test_tabs { BrowserTab, css }
import ../playing { open_phone }
import ../rules/old_saves { barrow_day }

with test_tabs

fn is_within(tab: BrowserTab, selector: Str, width: Int) -> Bool {
  tab.bounding_boxes(css(selector)).all(box => box.x >= 0.0 and box.x + box.width <= F64(width))
}

test "a small phone has room for the menu, Help and New day" {
  set_time_limit(3m)
  tab = open_phone(320, 568)
  if each(false, true) { tab.store(:unsent, "diary", barrow_day.text()) }
  expect not tab.overflows_horizontally(css("html"))
  expect tab.count(css(".menu button")) == 4 and is_within(tab, ".menu button", 320)
  for button in ["Help", "New day"] {
    tab.tap(button)
    expect is_within(tab, "dialog", 320) and not tab.overflows_horizontally(css("dialog"))
    tab.tap("Back to the tray")
  }
}
