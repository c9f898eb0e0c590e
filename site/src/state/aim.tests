import test_tabs { css, wait }
import ../paint/interior { wallpaper }
import ../playing { open_saved, touch, wallpaper_at }
import ../rules/old_saves { barrow_day }

with test_tabs

const summit = Spot(0, 0, 3)

test "a room that was tapped doesn't fade the next day's heap" {
  tab = open_saved(barrow_day.text())
  touch(tab, summit)
  tab.tap("Try this day again")
  tab.tap("Peek inside")
  wait(1500ms)
  expect wallpaper_at(tab, Spot(2, 2, 0)) == wallpaper(:lookout)
}

test "a room that was tapped and then undone isn't left in hand, for one tap to settle" {
  tab = open_saved(barrow_day.text())
  touch(tab, summit)
  tab.tap("Undo")
  expect tab.is_disabled(css("#settle"))
  touch(tab, summit)
  expect tab.is_enabled(css("#settle")) and tab.is_visible("1 place to fill")
}
