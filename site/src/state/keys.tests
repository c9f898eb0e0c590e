import test_tabs { wait }
import ../paint/interior { wallpaper }
import ../playing { inspected, open_market, wallpaper_at }
import ../rules/spot { Spot }
import ../scene/camera { Angle }

with test_tabs

test "the keyboard can look in on a room" {
  tab = open_market()
  tab.press("shift+r")
  expect inspected(tab)[0] == "Bedroom: 0 cheer"
}

test "the keyboard can tilt the tray as far as a drag can" {
  (key, pitch) = each(("shift+down", 1.2), ("shift+up", 0.15))
  tab = open_market()
  for _ in 0..9 { tab.press(key) }
  wait(300ms)
  expect wallpaper_at(tab, Spot(0, 2, 1), angle: Angle { pitch }) == wallpaper(:bedroom)
  expect wallpaper_at(tab, Spot(1, 3, 0), angle: Angle { pitch }) == wallpaper(:pantry)
}
