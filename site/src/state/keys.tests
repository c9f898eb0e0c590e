import test_tabs { wait }
import ../paint/interior { wallpaper }
import ../playing { canvas, inspected, open_market, point_of, wallpaper_at }
import ../rules/old_saves { barrow_day }
import ../rules/spot { Spot, pyramid }
import ../scene/camera { Angle }

with test_tabs

test "the keyboard can look in on a room" {
  tab = open_market()
  tab.press("shift+r")
  expect inspected(tab)[0] == "Bedroom: 0 cheer"
}

test "looking in on a buried room opens the heap to show it" {
  tab = open_market(saved: barrow_day.text())
  for _ in 0..5 { tab.press("r") }
  expect tab.attribute("Peek inside", "aria-pressed") == "false"
  tab.press("r")
  expect inspected(tab)[1] == "Storey 1 · 8 doors"
  expect tab.attribute("Peek inside", "aria-pressed") == "true"
}

test "the keyboard can tilt the tray as far as a drag can" {
  (key, pitch) = each(("shift+down", 1.2), ("shift+up", 0.15))
  tab = open_market()
  for _ in 0..9 { tab.press(key) }
  wait(300ms)
  expect wallpaper_at(tab, Spot(0, 2, 1), angle: Angle { pitch }) == wallpaper(:bedroom)
  expect wallpaper_at(tab, Spot(1, 3, 0), angle: Angle { pitch }) == wallpaper(:pantry)
}

test "all that a mouse can find out by pointing, the keys that Help lists can find out too" {
  set_time_limit(5m)
  tab = open_market(saved: barrow_day.text(turns: each(7, 18)))
  tab.resize(390, 800)
  tab.set_reduced_motion(true)
  tab.press("p")
  wait(300ms)
  var unfound = List<List<Text>>()
  for at in pyramid(4) {
    point = point_of(tab, at)
    tab.point_at(canvas(), point.x, point.y)
    unfound.push(inspected(tab))
  }

  expect Set.of(unfound).size >= 12
  tab.hover("Help")
  for command in commands.filter(it => it.id != :undo) {
    tab.press("1")  // The mouse tried the dimples with the first room.
    for _ in pyramid(4) {
      tab.press(command.keys)
      found = inspected(tab)
      unfound.retain(it => it != found)
    }
  }

  expect unfound == []
}
