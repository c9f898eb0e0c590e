import test_tabs { role, wait }
import ./paint/interior { wallpaper }
import ./playing {
  canvas, cheer_shown, choose, click_here, color_near, countdown, crate, hover, inspected,
  open_market, partway, play_by_keys, point_of, press_and_wait, preview, settle, touch,
  wallpaper_at,
}
import ./rules/spot { Spot }
import ./scene/camera { Angle }

with test_tabs

test "the morning's rooms are drawn where they are" {
  tab = open_market()
  expect wallpaper_at(tab, Spot(2, 2, 0)) == wallpaper(:lookout)
  expect wallpaper_at(tab, Spot(0, 2, 1)) == wallpaper(:bedroom)
  expect wallpaper_at(tab, Spot(1, 3, 0)) == wallpaper(:pantry)
}

test "README.md's first three turns run as shown" {
  tab = open_market()
  expect cheer_shown(tab) == "15" and tab.is_visible("13 places to fill")
  expect crate(tab) == ["Pantry", "Bedroom", "Lookout"] and preview(tab)[0] == "Hall is sold"
  expect tab.is_visible("Mrs. Plum") and countdown(tab) == "Buys in 3 turns"

  for key in ["2", "up"] { tab.press(key) }
  expect tab.is_visible("Settle here +2")
  press_and_wait(tab, "enter", 1)
  expect cheer_shown(tab) == "17" and crate(tab)[1] == "Playroom"

  tab.press("1")
  play_by_keys(tab, "up", 1)
  expect cheer_shown(tab) == "17" and countdown(tab) == "Buys after this turn"

  for key in ["2", "up", "up", "up", "up"] { tab.press(key) }
  expect preview(tab)
    == ["Hall is sold", "Playroom rolls down to storey 1", "As things stand: 18 → 24 cheer"]
  tab.press("enter")
  wait(4s)
  expect cheer_shown(tab) == "24" and tab.is_visible("11 places to fill")
  expect tab.is_visible("Dr. Okafor")
}

test "a click settles the chosen room, and the crate is refilled" {
  tab = open_market()
  expect crate(tab) == ["Pantry", "Bedroom", "Lookout"]
  settle(tab, 2, Spot(3, 3, 0))
  expect wallpaper_at(tab, Spot(3, 3, 0)) == wallpaper(:lookout)
  expect crate(tab) == ["Pantry", "Bedroom", "Playroom"]
}

test "a click on a room, or on the sky, settles nothing" {
  tab = open_market()
  settle(tab, 0, Spot(0, 2, 1))
  tab.point_at(canvas(), 30.0, 200.0)
  click_here(tab)
  expect crate(tab) == ["Pantry", "Bedroom", "Lookout"]
}

test "a drag that starts on a dimple turns the tray, and settles nothing" {
  tab = open_market()
  start = point_of(tab, Spot(3, 3, 0))
  hover(tab, Spot(3, 3, 0))
  tab.pointer_down()
  tab.point_at(canvas(), start.x + 130.0, start.y)
  tab.pointer_up()
  wait(1s)
  expect crate(tab) == ["Pantry", "Bedroom", "Lookout"]
  expect wallpaper_at(tab, Spot(0, 2, 1), angle: Angle { yaw: -0.45 }) == wallpaper(:bedroom)
}

test "a finger takes two taps to settle a room, and an interrupted one doesn't count" {
  tab = open_market()
  point = point_of(tab, Spot(3, 3, 0))
  touch(tab, Spot(3, 3, 0))
  tab.finger_down(canvas(), point.x, point.y)
  tab.cancel_touch()
  expect crate(tab)[0] == "Pantry"
  touch(tab, Spot(3, 3, 0))
  expect crate(tab)[0] == "Playroom"
}

test "peeking inside shows the room that has twelve doors" {
  tab = open_market(saved: partway(:barrow, 8, 18))
  heart = Spot(1, 1, 1)
  hover(tab, heart)
  expect inspected(tab)[1] != "Storey 2 · 12 doors"
  tab.click("Peek inside")
  wait(1500ms)
  hover(tab, heart)
  expect inspected(tab)[1] == "Storey 2 · 12 doors"
}

test "the sound stays off after a reload" {
  tab = open_market()
  expect tab.attribute("Sound", "aria-pressed") == "true"
  tab.click("Sound")
  tab.reload()
  expect tab.attribute("Sound", "aria-pressed") == "false"
}

test "a turn can be played and undone from the keyboard" {
  tab = open_market()
  for key in ["3", "up", "up", "up", "enter", "enter"] { tab.press(key) }
  wait(1s)
  expect wallpaper_at(tab, Spot(3, 3, 0)) == wallpaper(:lookout)
  expect tab.is_visible("12 places to fill")
  tab.press("ctrl+z")
  expect tab.is_visible("13 places to fill")
}

test "keys don't reach the game while the help is open" {
  tab = open_market()
  tab.click("Help")
  expect tab.is_visible("How to play")
  for key in ["p", "escape"] { tab.press(key) }
  expect not tab.is_visible("How to play")
    and tab.attribute("Peek inside", "aria-pressed") == "false"
}

test "random use breaks nothing" {
  set_time_limit(5m)
  tab = open_market()
  tab.resize(390, 800)
  tab.run_random_steps(40)
}

test "a dimple's bubble follows the room that's chosen" {
  (gray, green) = ("#7d6a58", "#1f6b45")
  tab = open_market()

  // In the near corner, a pantry adds nothing, and a lookout adds 4.
  expect color_near(tab, Spot(3, 3, 0), 0.0, 0.35) == gray
  choose(tab, 2)
  wait(300ms)
  expect color_near(tab, Spot(3, 3, 0), 0.0, 0.35) == green
}

test "the buttons turn the tray" {
  (button, yaw) = each(("Turn left", 1.335), ("Turn right", -0.235), ("Show me", 1.493))
  tab = open_market()
  tab.click(button)
  wait(1500ms)
  expect wallpaper_at(tab, Spot(0, 2, 1), angle: Angle { yaw }) == wallpaper(:bedroom)
}

test "the keys turn the tray, and peek inside" {
  (key, yaw) = each(("left", 1.335), ("right", -0.235))
  tab = open_market()
  tab.press(key)
  wait(1500ms)
  expect wallpaper_at(tab, Spot(0, 2, 1), angle: Angle { yaw }) == wallpaper(:bedroom)
  tab.press("p")
  expect tab.attribute("Peek inside", "aria-pressed") == "true"
}

test "a button that has only an icon has a tooltip" {
  tab = open_market()
  tab.hover("Next dimple")
  wait(500ms)
  expect tab.texts(role(:tooltip)) == ["Next dimple"]
}
