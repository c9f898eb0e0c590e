import random
import test_tabs { css, wait }
import ../playing {
  canvas, click_here, hover, inspected, open_market, point_of, save_elsewhere, saved_diary,
  settled_spots,
}
import ../rules/old_saves { OldSave, barrow_day }

with test_tabs

test "a click settles a room, though the mouse came to its dimple while the last one was dropping" {
  tab = open_market()
  for at in [Spot(3, 3, 0), Spot(1, 1, 1)] {
    hover(tab, at)
    wait(1s)
    click_here(tab)
  }

  expect settled_spots(tab) == [Spot(3, 3, 0), Spot(1, 1, 1)]
}

test "a double click makes one move, even if a sale opens its dimple again at once" {
  tab = open_market(saved: OldSave { ..barrow_day, moves: "1320 0230" }.text())
  tab.set_reduced_motion(true)
  tab.set_frame_rate(30)
  hover(tab, Spot(2, 1, 1))
  click_here(tab)
  wait(100ms)
  expect tab.is_enabled(css("#settle"))
  click_here(tab)
  expect saved_diary(tab).today.moves.size == 3
}

test "a click doesn't leave the mouse pointing at the room behind its dimple" {
  tab = open_market()
  hover(tab, Spot(1, 1, 1))
  click_here(tab)
  expect inspected(tab)[0].starts_with("Pick a room")
}

test "the keys take over from a mouse that's lying on the heap" {
  tab = open_market()
  hover(tab, Spot(1, 1, 1))
  tab.press("up")
  wait(1s)
  tab.press("enter")
  expect settled_spots(tab) == [Spot(3, 2, 0)]
}

// On a Mac and on Linux, the menu opens at the press, and the page never hears the release.
test "the tray doesn't stick to the mouse after the browser's menu has opened" {
  tab = open_market()
  tab.point_at(canvas(), 30.0, 200.0)
  tab.pointer_down()
  tab.fire_event(canvas(), "contextmenu")
  hover(tab, Spot(2, 2, 0))
  expect inspected(tab)[0] == "Lookout: 4 cheer"
}

type Upset = click | undo | turn | peek | other_tab

test "whatever changes under a mouse that's lying still, it points as if it had just come there" {
  set_time_limit(5m)
  upset = Upset.all[each(0..Upset.all.size)]
  tab = open_market(saved: barrow_day.text(turns: 9))
  tab.resize(390, 800)
  tab.set_reduced_motion(true)
  var player = random.new(1), changes = 0
  for _ in 0..8 {
    settled = settled_spots(tab)
    spots = saved_diary(tab).replay().heap.dimples() + settled[settled.size - 2..].list()
    center = point_of(tab, spots[player.below(spots.size)])
    point = Point { x: center.x, y: center.y + 20.0 * player.float() }
    tab.point_at(canvas(), point.x, point.y)
    before = tab.texts(css(".inspector"))
    match upset {
      :click => click_here(tab)
      :undo => tab.press("ctrl+z")
      :turn => tab.press("left")
      :peek => tab.press("p")
      :other_tab => save_elsewhere(tab, barrow_day.text(turns: 2 + player.below(16)))
    }

    wait(750ms)
    still = tab.texts(css(".inspector"))
    tab.point_at(canvas(), 30.0, 100.0)
    tab.point_at(canvas(), point.x, point.y)
    expect still == tab.texts(css(".inspector"))
    if still != before { changes += 1 }
  }

  expect changes > 0
}
