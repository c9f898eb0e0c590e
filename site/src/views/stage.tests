import test_tabs { wait }
import ../playing { click_here, hover, open_market, saved_diary }

with test_tabs

test "a click settles a room, though the mouse came to its dimple while the last one was dropping" {
  tab = open_market()
  for at in [Spot(3, 3, 0), Spot(1, 1, 1)] {
    hover(tab, at)
    wait(1s)
    click_here(tab)
  }

  expect saved_diary(tab).moves.map(move => move.at) == [Spot(3, 3, 0), Spot(1, 1, 1)]
}
