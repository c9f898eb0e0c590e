// A press that comes just after the one that began a day.
import test_tabs { BrowserTab, css, wait }
import ../playing {
  Pointer, back, begin, canvas, click_here, cloths, countdown, hover, open_market, point_of,
  press_at, saved_diary,
}
import ../rules/old_saves { barrow_day }
import ../rules/spot { Spot }

with test_tabs

test "a double click on a stall gives its morning, with the last day on offer" {
  set_time_limit(3m)
  tab = open_market()
  for key in ["up", "enter"] { tab.press(key) }
  tab.click("New day")
  press_at(tab, :mouse, css("#arcade"), 510.0, 486.0)
  wait(120ms)
  press_at(tab, :mouse, canvas(), 511.0, 486.0)
  expect tab.is_visible("37 places to fill") and cloths(tab)[0] == "2 cloths"
  tab.click(back)
  expect tab.is_visible("12 places to fill")
}

test "a double tap on a stall shines no shoes, but a tap a second later does" {
  set_time_limit(3m)
  tab = open_market(phone: (375, 667))
  for key in ["up", "enter"] { tab.press(key) }
  tab.tap("New day")
  press_at(tab, :finger, css("#arcade"), 90.0, 405.0)
  wait(350ms)

  // Just where this button lies depends on the day that's dealt.
  tab.tap("Shine shoes")
  expect cloths(tab)[0] == "2 cloths" and countdown(tab) == "Buys in 4 turns"
  expect tab.is_visible(back)
  wait(1s)
  tab.tap("Shine shoes")
  expect cloths(tab)[0] == "1 cloth" and countdown(tab) == "Buys in 5 turns"
  expect not tab.is_visible(back)
}

fn after_a_whole_day() -> BrowserTab {
  tab = open_market(saved: barrow_day.text())
  tab.set_reduced_motion(true)
  tab
}

test "for half a second, no press makes a move, whatever it's on and whatever is in hand" {
  set_time_limit(5m)
  (pointer, is_again, delay) = each((Pointer.mouse, true, 0ms), (Pointer.finger, false, 500ms))
  is_choosing_polish = each(false, true)
  tab = after_a_whole_day()
  if is_again { tab.click("Try this day again") } else { begin(tab, :barrow) }
  wait(delay)
  morning = saved_diary(tab)
  game = morning.replay()
  spots = if is_choosing_polish { game.polishable() } else { game.heap.dimples() }
  buttons = tab.bounding_boxes(css("button:not(.last-day)"))
  points = buttons.map(it => (it.x + it.width / 2.0, it.y + it.height / 2.0))
    + spots.map(at => point_of(tab, at)).map(it => (it.x, it.y))
  for i, (x, y) in points {
    // This leaves the move one press away, and Escape closes any dialog that the press opens.
    if is_choosing_polish { tab.press("c") }
    tab.press("up")
    expect tab.is_enabled(css(".inspector .primary"))
    press_at(tab, pointer, css("main"), x, y)

    // On the heap, a finger takes two taps.
    if i >= buttons.size { press_at(tab, pointer, css("main"), x, y) }
    tab.press("escape")
    expect saved_diary(tab) == morning
  }
}

test "a press counts from when it goes down, and one that's later than half a second is a move" {
  set_time_limit(5m)
  (delay, moves) = each((500ms, 0), (501ms, 1))
  target = each(canvas(), css("#settle"), "Shine shoes")
  tab = after_a_whole_day()
  tab.click("Try this day again")
  tab.press("up")
  wait(delay)
  dimple = point_of(tab, Spot(3, 3, 0))
  if target == canvas() { tab.point_at(target, dimple.x, dimple.y) } else { tab.hover(target) }
  tab.pointer_down()
  wait(1s)
  tab.pointer_up()
  expect saved_diary(tab).today.moves.size == moves
}

test "a click that was too early doesn't spoil the next one" {
  tab = after_a_whole_day()
  tab.click("Try this day again")
  for moves in [0, 1] {
    hover(tab, Spot(3, 3, 0))
    click_here(tab)
    expect saved_diary(tab).today.moves.size == moves
  }
}

test "the keys work at once, on buttons too" {
  set_time_limit(5m)
  (target, key) =
    each((canvas(), "enter"), (canvas(), "s"), (css("#settle"), "enter"), ("Shine shoes", "space"))
  tab = after_a_whole_day()
  tab.click("Try this day again")
  tab.press("up")
  tab.press_in(target, key)
  expect saved_diary(tab).today.moves.size == 1
}

test "a click works at once on a day that a key began" {
  tab = after_a_whole_day()
  tab.press_in("Try this day again", "enter")
  tab.click("Shine shoes")
  expect saved_diary(tab).today.moves.size == 1
}
