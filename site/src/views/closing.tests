import test_tabs { BrowserTab, css, wait }
import ../playing {
  cheer_shown, choose, in_hand, open_market, partway, play_by_keys, saved_diary, settle,
}
import ../rules/diary { Best, first_visit }
import ../rules/old_saves { barrow_day }
import ../rules/spot { Spot }

fn verdict_shown(tab: BrowserTab) -> List<Text> { tab.texts(css(".closing .stars, .closing h2")) }

test "a whole day played as Granny plays it earns three stars, which are remembered"
    with test_tabs {
  set_time_limit(5m)
  tab = open_market()
  tab.resize(390, 800)
  tab.set_reduced_motion(true)
  var game = first_visit.replay()
  loop {
    turn = goals.grannys_turn(game) else break
    choose(tab, turn.slot)
    for dimple in game.heap.dimples() {
      tab.click("Next dimple")
      if dimple == turn.at { break }
    }

    tab.click(css("#settle"))
    wait(300ms)
    game = game.after_turn(turn) else panic("a dimple was refused")
    expect cheer_shown(tab) == "{game.cheer()}"
  }

  expect tab.is_visible("The finest village in fruit") and tab.count(css(".goal.earned")) == 3
  expect not tab.overflows_horizontally(css("html"))
  tab.click("Try this day again")
  expect cheer_shown(tab) == "15" and tab.texts(css(".goal")) == ["109", "133", "157"]
  tab.click("New day")
  expect tab.is_visible("Best: 157 cheer ★★★")
}

test "a day that falls short earns fewer stars, and counts only once it's over" with test_tabs {
  tab = open_market(saved: barrow_day.text(turns: 16))
  settle(tab, 0, Spot(1, 1, 2))
  expect saved_diary(tab).bests == []
  settle(tab, 0, Spot(0, 0, 3))
  reached = cheer_shown(tab).to_int() else panic("that isn't a number")
  expect 133 <= reached < 157
  expect verdict_shown(tab) == ["★★☆", "The talk of the market"]
  expect saved_diary(tab).bests == [Best { stall: :barrow, cheer: reached, stars: 2 }]
}

test "a day that's tried again keeps the slot in hand, and a worse one leaves the record"
    with test_tabs {
  set_time_limit(5m)
  tab = open_market()
  tab.set_reduced_motion(true)
  tab.press("2")
  play_by_keys(tab, "down", 18)
  expect cheer_shown(tab) == "111" and verdict_shown(tab) == ["★☆☆", "A snug little hamlet"]
  tab.click("Try this day again")
  expect in_hand(tab) == ["Bedroom"]
  tab.press("1")
  play_by_keys(tab, "up", 18)
  expect cheer_shown(tab) == "97" and verdict_shown(tab) == ["☆☆☆", "A roof over every head"]
  tab.click("New day")
  expect tab.texts(css("#barrow .gain")) == ["Best: 111 cheer ★☆☆"]
}

test "the last turn can be taken back" with test_tabs {
  tab = open_market(saved: partway(:barrow, 8, 18))
  expect tab.is_visible("Another day")
  tab.click("Undo")
  expect tab.is_visible("1 place to fill") and tab.is_visible("No more shoppers today")
  expect not tab.is_visible("Another day")
}

test "the rooms and the kitchens that were sold add up to the cheer" with test_tabs {
  tab = open_market(saved: partway(:square, 2, 33))
  expect tab.has_text(css(".census"), "Kitchens sold")
  total = tab.texts(css(".census b")).sum(text => text.to_int() else panic("that isn't a number"))
  expect cheer_shown(tab) == "{total}"
}
