import test_tabs { BrowserTab, css, wait }
import ../playing {
  back, begin, cheer_shown, choose, cloths, countdown, crate, in_hand, open_market, partway,
  play_by_keys, polish, preview, save_elsewhere, saved_diary, settle, shine, touch, wait_and_cloths,
}
import ../rules/old_saves { barrow_day }
import ../rules/samples { first_day_with, text_of }
import ../rules/spot { Spot }

with test_tabs

const button = "Shine shoes"

fn caption_shown(tab: BrowserTab) -> Text { tab.texts(css("#shine-caption"))[0] }

test "a shine adds a turn for a cloth, outlasts a reload, and has an Undo of its own" {
  set_time_limit(3m)
  tab = open_market()
  sale = preview(tab)
  expect caption_shown(tab) == "One cloth for one more turn."
  shine(tab)
  for _ in 0..2 {
    expect wait_and_cloths(tab) == ("Buys in 4 turns", "1 cloth") and preview(tab) == sale
    expect cheer_shown(tab) == "15" and crate(tab) == ["Pantry", "Bedroom", "Lookout"]
    expect tab.is_visible("13 places to fill") and tab.texts(css(".goal")) == ["109", "133", "157"]
    tab.reload()
  }

  tab.click("Undo")
  expect wait_and_cloths(tab) == ("Buys in 3 turns", "2 cloths") and tab.is_disabled("Undo")
}

test "the sale comes when the longer countdown ends, whether or not the orange is polished" {
  set_time_limit(3m)
  (keys, cheer, left) =
    each(("s", "33", "1 cloth"), ("sc", "22", "0 cloths"), ("cs", "22", "0 cloths"))
  tab = open_market()
  tab.set_reduced_motion(true)
  for key in keys.chars {
    if key == 's' { shine(tab) } else { polish(tab, Spot(1, 3, 0)) }
  }

  expect wait_and_cloths(tab) == ("Buys in 4 turns", left)
  for (slot, column, row) in [(2, 3, 3), (1, 2, 3), (0, 3, 2)] {
    settle(tab, slot, Spot(column, row, 0))
  }

  expect countdown(tab) == "Buys after this turn" and cheer_shown(tab) == "25"
  settle(tab, 0, Spot(0, 1, 1))
  expect wait_and_cloths(tab) == ("Buys in 3 turns", left) and cheer_shown(tab) == cheer
}

test "S shines for a shopper who wants a kitchen, and only once if it's held down" {
  set_time_limit(3m)
  tab = open_market(saved: partway(:square, 2, 3))
  tab.key_down("s")
  tab.key_repeat("s")
  tab.key_up("s")
  expect tab.is_visible("Dr. Okafor") and wait_and_cloths(tab) == ("Buys in 4 turns", "1 cloth")
}

test "the room in hand stays in hand, over the dimple that a finger chose" {
  tab = open_market(phone: (390, 844))
  choose(tab, 2)
  touch(tab, Spot(3, 3, 0))
  tab.tap(button)
  expect countdown(tab) == "Buys in 4 turns" and in_hand(tab) == ["Lookout"]
  tab.tap("Settle here +4")
  expect cheer_shown(tab) == "19"
}

test "a shine ends the choosing of a polish, even with the last cloth" {
  tab = open_market()
  for key in ["s", "c"] { tab.press(key) }
  expect in_hand(tab) == ["Polish"]
  tab.press("s")
  expect in_hand(tab) == ["Pantry"] and wait_and_cloths(tab) == ("Buys in 5 turns", "0 cloths")
}

test "nothing is shined while fruit is moving" {
  tab = open_market()
  for key in ["up", "enter", "s"] { tab.press(key) }
  expect caption_shown(tab) == "Fruit is moving." and tab.is_disabled(button)
  wait(1s)
  expect wait_and_cloths(tab) == ("Buys in 2 turns", "2 cloths") and tab.is_enabled(button)
}

test "three cloths make three shines, and a fourth needs a cloth" {
  set_time_limit(3m)
  tab = open_market(saved: partway(:barrow, 5, 3))
  for _ in 0..3 { shine(tab) }
  tab.press("s")
  expect wait_and_cloths(tab) == ("Buys in 6 turns", "0 cloths") and tab.is_disabled(button)
  expect caption_shown(tab) == "A shine needs a cloth." and saved_diary(tab).today.moves.size == 6
}

test "a shine makes the preview promise a cloth, and the button stays where it is" {
  set_time_limit(3m)
  promise = "The sold room's mice will leave a cloth."
  tab = open_market(saved: partway(:barrow, 5, 8))
  box = tab.bounding_box(button)
  expect cloths(tab)[0] == "3 cloths" and not preview(tab).has(promise)
  shine(tab)
  expect cloths(tab)[0] == "2 cloths" and preview(tab).has(promise)
  expect tab.bounding_box(button) == box
}

test "the page opens a save without the shines that aren't allowed" {
  tab = open_market(saved: text_of(first_day_with([:shine, :shine, :shine])))

  expect wait_and_cloths(tab) == ("Buys in 5 turns", "0 cloths")
}

test "the page says why there's no shine without a shopper, on an older day, or at the day's end" {
  set_time_limit(3m)
  (tab, left, reason) = match each(0..3) {
    0 => (
      open_market(saved: partway(:barrow, 5, 15)),
      "3 cloths",
      "There's no shopper to shine for.",
    )
    1 => (
      open_market(saved: barrow_day.text(turns: 1)),
      "0 cloths",
      "Shining starts with the next day.",
    )
    else => {
      late = open_market(saved: partway(:barrow, 5, 12))
      shine(late)
      (late, "2 cloths", "They have to buy before the pyramid is finished.")
    }
  }

  saved = saved_diary(tab)
  tab.press("s")
  expect caption_shown(tab) == reason and tab.is_disabled(button)
  expect cloths(tab)[0] == left and saved_diary(tab) == saved
}

test "having no cloth is the last reason given, for a polish or a shine" {
  set_time_limit(3m)
  tab = open_market()
  tab.press("s")
  play_by_keys(tab, "up", 13)
  for key in ["c", "up", "enter"] { tab.press(key) }
  expect tab.is_visible("4 places to fill") and countdown(tab) == "Buys in 3 turns"
  expect cloths(tab) == ["0 cloths", "Already tempted"]
  expect caption_shown(tab) == "They have to buy before the pyramid is finished."

  save_elsewhere(tab, partway(:square, 2, 3))
  for _ in 0..2 { shine(tab) }
  expect cloths(tab) == ["0 cloths", "Wants a kitchen"]
}

test "a shine ends the offer of the last day, and a day with only a shine can be gone back to" {
  tab = open_market(saved: barrow_day.text())
  tab.click("Try this day again")
  wait(1s)
  expect tab.is_visible(back)
  shine(tab)
  expect not tab.is_visible(back)
  begin(tab, :barrow)
  tab.click(back)
  expect wait_and_cloths(tab) == ("Buys in 4 turns", "1 cloth")
}

test "two tabs spend the same cloths, and one that has missed a save only catches up" {
  set_time_limit(3m)
  (first, second) = (open_market(), open_market())
  shined = text_of(first_day_with([:shine]))
  save_elsewhere(first, shined, is_heard: false)
  shine(first)
  expect wait_and_cloths(first) == ("Buys in 4 turns", "1 cloth")
  for tab in [first, second, first, second] { tab.press("s") }
  wait(300ms)
  expect saved_diary(first) == first_day_with([:shine, :shine])
  expect wait_and_cloths(second) == ("Buys in 5 turns", "0 cloths")
}

test "the countdown sparkles for a moment after a shine, and Undo puts that out" {
  sparkle = css(".shopper .badge .sparkle")
  tab = open_market()
  tab.set_reduced_motion(each(false, true))
  expect tab.count(sparkle) == 0
  shine(tab)
  wait(500ms)
  expect tab.is_visible(sparkle) and tab.count(css(".reminder .sparkle")) == 1
  wait(1s)
  expect tab.count(sparkle) == 0
  shine(tab)
  expect tab.count(sparkle) == 1
  tab.click("Undo")
  expect tab.count(sparkle) == 0
}

test "a turn doesn't put a sparkle out" {
  tab = open_market()
  for key in ["s", "up", "enter"] { tab.press(key) }
  wait(500ms)
  expect tab.is_visible("12 places to fill") and tab.is_visible(css(".shopper .sparkle"))
}

test "Help explains shining, and lists its key" {
  tab = open_market()
  tab.click("Help")
  expect tab.has_text(css(".help"), "Shine shoes spends a cloth to make the shopper wait")
  tab.click(css(".help summary"))
  expect tab.has_text(css(".help dl"), "Shine shoes")
}
