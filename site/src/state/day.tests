import test_tabs { css, wait }
import ../playing {
  cheer_shown, click_here, crate, hover, open_market, preview, save_elsewhere, saved_diary,
  saved_text, settle, wait_and_cloths,
}
import ../rules/old_saves { OldSave, arcade_day, barrow_day, square_day }
import ../rules/spot { Spot }

with test_tabs

test "a day outlasts a reload, and so does Undo" {
  tab = open_market()
  expect tab.is_disabled("Undo")
  settle(tab, 2, Spot(3, 3, 0))
  tab.reload()
  expect cheer_shown(tab) == "19"
  tab.click("Undo")
  expect cheer_shown(tab) == "15" and crate(tab) == ["Pantry", "Bedroom", "Lookout"]
}

// A test can't kill its browser, so this looks in the one area that's kept through a crash.
test "a move is saved where a killed browser won't lose it" {
  tab = open_market()
  settle(tab, 2, Spot(3, 3, 0))
  expect saved_text(tab) == OldSave { ..barrow_day, moves: "2330" }.text_with_rules("polishing")
}

test "a polish, a shine and a turn are saved in the text that earlier versions wrote" {
  tab = open_market()
  for key in ["c", "down", "enter", "s", "3", "up", "up", "up", "enter"] { tab.press(key) }
  wait(1s)
  expect cheer_shown(tab) == "19" and wait_and_cloths(tab) == ("Buys in 3 turns", "0 cloths")
  expect saved_text(tab)
    == `{"stall":"barrow","seed":8,"rules":"polishing","moves":[`
      + `{"slot":0,"at":{"column":1,"row":3,"layer":0},"is_polish":true},`
      + `{"slot":-1,"at":{"column":0,"row":0,"layer":0},"is_shine":true},`
      + `{"slot":2,"at":{"column":3,"row":3,"layer":0}}],"bests":[]}`
}

test "a hand-made move is only one kind of move, and is saved again as it was written" {
  start = `{"stall":"barrow","seed":8,"rules":"polishing","moves":[`
  polish = `{"slot":7,"at":{"column":0,"row":3,"layer":0},"is_polish":true,"is_shine":true}`
  shine = `{"slot":2,"at":{"column":3,"row":3,"layer":0},"is_shine":true}`
  tab = open_market(saved: "{start}{polish},{shine}]}")
  sale = preview(tab)
  expect tab.is_visible("13 places to fill") and sale.last() == "As things stand: 15 → 16 cheer"
  expect wait_and_cloths(tab) == ("Buys in 4 turns", "0 cloths")
  tab.click("Undo")
  expect wait_and_cloths(tab) == ("Buys in 3 turns", "1 cloth") and preview(tab) == sale
  expect saved_text(tab) == "{start}{polish}],\"bests\":[]}"
}

test "the page opens an old save as the day that it was" {
  set_time_limit(3m)
  (save, cheer) = each((barrow_day, "157"), (square_day, "226"), (arcade_day, "425"))
  tab = open_market(saved: save.text())
  tab.reload()
  expect cheer_shown(tab) == cheer and tab.is_visible("0 places to fill")
  expect tab.texts(css(".goal"))[2] == cheer
}

test "a day and its records carry on from where earlier versions saved them" {
  old_text = barrow_day.text(turns: 2).replace("[]", `[{"stall":"square","cheer":200,"stars":2}]`)
  tab = open_market()
  tab.store(:local, "diary", old_text)
  tab.reload()
  expect tab.is_visible("11 places to fill")
  tab.click("Undo")
  tab.reload()
  expect tab.is_visible("12 places to fill")
  tab.click("New day")
  expect tab.is_visible("Best: 200 cheer ★★☆")

  // An earlier version would still find its save.
  expect tab.stored(:local, "diary") == old_text
}

test "a damaged save opens as a day that can be played" {
  tab = open_market(
    saved: each(
      "not a diary",
      `{"stall":"barrow","seed":8,"moves":[{"slot":7,"at":{"column":3,"row":3,"layer":0}}]}`,
      `{"moves":[{"slot":0,"at":{"column":9223372036854775807,"row":0,"layer":1}}]}`,
    )
  )

  expect cheer_shown(tab) == "15"
  settle(tab, 2, Spot(3, 3, 0))
  tab.reload()
  expect cheer_shown(tab) == "19"
}

test "Undo in the middle of a sale calls it off" {
  tab = open_market()
  settle(tab, 1, Spot(3, 2, 0))
  settle(tab, 0, Spot(2, 3, 0))
  settle(tab, 1, Spot(2, 1, 1))
  expect tab.is_visible("Buying now")
  tab.click("Undo")
  wait(3s)
  expect cheer_shown(tab) == "17" and tab.is_visible("Buys after this turn")
}

test "a second tab follows the first, and both add to the same day" {
  (first, second) = (open_market(), open_market())
  settle(first, 2, Spot(3, 3, 0))
  settle(second, 1, Spot(3, 2, 0))
  expect (cheer_shown(first), cheer_shown(second)) == ("22", "22")
}

test "a move isn't played on a day that another tab has changed since its preview" {
  tab = open_market()
  hover(tab, Spot(3, 3, 0))
  save_elsewhere(tab, barrow_day.text(turns: 2), is_heard: false)
  click_here(tab)
  expect saved_diary(tab).today.moves.size == 2
  wait(1s)
  expect tab.is_visible("11 places to fill") and tab.is_visible("Buys after this turn")
}

test "a day that another tab has replaced earns no stars for the new one's stall" {
  tab = open_market(saved: barrow_day.text(turns: 17))
  hover(tab, Spot(0, 0, 3))
  save_elsewhere(tab, arcade_day.text(turns: 0), is_heard: false)
  click_here(tab)
  expect saved_diary(tab).bests == [] and saved_diary(tab).today.moves == []
}

test "Undo doesn't take back a move that this tab has never shown" {
  tab = open_market(saved: barrow_day.text(turns: 1))
  newer = each(barrow_day.text(turns: 2), OldSave { ..barrow_day, seed: 9 }.text(turns: 1))
  save_elsewhere(tab, newer, is_heard: false)
  tab.click("Undo")
  expect saved_text(tab) == newer
}

test "Undo's key brings a tab that's still at the morning up to date" {
  tab = open_market()
  save_elsewhere(tab, barrow_day.text(turns: 2), is_heard: false)
  tab.press("ctrl+z")
  expect tab.is_visible("11 places to fill")
}

test "trying a day again doesn't erase one that this tab has never shown" {
  tab = open_market(saved: barrow_day.text())
  save_elsewhere(tab, square_day.text(turns: 30), is_heard: false)
  tab.click("Try this day again")
  expect saved_diary(tab).today.moves.size == 30 and tab.is_visible("3 places to fill")
}

test "a new day ends one that another tab was playing only after a warning" {
  warning = "Starting a new day ends the one that you're playing."
  tab = open_market()
  save_elsewhere(tab, square_day.text(turns: 30), is_heard: false)
  tab.click("New day")
  expect not tab.is_visible(warning)
  tab.click(css("#barrow"))
  expect saved_diary(tab).today.moves.size == 30 and tab.is_visible(warning)
  tab.click(css("#barrow"))
  expect saved_diary(tab).today.moves == [] and tab.is_visible("13 places to fill")
}

test "the game goes on when nothing can be saved" {
  tab = open_market()
  tab.set_storage_full(true)
  hover(tab, Spot(1, 1, 1))
  click_here(tab)
  wait(1s)
  expect cheer_shown(tab) == "18"
  settle(tab, 2, Spot(3, 3, 0))
  expect tab.is_visible("11 places to fill")
  tab.click("Undo")
  expect cheer_shown(tab) == "18"
}

test "a new day starts only when a stall is chosen" {
  tab = open_market()
  settle(tab, 2, Spot(3, 3, 0))
  tab.click("New day")
  tab.click("Back to the tray")
  expect cheer_shown(tab) == "19"
  tab.click("New day")
  tab.click(css("#square"))
  expect tab.is_visible("23 places to fill") and tab.is_disabled("Undo")
}
