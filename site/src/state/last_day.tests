// Taking back a new day.
import test_tabs { css, wait }
import ../paint/interior { wallpaper }
import ../playing {
  back, begin, canvas, cheer_shown, crate, hidden_sale, open_market, save_elsewhere, saved_diary,
  saved_text, settle, wallpaper_at,
}
import ../rules/diary { Best }
import ../rules/old_saves { barrow_day }
import ../rules/samples { diary_of, text_of }
import ../rules/spot { Spot }

with test_tabs

test "the last day comes back with its Undo, after a look at two stalls and a reload" {
  set_time_limit(3m)
  tab = open_market(saved: hidden_sale())
  ended = saved_diary(tab)
  begin(tab, :arcade)
  begin(tab, :barrow)
  tab.reload()
  expect tab.is_disabled("Undo")
  tab.press("ctrl+z")
  expect saved_diary(tab).today.opening.stall == :barrow

  tab.click(back)
  expect cheer_shown(tab) == "95" and tab.is_visible("13 places to fill")
  expect crate(tab) == ["Pantry", "Playroom", "Parlor"]
  expect tab.is_visible("Little Nell") and tab.is_visible("Buys after this turn")
  expect saved_diary(tab) == ended and not tab.is_visible(back)
  tab.click("Undo")
  expect tab.is_visible("14 places to fill")
}

test "a finished village comes back after Try this day again, and its record stays" {
  record = [Best { stall: :barrow, cheer: 157, stars: 3 }]
  tab = open_market(saved: barrow_day.text(turns: 17))
  settle(tab, 0, Spot(0, 0, 3))
  expect saved_diary(tab).bests == record
  tab.click("Try this day again")
  expect cheer_shown(tab) == "15" and saved_diary(tab).bests == record
  tab.click(back)
  expect cheer_shown(tab) == "157" and tab.texts(css(".closing .stars")) == ["★★★"]
  expect saved_diary(tab).bests == record
}

test "the new day's first move ends the offer, even if it's undone" {
  set_time_limit(3m)
  tab = open_market(saved: hidden_sale())
  begin(tab, :barrow)
  wait(1s)
  tab.click("Next dimple")
  expect tab.is_visible(back)
  tab.click(css("#settle"))
  expect not tab.is_visible(back)
  tab.click("Undo")
  expect not tab.is_visible(back)
  tab.reload()
  expect not tab.is_visible(back)
}

test "there's no last day until one that has a move is ended" {
  tab = open_market()
  expect not tab.is_visible(back)
  begin(tab, :square)
  expect not tab.is_visible(back)
}

test "the last day is drawn from the opening view" {
  tab = open_market(saved: barrow_day.text())
  tab.click("Try this day again")
  tab.click("Turn left")
  tab.click("Peek inside")
  tab.click(back)
  wait(1500ms)
  expect wallpaper_at(tab, Spot(0, 0, 3)) == wallpaper(:bedroom)
  expect wallpaper_at(tab, Spot(3, 3, 0)) == wallpaper(:pantry)
}

// What another tab saves by playing the first day for this many turns, and beginning it again.
fn begun_again(turns: Int) -> Text {
  var saved = diary_of(barrow_day.text(turns: turns))
  saved.begin(:barrow, barrow_day.seed)
  text_of(saved)
}

test "in a tab that has missed another's save, going back only brings it up to date" {
  set_time_limit(3m)

  // The other tab made two moves, or made one and undid it, or left a different day to go back to.
  (newer, missing, is_offered) = each(
    (barrow_day.text(turns: 2), 11, false),
    (barrow_day.text(turns: 0), 13, false),
    (begun_again(5), 13, true),
  )
  tab = open_market(saved: begun_again(18))
  save_elsewhere(tab, newer, is_heard: false)
  tab.click(back)
  expect tab.is_visible("{missing} places to fill") and tab.is_visible(back) == is_offered
  expect saved_text(tab) == newer
}

test "a move doesn't end an offer that this tab has never shown" {
  tab = open_market()
  save_elsewhere(tab, begun_again(18), is_heard: false)
  settle(tab, 2, Spot(3, 3, 0))
  tab.click(back)
  expect cheer_shown(tab) == "157"
}

test "a second tab follows the first back to the last day" {
  (first, second) = (open_market(saved: barrow_day.text()), open_market())
  second.click("Try this day again")
  first.click(back)
  expect cheer_shown(second) == "157" and not second.is_visible(back)
}

test "the last day comes back when nothing can be saved" {
  tab = open_market(saved: barrow_day.text())
  tab.set_storage_full(true)
  tab.click("Try this day again")
  tab.press("ctrl+z")
  tab.click(back)
  expect cheer_shown(tab) == "157"
}

test "the offer covers no words, and the heap stays put when it goes" {
  set_time_limit(3m)
  (width, height) = each((360, 640), (667, 375), (1280, 760))
  tab = open_market(saved: begun_again(5), phone: (width, height))
  (button, picture) = (tab.bounding_box(back), tab.bounding_box(canvas()))
  expect not tab.bounding_boxes(css("h1, .score p")).any(box => box.overlaps(button))
  tab.click(back)
  expect tab.bounding_box(canvas()) == picture
}
