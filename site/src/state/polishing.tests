// A polish as a move of the saved day, and days that were saved before there were any.
import json
import test_tabs { BrowserTab, css, wait }
import ../playing {
  back, begin, cheer_shown, cloths, open_market, played_by_granny, polish, polish_button, preview,
  save_elsewhere, saved_diary, saved_text,
}
import ../rules/diary { Best }
import ../rules/game { Move }
import ../rules/old_saves { barrow_day }
import ../rules/samples { first_day_with, text_of }
import ../rules/spot { Spot }

with test_tabs

const pantry = Spot(1, 3, 0)
const older_day = "Polishing starts with the next day."

fn is_choosing(tab: BrowserTab) -> Bool { tab.attribute(polish_button(), "aria-pressed") == "true" }

fn first_day(turns: Int) -> Text { barrow_day.text_with_rules("polishing", turns: turns) }

test "any change to the day ends the choosing, even if it's taken back" {
  set_time_limit(3m)
  tab = open_market(saved: first_day(1))
  tab.click(polish_button())
  expect is_choosing(tab)
  match each(0..3) {
    0 => tab.click("Undo")
    1 => begin(tab, :barrow)
    else => save_elsewhere(tab, first_day(2))
  }

  expect not is_choosing(tab)
  save_elsewhere(tab, first_day(1))
  expect not is_choosing(tab) and cloths(tab)[0] == "2 cloths"
}

test "choosing leaves the last day on offer, but a polish ends that, even if it's undone" {
  tab = open_market(saved: barrow_day.text())
  tab.click("Try this day again")
  tab.click(polish_button())
  tab.click(back)
  tab.click("Try this day again")
  expect tab.is_visible(back) and not is_choosing(tab)
  wait(1s)
  polish(tab, pantry)
  tab.click("Undo")
  expect not tab.is_visible(back)
}

test "a day whose only move is a polish can be gone back to" {
  tab = open_market()
  polish(tab, pantry)
  begin(tab, :barrow)
  tab.click(back)
  expect cloths(tab) == ["1 cloth", "Already tempted"]
}

test "a polish ends the notice of an unreadable save" {
  tab = open_market(saved: "not a diary")
  for key in ["c", "escape"] { tab.press(key) }
  expect tab.is_visible(css(".unreadable"))
  polish(tab, pantry)
  expect not tab.is_visible(css(".unreadable"))
}

test "of two tabs that are choosing, only the first to click polishes" {
  (first, second) = (open_market(), open_market())
  for key in ["c", "up"] { second.press(key) }
  polish(first, pantry)
  wait(300ms)
  second.press("enter")
  expect saved_diary(second) == first_day_with([:polish(pantry)])
  expect cloths(second) == ["1 cloth", "Already tempted"] and not is_choosing(second)
}

test "in a tab that has missed another's save, a polish only brings it up to date" {
  set_time_limit(3m)

  // The second differs from what's shown only in its rules.
  (newer, missing, left) =
    each((first_day(1), 12, "2 cloths"), (barrow_day.text(turns: 0), 13, "0 cloths"))
  tab = open_market()
  save_elsewhere(tab, newer, is_heard: false)
  polish(tab, pantry)
  expect saved_text(tab) == newer and not is_choosing(tab)
  expect tab.is_visible("{missing} places to fill") and cloths(tab)[0] == left
}

test "the page opens a save without the polishes that aren't allowed" {
  moves = [(1, 1), (3, 3), (3, 1), (0, 3), (1, 3)].map(it => Move.polish(Spot(it.0, it.1, 0)))
  tab = open_market(saved: text_of(first_day_with(moves)))
  expect cloths(tab)[0] == "1 cloth" and preview(tab).last() == "As things stand: 15 → 16 cheer"
}

// The Market square's second day, as it was saved before there was polishing.
fn older_square(turns: Int) -> Text {
  moves = json.encode(played_by_granny(:square, 2, turns).today.moves)
  "\{\"stall\":\"square\",\"seed\":2,\"moves\":{moves},\"bests\":[]}"
}

test "an older day keeps its stars, has no cloths and sets a record, and the next has new rules" {
  set_time_limit(5m)
  tab = open_market(saved: older_square(14))
  tab.set_reduced_motion(true)
  tab.press("c")
  expect cheer_shown(tab) == "95" and tab.texts(css(".goal")) == ["189", "229", "270"]
  expect cloths(tab) == ["0 cloths", "Starts next day"]
    and tab.is_visible(older_day)
    and not is_choosing(tab)

  save_elsewhere(tab, older_square(32))
  :turn(last) =
    played_by_granny(:square, 2, 33).today.moves[32].move() else panic("she only takes turns")
  for key in ["{last.slot + 1}", "up", "enter"] { tab.press(key) }
  wait(300ms)
  expect saved_diary(tab).bests == [Best { stall: :square, cheer: 270, stars: 3 }]

  tab.click("Try this day again")
  expect cloths(tab)[0] == "2 cloths" and not tab.is_visible(older_day)
  expect tab.texts(css(".goal")) == ["196", "238", "280"]

  tab.reload()
  tab.click(back)
  expect cheer_shown(tab) == "270" and tab.texts(css(".closing .stars")) == ["★★★"]
  expect tab.is_visible(older_day)
}
