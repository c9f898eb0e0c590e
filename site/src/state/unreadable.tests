// What the page says of a save that it can't read.
import test_tabs { BrowserTab, css, role }
import ../playing { back, begin, cheer_shown, open_market, save_elsewhere, saved_text, settle }
import ../rules/old_saves { OldSave, barrow_day }
import ../rules/spot { Spot }

with test_tabs

const sentence = "Your saved day and records couldn't be read, so this is a fresh start."
const damaged = "not a diary"

// `older` is where earlier versions saved.
fn open_with(newer: Str?, older: Str? = none) -> BrowserTab {
  tab = open_market()
  if newer is some(text) { save_elsewhere(tab, text, is_heard: false) }
  tab.store(:local, "diary", older, is_heard: false)
  tab.reload()
  tab
}

fn open_damaged(is_older: Bool) -> BrowserTab {
  if is_older { open_with(none, older: damaged) } else { open_with(damaged) }
}

test "the page says that a save can't be read, until the first move" {
  set_time_limit(3m)
  tab = open_damaged(each(false, true))
  expect cheer_shown(tab) == "15" and tab.is_visible(sentence)
  tab.reload()
  expect cheer_shown(tab) == "15" and tab.is_visible(sentence)
  settle(tab, 2, Spot(3, 3, 0))
  expect cheer_shown(tab) == "19" and not tab.is_visible(sentence)
  tab.reload()
  expect cheer_shown(tab) == "19" and not tab.is_visible(sentence)
  tab.click("Undo")
  expect not tab.is_visible(sentence)
}

test "a new day ends the notice, but Undo's key and the Sound button don't" {
  set_time_limit(3m)
  tab = open_damaged(each(false, true))
  tab.press("ctrl+z")
  tab.click("Sound")
  expect tab.is_visible(sentence)
  tab.reload()
  expect tab.is_visible(sentence)
  begin(tab, :barrow)
  expect not tab.is_visible(sentence) and not tab.is_visible(back)
}

test "a move ends the notice, even if it can't be saved" {
  set_time_limit(3m)
  tab = open_damaged(each(false, true))
  tab.set_storage_full(true)
  settle(tab, 2, Spot(3, 3, 0))
  expect cheer_shown(tab) == "19" and not tab.is_visible(sentence)
}

test "a tab whose save is damaged in the middle of a day has lost nothing, and plays on" {
  tab = open_with(barrow_day.text(turns: 2))
  save_elsewhere(tab, damaged)
  expect tab.is_visible("11 places to fill") and not tab.is_visible(sentence)
  tab.click("Undo")
  expect saved_text(tab) == barrow_day.text_with_rules("original", turns: 1)
}

test "a save that's empty, cut short or of another shape can't be read either" {
  set_time_limit(3m)
  tab = open_with(each("", "null", `{"stall":"barrow","se`, `{"stall":"pier"}`))
  expect tab.is_visible(sentence)
}

test "there's no notice on a first visit, or when the newest save can be read" {
  set_time_limit(3m)
  (tab, missing) = match each(0..3) {
    0 => (open_with(none), 13)
    1 => (open_with(OldSave { ..barrow_day, moves: "7330 0003" }.text()), 13)
    else => (open_with(barrow_day.text(turns: 2), older: damaged), 11)
  }

  expect tab.is_visible("{missing} places to fill") and tab.texts(role(:alert)).all(it => it == "")
}

test "an earlier version's save still stands in for a damaged one, and isn't called a fresh start" {
  tab = open_with(damaged, older: barrow_day.text(turns: 2))
  expect tab.is_visible("11 places to fill")
  expect tab.is_visible(
    "Your saved day and records couldn't be read, so these are from an earlier save."
  )
}

test "the notice is seen without scrolling" {
  tab = open_with(damaged)
  for (width, height) in [(1280, 760), (320, 568), (390, 844), (844, 390), (667, 375)] {
    tab.resize(width, height)
    box = tab.bounding_box(css(".unreadable"))
    expect box.x >= 0.0 and box.x + box.width <= F64(width)
    expect box.y >= 0.0 and box.y + box.height <= F64(height)
  }
}
