import test_tabs { css, wait }
import ../playing { cheer_shown, hover, inspected, open_market }

with test_tabs

test "pointing at a room explains its cheer, now and in the full pyramid" {
  tab = open_market()
  hover(tab, Spot(1, 2, 0))
  expect inspected(tab) == [
    "Bedroom: 5 cheer",
    "Storey 1 · 5 doors",
    "Covered on 5 of 8 sides.",
    "Worth 12 here in the full pyramid.",
  ]
  hover(tab, Spot(2, 2, 0))
  expect inspected(tab) == [
    "Lookout: 4 cheer",
    "Storey 1 · 2 doors",
    "4 empty places on top of it.",
    "Worth 0 here in the full pyramid.",
  ]
  expect tab.is_disabled(css("#settle"))
}

test "the buttons find a dimple, and settling there adds what was promised" {
  tab = open_market()
  expect cheer_shown(tab) == "15" and tab.is_visible("13 places to fill")
  tab.click("Previous dimple")
  tab.click("Previous dimple")
  expect inspected(tab) == ["Pantry: 6 cheer", "Storey 2 · 6 doors", "Feeds 2 bedrooms."]
  tab.click("Settle here +8")
  wait(1s)
  expect cheer_shown(tab) == "23" and tab.is_visible("12 places to fill")
  expect tab.texts(css(".census span")) == ["Bedroom ×2", "Lookout ×1", "Pantry ×2", "Playroom ×0"]
  expect tab.texts(css(".census b")) == ["7", "4", "12", "0"]
}
