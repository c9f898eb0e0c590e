import test_tabs { BrowserTab, css, wait }
import ../playing {
  canvas, cheer_shown, choose, click_here, cloths, color_near, crate, hidden_sale, hover, in_hand,
  open_market, partway, play_by_keys, polish, polish_button, preview, saved_diary, settle, touch,
}
import ../rules/spot { Spot }

with test_tabs

const pantry = Spot(1, 3, 0)

const hall_sale: List<Text> = [
  "Hall is sold",
  "Hall rolls down to storey 1",
  "As things stand: 15 → 15 cheer",
]

const pantry_sale: List<Text> = [
  "Pantry is sold",
  "Bedroom rolls down to storey 1",
  "As things stand: 15 → 10 cheer",
]

test "pointing at an orange previews its sale, and canceling costs nothing" {
  set_time_limit(3m)
  tab = open_market()
  tab.click(polish_button())
  expect in_hand(tab) == ["Polish"]
  hover(tab, pantry)
  expect preview(tab) == pantry_sale
  match each(0..3) {
    0 => tab.press("escape")
    1 => tab.click(polish_button())
    else => choose(tab, 0)
  }

  expect preview(tab) == hall_sale and in_hand(tab) == ["Pantry"]
  expect cloths(tab)[0] == "2 cloths" and tab.is_disabled("Undo")
}

test "the dimples' bubbles give way to the oranges', which are white behind the heap" {
  (gray, green, red, white) = ("#7d6a58", "#1f6b45", "#c0262d", "#ffffff")
  bubbles = [(Spot(0, 3, 0), green), (pantry, red), (Spot(3, 0, 0), gray), (Spot(1, 0, 0), white)]
  tab = open_market()
  for (key, is_choosing_polish) in [("c", true), ("escape", false)] {
    tab.press(key)
    wait(300ms)
    for (at, color) in bubbles {
      expect (color_near(tab, at, 0.0, 0.35) == color) == is_choosing_polish
    }

    expect (color_near(tab, Spot(3, 3, 0), 0.0, 0.35) == gray) != is_choosing_polish
  }
}

test "the rings and the arrow move to the sale that's being tried" {
  (red, blue) = ("#c0262d", "#17508f")
  tab = open_market()
  tab.click(polish_button())
  expect color_near(tab, Spot(3, 1, 0), 0.8, -0.46) == red
  hover(tab, pantry)
  expect color_near(tab, Spot(3, 1, 0), 0.8, -0.46) != red
  expect color_near(tab, pantry, 0.8, -0.46) == red
  expect color_near(tab, Spot(0, 2, 1), -0.8, -0.46) == blue
  expect color_near(tab, pantry, -0.03, -0.72) == blue  // This is the head of the arrow.
}

test "with a cloth in hand, a click on a dimple, an inner room or the shopper's orange does nothing" {
  tab = open_market()
  tab.click(polish_button())
  for at in [Spot(3, 3, 0), Spot(2, 2, 0), Spot(3, 1, 0)] {
    hover(tab, at)
    expect preview(tab) == hall_sale
    click_here(tab)
  }

  expect in_hand(tab) == ["Polish"] and tab.is_disabled("Undo")
}

test "a polish takes no turn, outlasts a reload, is sold, and has an Undo of its own" {
  set_time_limit(3m)
  tab = open_market()
  polish(tab, pantry)
  for _ in 0..2 {
    expect cloths(tab) == ["1 cloth", "Already tempted"] and preview(tab) == pantry_sale
    expect cheer_shown(tab) == "15" and crate(tab) == ["Pantry", "Bedroom", "Lookout"]
    expect tab.is_visible("13 places to fill") and tab.is_visible("Buys in 3 turns")
    tab.press("c")
    expect in_hand(tab) == ["Pantry"] and tab.is_visible("A shopper can be tempted only once.")
    tab.reload()
  }

  tab.set_reduced_motion(true)
  for (slot, column, row) in [(2, 3, 3), (1, 2, 3), (0, 3, 2)] {
    settle(tab, slot, Spot(column, row, 0))
  }

  expect cheer_shown(tab) == "18" and cloths(tab) == ["1 cloth", "Tempts the shopper"]
  for _ in 0..3 { tab.click("Undo") }
  expect preview(tab) == pantry_sale
  tab.click("Undo")
  expect preview(tab) == hall_sale and cloths(tab)[0] == "2 cloths" and in_hand(tab) == ["Pantry"]
}

test "the keys alone polish a hidden orange, and its sale matches the preview" {
  set_time_limit(3m)
  tab = open_market(saved: hidden_sale())
  tab.set_reduced_motion(true)
  expect preview(tab).last() == "As things stand: 95 → 96 cheer"
  for key in ["c", "up", "up", "up"] { tab.press(key) }
  expect tab.is_visible("Polish this one +9")
    and preview(tab) == [
      "Hall is sold",
      "Hall rolls down to storey 1",
      "Bedroom rolls down to storey 2",
      "Playroom rolls down to storey 3",
      "As things stand: 95 → 105 cheer",
    ]
  tab.press("enter")
  game = saved_diary(tab).replay()
  expect game.shopper?.target == Spot(2, 0, 0)
  for at in game.heap.dimples() {
    tab.press("up")
    if at.layer == 2 { break }
  }

  tab.press("enter")
  wait(500ms)
  expect cheer_shown(tab) == "111"
}

test "the previous and next buttons reach every orange that can be polished" {
  set_time_limit(3m)
  gains: List<Text> = ["+0", "+0", "+0", "+0", "+0", "−1", "+1", "−5"]
  (button, expected) = each(("Next orange", gains), ("Previous orange", gains.reversed()))
  tab = open_market()
  tab.click(polish_button())
  for gain in expected {
    tab.click(button)
    expect tab.is_visible("Polish this one {gain}")
  }

  tab.click(css(".inspector .primary"))
  expect cloths(tab)[0] == "1 cloth"
}

test "Escape cancels while a tooltip is showing too" {
  tab = open_market()
  tab.click(polish_button())
  tab.hover("Next orange")
  wait(500ms)
  tab.press("escape")
  expect in_hand(tab) == ["Pantry"]
}

test "a finger takes two taps to polish, even if it was already looking in on that room" {
  tab = open_market(phone: (390, 844))
  touch(tab, pantry)
  tab.tap(polish_button())
  touch(tab, pantry)
  expect preview(tab) == pantry_sale and cloths(tab)[0] == "2 cloths"
  touch(tab, pantry)
  expect preview(tab) == pantry_sale and cloths(tab)[0] == "1 cloth"
}

test "choosing can't begin while fruit is moving" {
  tab = open_market()
  for key in ["up", "enter", "c"] { tab.press(key) }
  expect cloths(tab) == ["2 cloths", "Fruit is moving"] and tab.is_disabled(polish_button())
  wait(1s)
  expect in_hand(tab) == ["Playroom"] and tab.is_enabled(polish_button())
}

test "the page says when the shopper wants a kitchen, or nobody is waiting" {
  set_time_limit(3m)
  (tab, caption, sentence) = if each(true, false) {
    (
      open_market(saved: partway(:square, 2, 3)),
      "Wants a kitchen",
      "No polish can tempt a shopper from a kitchen.",
    )
  } else {
    (
      open_market(saved: partway(:barrow, 5, 15)),
      "No shopper",
      "There's nobody to polish an orange for.",
    )
  }

  expect cloths(tab)[1] == caption and tab.is_visible(sentence) and tab.is_disabled(polish_button())
}

test "the preview promises a cloth only if the village will get one" {
  set_time_limit(3m)
  (turns, is_promised) = each((2, true), (8, false))
  tab = open_market(saved: partway(:barrow, 5, turns))
  tab.set_reduced_motion(true)
  expect preview(tab).has("The sold room's mice will leave a cloth.") == is_promised
  for key in ["up", "enter"] { tab.press(key) }
  wait(500ms)
  expect cloths(tab)[0] == "3 cloths"
}

test "the Polish button shows without scrolling, and leaves the crate room for its words" {
  set_time_limit(3m)
  tab = open_market(saved: hidden_sale(), phone: (390, 844))
  for (width, height) in [
    (1280, 760), (870, 600), (570, 800), (320, 568), (390, 664), (844, 390), (667, 375),
  ] {
    tab.resize(width, height)
    box = tab.bounding_box(polish_button())
    expect box.x + box.width <= F64(width) and box.y + box.height <= F64(height)
    expect not tab.bounding_boxes(css("#heap, .crate, .menu")).any(it => it.overlaps(box))
    for n in 1..=3 {
      expect not tab.overflows_horizontally(css(".crate button:nth-child({n})"))
    }

    picture = tab.bounding_box(canvas())
    tab.tap(polish_button())
    expect tab.bounding_box(canvas()) == picture
  }
}

// Whether the mouse is by the pantry, the pantry gleams, and the finger is at the hall or at the
// pantry.
fn sights(tab: BrowserTab) -> List<Bool> {
  skin = "#f3c9a8"
  [
    color_near(tab, pantry, 0.95, 0.75) == "#2f7d5b",
    color_near(tab, pantry, -0.5, 0.74) == "#fffbe0",
    color_near(tab, Spot(3, 1, 0), 2.0, 0.3) == skin,
    color_near(tab, pantry, -2.0, 0.87) == skin,
  ]
}

test "a mouse rubs the orange, which then gleams, and the hand crosses over" {
  tab = open_market()
  polish(tab, pantry)
  wait(500ms)
  expect sights(tab) == [true, false, true, false]
  wait(2s)
  expect sights(tab) == [false, true, false, true]
}

test "a shine or a turn cuts the rubbing short" {
  is_shine = each(true, false)
  tab = open_market()
  polish(tab, pantry)
  wait(500ms)
  expect sights(tab) == [true, false, true, false]
  if is_shine { tab.press("s") } else { play_by_keys(tab, "up", 1) }
  wait(250ms)
  expect sights(tab) == [false, true, false, true]
  expect tab.is_visible(css(".shopper .sparkle")) == is_shine
}

test "Undo calls the mouse off, and reduced motion skips to the end" {
  tab = open_market()
  polish(tab, pantry)
  tab.click("Undo")
  wait(500ms)
  expect sights(tab) == [false, false, true, false]
  tab.set_reduced_motion(true)
  polish(tab, pantry)
  wait(300ms)
  expect sights(tab) == [false, true, false, true]
}

test "Help explains polishing" {
  tab = open_market()
  tab.click("Help")
  for words in ["Tempt the shopper.", "Every morning has 2.", "unless you already have 3."] {
    expect tab.has_text(css(".help"), words)
  }
}
