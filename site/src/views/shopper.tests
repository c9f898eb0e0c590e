import test_tabs { BrowserTab, css, wait }
import ../paint/interior { wallpaper }
import ../playing {
  cheer_shown, choose, click_here, color_near, hover, open_market, settle, wallpaper_at,
}
import ../rules/spot { Spot }

with test_tabs

fn steps(tab: BrowserTab) -> List<Text> { tab.texts(css(".shopper li span")) }

// Plays two turns, and holds a playroom over the dimple that leans on the shopper's orange.
fn before_first_sale() -> BrowserTab {
  tab = open_market()
  expect tab.is_visible("Buys in 3 turns")
  settle(tab, 1, Spot(3, 2, 0))
  settle(tab, 0, Spot(2, 3, 0))
  expect tab.is_visible("Buys after this turn")
  expect steps(tab) == ["Hall is sold", "Hall rolls down to storey 1"]
  choose(tab, 1)
  hover(tab, Spot(2, 1, 1))
  tab
}

test "the preview allows for the orange in hand, and the sale matches it" {
  tab = before_first_sale()
  expect steps(tab) == ["Hall is sold", "Playroom rolls down to storey 1"]

  // The roll earns 6, and gives the lookout 1 back, but it uncovers one side of the new bedroom.
  expect tab.texts(css("#outcome")) == ["As things stand: 18 → 24 cheer"]
  click_here(tab)
  wait(4s)
  expect cheer_shown(tab) == "24" and tab.is_visible("Dr. Okafor")
  expect wallpaper_at(tab, Spot(3, 1, 0)) == wallpaper(:playroom)
}

test "clicks while the fruit is rolling settle nothing" {
  tab = before_first_sale()
  click_here(tab)
  wait(1s)
  hover(tab, Spot(3, 3, 0))
  expect tab.is_visible("Buying now") and cheer_shown(tab) == "18"
  click_here(tab)
  wait(4s)
  expect tab.is_visible("11 places to fill") and tab.is_visible("Buys in 3 turns")
}

test "with reduced motion, a sale is over at once" {
  tab = before_first_sale()
  tab.set_reduced_motion(true)
  click_here(tab)
  wait(300ms)
  expect cheer_shown(tab) == "24"
}

test "a phone shows the countdown and the chosen room's rule without scrolling" {
  tab = open_market()
  tab.resize(390, 700)
  choose(tab, 2)
  expect tab.texts(css(".reminder, .rule"))
    == ["Mrs. Plum · Buys in 3 turns", "Its storey, times the empty places on top of it."]
  expect tab.bounding_boxes(css(".reminder, .rule")).all(box => box.y + box.height < 700.0)
}

test "the canvas marks the sold orange in red, and the one that will roll in blue" {
  (red, blue) = ("#c0262d", "#17508f")
  (sold, hall) = (Spot(3, 1, 0), Spot(2, 0, 1))
  tab = open_market()
  expect color_near(tab, sold, 0.8, -0.46) == red
  expect color_near(tab, hall, 0.8, -0.46) == blue
  expect color_near(tab, sold, -0.11, -0.68) == blue  // This is the head of the arrow.

  // A newer orange takes the hall's place in the preview.
  settle(tab, 1, Spot(3, 2, 0))
  hover(tab, Spot(2, 1, 1))
  expect color_near(tab, hall, 0.8, -0.46) != blue
  expect color_near(tab, sold, -0.11, -0.68) != blue
  expect color_near(tab, sold, -0.47, -0.37) == blue
}
