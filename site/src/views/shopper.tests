import test_tabs { BrowserTab, css, wait }
import ../paint/interior { wallpaper }
import ../playing {
  camera_of, cheer_shown, choose, click_here, color_at, color_near, hover, open_market, point_of,
  settle, wallpaper_at,
}
import ../rules/old_saves { arcade_day, square_day }
import ../rules/spot { Spot }
import ../scene/camera { Angle }

with test_tabs

const red = "#c0262d"
const blue = "#17508f"

fn steps(tab: BrowserTab) -> List<Text> { tab.texts(css(".shopper li span")) }

// Plays two turns, and holds a playroom over the dimple that leans on the shopper's orange.
fn before_first_sale() -> BrowserTab {
  tab = open_market()
  expect tab.is_visible("Buys in 3 turns")
  settle(tab, 1, Spot(3, 2, 0))
  settle(tab, 0, Spot(2, 3, 0))
  expect tab.is_visible("Buys after this turn")
  expect steps(tab) == ["Hall is sold", "Hall rolls down to storey 1"]
  choose(tab, 1)
  hover(tab, Spot(2, 1, 1))
  tab
}

test "the preview allows for the orange in hand, and the sale matches it" {
  tab = before_first_sale()
  expect steps(tab) == ["Hall is sold", "Playroom rolls down to storey 1"]

  // The roll earns 6, and gives the lookout 1 back, but it uncovers one side of the new bedroom.
  expect tab.texts(css("#outcome")) == ["As things stand: 18 → 24 cheer"]
  click_here(tab)
  wait(4s)
  expect cheer_shown(tab) == "24" and tab.is_visible("Dr. Okafor")
  expect wallpaper_at(tab, Spot(3, 1, 0)) == wallpaper(:playroom)
}

test "clicks while the fruit is rolling settle nothing" {
  tab = before_first_sale()
  click_here(tab)
  wait(1s)
  hover(tab, Spot(3, 3, 0))
  expect tab.is_visible("Buying now") and cheer_shown(tab) == "18"
  click_here(tab)
  wait(4s)
  expect tab.is_visible("11 places to fill") and tab.is_visible("Buys in 3 turns")
}

test "with reduced motion, a sale is over at once" {
  tab = before_first_sale()
  tab.set_reduced_motion(true)
  click_here(tab)
  wait(300ms)
  expect cheer_shown(tab) == "24"
}

test "a phone shows the countdown and the chosen room's rule without scrolling" {
  tab = open_market()
  tab.resize(390, 700)
  choose(tab, 2)
  expect tab.texts(css(".reminder, .rule"))
    == ["Mrs. Plum · Buys in 3 turns", "Its storey, times the empty places on top of it."]
  expect tab.bounding_boxes(css(".reminder, .rule")).all(box => box.y + box.height < 700.0)
}

test "the canvas marks the sold orange in red, and the one that will roll in blue" {
  (sold, hall) = (Spot(3, 1, 0), Spot(2, 0, 1))
  tab = open_market()
  expect color_near(tab, sold, 0.8, -0.46) == red
  expect color_near(tab, hall, 0.8, -0.46) == blue
  expect color_near(tab, sold, -0.11, -0.68) == blue  // This is the head of the arrow.

  // A newer orange takes the hall's place in the preview.
  settle(tab, 1, Spot(3, 2, 0))
  hover(tab, Spot(2, 1, 1))
  expect color_near(tab, hall, 0.8, -0.46) != blue
  expect color_near(tab, sold, -0.11, -0.68) != blue
  expect color_near(tab, sold, -0.47, -0.37) == blue
}

// Late in the arcade's day, these roll down a face that three presses of Turn right bring round.
const long_line = [Spot(0, 4, 0), Spot(0, 3, 1), Spot(0, 2, 2), Spot(0, 1, 3), Spot(0, 0, 4)]
const turned = Angle { yaw: -1.806 }

fn before_long_sale() -> BrowserTab {
  tab = open_market(saved: arcade_day.text(turns: 43))
  tab.set_reduced_motion(true)
  for _ in 0..3 { tab.click("Turn right") }
  wait(300ms)
  tab
}

test "a sale with four rolls is listed from the bottom up, and ends as it was listed" {
  set_time_limit(3m)
  tab = before_long_sale()

  // A kitchen goes on the opposite face, where it takes no part.
  tab.click("Next dimple")
  expect tab.texts(css(".shopper li i")) == ["×", "1", "2", "3", "4"]
  expect steps(tab) == [
    "Hall is sold",
    "Hall rolls down to storey 1",
    "Lookout rolls down to storey 2",
    "Bedroom rolls down to storey 3",
    "Playroom rolls down to storey 4",
  ]
  promised = tab.texts(css("#outcome"))[0]

  tab.click(css("#settle"))
  wait(500ms)
  expect promised.ends_with("→ {cheer_shown(tab)} cheer")

  // The tray has turned by itself to show the sale, and a reload puts it back.
  tab.reload()
  for _ in 0..3 { tab.click("Turn right") }
  wait(500ms)
  expect long_line[1..4].map(at => wallpaper_at(tab, at, angle: turned))
    == [wallpaper(:lookout), wallpaper(:bedroom), wallpaper(:playroom)]
}

test "each of four rolls has a ring, and an arrow that points to where it will go" {
  set_time_limit(3m)
  tab = before_long_sale()
  expect long_line.map(at => color_near(tab, at, 0.8, -0.46, angle: turned))
    == [red, blue, blue, blue, blue]

  // From its middle, an arrow's head reaches this far, and its tail doesn't.
  reach = 0.37 * camera_of(tab, turned).scale
  centers = long_line.map(at => point_of(tab, at, angle: turned))
  for i in 1..centers.size {
    (from, to) = (centers[i], centers[i - 1])
    (x, y) = ((from.x + to.x) / 2.0, (from.y + to.y) / 2.0)
    way = (to.y - from.y).atan2(to.x - from.x)
    expect color_at(tab, x + reach * way.cos(), y + reach * way.sin()) == blue
    expect color_at(tab, x - reach * way.cos(), y - reach * way.sin()) != blue
  }
}

test "an orange in hand that would be the highest is listed last, and rolls" {
  set_time_limit(3m)
  tab = open_market(saved: square_day.text(turns: 27))
  lower: List<Text> = [
    "Bedroom is sold",
    "Pantry rolls down to storey 1",
    "Bedroom rolls down to storey 2",
  ]
  expect steps(tab) == lower
  choose(tab, 2)
  hover(tab, Spot(1, 1, 3))
  expect steps(tab) == lower + ["Pantry rolls down to storey 3"]

  for at in [Spot(1, 1, 3), Spot(0, 0, 3), Spot(1, 0, 3)] { settle(tab, 2, at) }
  expect tab.is_visible("Buying now")
  wait(5s)
  expect [Spot(3, 4, 0), Spot(2, 3, 1), Spot(2, 2, 2)].map(at => wallpaper_at(tab, at))
    == [wallpaper(:pantry), wallpaper(:bedroom), wallpaper(:pantry)]
}

test "on the canvas, the lower fruit has rolled while the highest still waits" {
  set_time_limit(3m)
  (sold, first, top) = (Spot(3, 4, 0), Spot(2, 3, 1), Spot(1, 1, 3))
  tab = open_market(saved: square_day.text(turns: 29))
  settle(tab, 2, Spot(1, 0, 3))

  // By now the arrows have gone, and nothing has rolled.
  wait(500ms)
  expect wallpaper_at(tab, sold) != wallpaper(:pantry)
  expect wallpaper_at(tab, first) == wallpaper(:pantry)

  // This is just after the first of three rolls.
  wait(750ms)
  expect wallpaper_at(tab, sold) == wallpaper(:pantry)
  expect wallpaper_at(tab, top) == wallpaper(:pantry)
  wait(1s)
  expect tab.is_visible("Buying now") and wallpaper_at(tab, top) != wallpaper(:pantry)
}

test "the shopper's finger is beside the orange that will be sold" {
  skin = townsfolk.Person.plum.skin
  tab = open_market()
  expect color_near(tab, Spot(3, 1, 0), 2.0, 0.3) == skin
  expect color_near(tab, Spot(3, 2, 0), 2.0, 0.3) != skin
}
