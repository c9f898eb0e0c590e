// Steps that the page's tests share.
//
// The first day starts like this, where B is a bedroom, L a lookout, P a pantry, h a hall and * a
// dimple. Columns run across and rows run down. The shopper wants the hall in brackets.
//
//     Layer 0        Layer 1
//     h  h  h  h     h  h  h
//     h  h  h [h]    *  *  .
//     h  B  L  *     B  .  .
//     h  P  *  *
//
// That's worth 15 cheer: 5 and 0 for the bedrooms, 4 for the lookout and 6 for the pantry. The
// crate has a pantry, a bedroom and a lookout, and next come a playroom, a bedroom and a pantry.
import json
import test_tabs { BrowserTab, css, open_blank_tab, wait }
import ./rules/diary { Day, Diary, Opening, first_visit }
import ./rules/goals
import ./rules/samples { text_of }
import ./rules/save { SavedDiary }
import ./rules/spot { Spot }
import ./rules/stall { Stall }
import ./scene/camera { Angle, Camera, Point }
import ./scene/space { center_of }

pub const back = "Back to the last day"

pub fn canvas() -> Text { css("#heap") }

// Opens the day that's `saved`, or else the one that the browser already has. A phone has this
// width and height, and a touch screen, which gets larger buttons.
pub fn open_market(saved: Str? = none, phone: (Int, Int)? = none) -> BrowserTab {
  tab = open_blank_tab()
  if phone is not none { tab.add_touch_screen() }
  (width, height) = phone else (1280, 760)
  tab.resize(width, height)
  tab.set_frame_rate(4)
  tab.visit("/")
  wait(500ms)

  // A test can't reach the saved day until a page is open.
  if saved is some(text) {
    save_elsewhere(tab, text)
    wait(500ms)
  }

  tab
}

// Saves as another tab would. One that's frozen, or in the browser's back/forward cache, doesn't
// hear of that.
pub fn save_elsewhere(tab: BrowserTab, text: Str, is_heard: Bool = true) {
  tab.store(:unsent, "diary", text, is_heard: is_heard)
}

pub fn saved_text(tab: BrowserTab) -> Text? { tab.stored(:unsent, "diary") }

// Like the page, this falls back on the first day if nothing readable is saved.
pub fn saved_diary(tab: BrowserTab) -> Diary {
  json.try_decode<SavedDiary>(saved_text(tab) else "")?.diary() else first_visit
}

// A day that Granny has played for this many turns, without polishing.
pub fn played_by_granny(stall: Stall, seed: Int, turns: Int) -> Diary {
  var played = Diary { today: Day { opening: Opening { stall, seed } } }
  for _ in 0..turns {
    played.play(:turn(goals.grannys_turn(played.replay()) else break))
  }

  played
}

// The same, as it's saved.
pub fn partway(stall: Stall, seed: Int, turns: Int) -> Text {
  text_of(played_by_granny(stall, seed, turns))
}

// Little Nell is about to buy a hall that's hidden behind the heap.
pub fn hidden_sale() -> Text { partway(:square, 2, 14) }

// Where each of the saved day's turns settled its room.
pub fn settled_spots(tab: BrowserTab) -> List<Spot> {
  saved_diary(tab).today.moves.map(saved => {
    :turn(turn) = saved.move() else panic("that move isn't a turn")
    turn.at
  })
}

fn side_of(tab: BrowserTab) -> Int { saved_diary(tab).today.opening.stall.side }

pub fn camera_of(tab: BrowserTab, angle: Angle) -> Camera {
  is_peeking = tab.attribute("Peek inside", "aria-pressed") == "true"
  box = tab.bounding_box(canvas())
  Camera(angle, side_of(tab), box.width, box.height, spread: if is_peeking { 1.0 } else { 0.0 })
}

pub fn point_of(tab: BrowserTab, at: Spot, angle: Angle = Angle {}) -> Point {
  camera_of(tab, angle).project(center_of(at, side_of(tab)))
}

pub fn hover(tab: BrowserTab, at: Spot, angle: Angle = Angle {}) {
  point = point_of(tab, at, angle: angle)
  tab.point_at(canvas(), point.x, point.y)
  wait(300ms)
}

pub fn click_here(tab: BrowserTab) {
  tab.pointer_down()
  tab.pointer_up()
}

pub type Pointer = mouse | finger

// Clicks or taps a point of the target. The point is measured from the window's corner.
pub fn press_at(tab: BrowserTab, pointer: Pointer, target: Str, x: F64, y: F64) {
  box = tab.bounding_box(target)
  match pointer {
    :mouse => {
      tab.point_at(target, x - box.x, y - box.y)
      click_here(tab)
    }
    :finger => {
      tab.finger_down(target, x - box.x, y - box.y)
      tab.finger_up()
    }
  }
}

pub fn touch(tab: BrowserTab, at: Spot) {
  (box, point) = (tab.bounding_box(canvas()), point_of(tab, at))
  press_at(tab, :finger, canvas(), box.x + point.x, box.y + point.y)
}

// Presses a key this many times, and waits for the tray to come to rest.
pub fn press_and_wait(tab: BrowserTab, key: Str, times: Int) {
  for _ in 0..times { tab.press(key) }
  wait(1500ms)
}

pub fn choose(tab: BrowserTab, slot: Int) { tab.click(css(".crate button:nth-child({slot + 1})")) }

pub fn settle(tab: BrowserTab, slot: Int, at: Spot) {
  choose(tab, slot)
  hover(tab, at)
  click_here(tab)
  wait(1s)
}

// Presses Up or Down and then Enter for each turn, and lets the fruit come to rest.
pub fn play_by_keys(tab: BrowserTab, arrow: Str, turns: Int) {
  for _ in 0..turns {
    tab.press(arrow)
    tab.press("enter")
    wait(if tab.is_visible("Buying now") { 4s } else { 750ms })
  }
}

pub fn begin(tab: BrowserTab, stall: Stall) {
  tab.click("New day")
  tab.click(css("#{stall.name}"))
}

pub fn cheer_shown(tab: BrowserTab) -> Text { tab.texts(css("#cheer"))[0] }

pub fn inspected(tab: BrowserTab) -> List<Text> { tab.texts(css(".about h2, .about p")) }

pub fn crate(tab: BrowserTab) -> List<Text> { tab.texts(css(".crate strong")) }

// The room of the crate that's pressed, or else Polish.
pub fn in_hand(tab: BrowserTab) -> List<Text> {
  tab.texts(css(".counter [aria-pressed=true] strong"))
}

pub fn color_at(tab: BrowserTab, x: F64, y: F64) -> Text {
  color = tab.color_at(canvas(), x, y)
  "#{color.r.hex(2)}{color.g.hex(2)}{color.b.hex(2)}"
}

// The color at this offset from the center of a spot, in radii.
pub fn color_near(
  tab: BrowserTab,
  at: Spot,
  across: F64,
  down: F64,
  angle: Angle = Angle {},
) -> Text {
  view = camera_of(tab, angle)
  (point, radius) = (view.project(center_of(at, side_of(tab))), view.orange_radius())
  color_at(tab, point.x + across * radius, point.y + down * radius)
}

// The color of the wall in a room's window.
pub fn wallpaper_at(tab: BrowserTab, at: Spot, angle: Angle = Angle {}) -> Text {
  color_near(tab, at, 0.0, -0.605, angle: angle)
}

pub fn polish_button() -> Text { css("#polish") }

// The cloths that the Polish button shows, and its caption.
pub fn cloths(tab: BrowserTab) -> List<Text> { tab.texts(css("#polish b, #polish small")) }

pub fn polish(tab: BrowserTab, at: Spot) {
  tab.click(polish_button())
  hover(tab, at)
  click_here(tab)
}

pub fn shine(tab: BrowserTab) { tab.click("Shine shoes") }

pub fn countdown(tab: BrowserTab) -> Text { tab.texts(css(".shopper .badge"))[0] }

pub fn wait_and_cloths(tab: BrowserTab) -> (Text, Text) { (countdown(tab), cloths(tab)[0]) }

// The preview's list, any cloth that it promises, and its cheer.
pub fn preview(tab: BrowserTab) -> List<Text> {
  tab.texts(css(".shopper li span, .shopper > .gain, #outcome"))
}
