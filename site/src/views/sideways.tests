// A phone that's held sideways.
import test_tabs { BrowserTab, css }
import ../playing {
  begin, camera_of, canvas, cheer_shown, choose, hidden_sale, open_market, save_elsewhere, touch,
}
import ../rules/old_saves { barrow_day }
import ../rules/spot { Spot }
import ../rules/stall { Stall }
import ../scene/camera { Angle }

with test_tabs

// The camera's own test keeps the whole heap on the canvas.
const essentials = "#heap, .crate button, #cheer, .menu"

// Whether each is whole on the screen, with none of the others over it.
fn show_together(tab: BrowserTab, selector: Str, width: Int, height: Int) -> Bool {
  boxes = tab.bounding_boxes(css(selector))
  boxes.all(box => {
    box.x >= 0.0
      and box.x + box.width <= F64(width)
      and box.y >= 0.0
      and box.y + box.height <= F64(height)
      and boxes.count(other => other.overlaps(box)) == 1
  })
}

fn orange_width(tab: BrowserTab, pitch: F64 = 0.5) -> F64 {
  2.0 * camera_of(tab, Angle { pitch }).orange_radius()
}

test "the heap, the crate, the cheer, the countdown and Undo show together" {
  set_time_limit(3m)
  (width, height) = each((844, 390), (667, 375), (932, 430))
  tab = open_market(saved: hidden_sale(), phone: (width, height))
  expect tab.count(css("{essentials}, .reminder")) == 7
  expect show_together(tab, essentials, width, height)
  expect show_together(tab, ".reminder, .stage button, .menu button", width, height)
  expect not tab.overflows_horizontally(css("html"))
  if width == 844 { expect orange_width(tab) >= 48.0 }

  // The notes are further down, and the heap stays in view beside them.
  tab.click("Show me")
  expect show_together(tab, "#heap, .shopper button, .menu", width, height)
}

test "they still do beside a notice or an offer, and the day's end fits too" {
  set_time_limit(3m)
  (width, height) = each((844, 390), (667, 375))
  tab = open_market(phone: (width, height))
  save_elsewhere(tab, "not a diary")
  expect tab.is_visible(css(".unreadable"))
  expect show_together(tab, "{essentials}, .unreadable", width, height)
  save_elsewhere(tab, barrow_day.text())
  expect show_together(tab, "{essentials}, .closing", width, height)
  begin(tab, :arcade)
  expect tab.is_visible(css(".last-day"))
  expect show_together(tab, "{essentials}, .last-day", width, height)
}

test "oranges are at least as large as on the same phone held upright" {
  set_time_limit(3m)
  (long, short) = each((844, 390), (667, 375))
  tab = open_market(phone: (long, short))
  for stall in Stall.all {
    begin(tab, stall)
    for pitch in [0.15, 0.5, 1.2] {
      tab.resize(short, long)
      upright = orange_width(tab, pitch: pitch)
      tab.resize(long, short)
      expect orange_width(tab, pitch: pitch) >= upright
    }
  }
}

test "under 480 pixels wide, the heap stays below the title, but a low window's crate is small" {
  tab = open_market(phone: (479, 320))
  for (width, height, heap_size, is_beside, portrait) in [
    (479, 320, (479.0, 192.0), false, 40.0),
    (480, 320, (240.0, 320.0), true, 40.0),
    (479, 640, (479.0, 384.0), false, 52.0),
  ] {
    tab.resize(width, height)
    (heap, title) = (tab.bounding_box(canvas()), tab.bounding_box(css("h1")))
    expect (heap.width, heap.height) == heap_size
    expect if is_beside { title.x >= heap.x + heap.width } else { heap.y >= title.y + title.height }
    expect tab.bounding_boxes(css(".crate .portrait")).all(it => it.width == portrait)
  }
}

test "a turn can be played and undone" {
  tab = open_market(phone: (667, 375))
  choose(tab, 2)
  for _ in 0..2 { touch(tab, Spot(3, 3, 0)) }
  expect cheer_shown(tab) == "19"
  tab.tap("Undo")
  expect cheer_shown(tab) == "15" and show_together(tab, essentials, 667, 375)
}
