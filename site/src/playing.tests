// Steps that the page's tests share.
import test_tabs { BrowserTab, css, open_blank_tab, wait }
import ./rules/spot { Spot }
import ./scene/camera { Angle, Camera, Point }
import ./scene/space { center_of }

pub fn canvas() -> Text { css("#heap") }

pub fn open_market() -> BrowserTab {
  tab = open_blank_tab()
  tab.resize(1280, 760)
  tab.set_frame_rate(4)
  tab.visit("/")
  wait(500ms)
  tab
}

fn camera_of(tab: BrowserTab, angle: Angle) -> Camera {
  box = tab.bounding_box(canvas())
  Camera(angle, 4, box.width, box.height)
}

// The color of the wall in the window of the room at this spot, on the barrow.
pub fn wallpaper_at(tab: BrowserTab, at: Spot, angle: Angle = Angle {}) -> Text {
  view = camera_of(tab, angle)
  point = view.project(center_of(at, 4))
  color = tab.color_at(canvas(), point.x, point.y - 0.605 * view.orange_radius())
  "#{color.r.hex(2)}{color.g.hex(2)}{color.b.hex(2)}"
}
