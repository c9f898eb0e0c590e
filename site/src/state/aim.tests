import test_tabs { BrowserTab, css, wait }
import ../paint/interior { wallpaper }
import ../playing {
  canvas, open_market, save_elsewhere, saved_diary, settled_spots, touch, wallpaper_at,
}
import ../rules/old_saves { OldSave, barrow_day }

with test_tabs

const summit = Spot(0, 0, 3)

test "a room that was tapped doesn't fade the next day's heap" {
  tab = open_market(saved: barrow_day.text())
  touch(tab, summit)
  tab.tap("Try this day again")
  tab.tap("Peek inside")
  wait(1500ms)
  expect wallpaper_at(tab, Spot(2, 2, 0)) == wallpaper(:lookout)
}

test "a room that was tapped and then undone isn't left in hand, for one tap to settle" {
  tab = open_market(saved: barrow_day.text())
  touch(tab, summit)
  tab.tap("Undo")
  expect tab.is_disabled(css("#settle"))
  touch(tab, summit)
  expect tab.is_enabled(css("#settle")) and tab.is_visible("1 place to fill")
}

type Aimed = nothing | dimple | room(title: Text)

fn aimed(tab: BrowserTab) -> Aimed {
  if tab.count(css("#settle:enabled")) > 0 { return :dimple }
  headings = tab.texts(css(".about h2"))
  if headings.first() is some(heading) { :room(heading.cut(':').0) } else { :nothing }
}

test "however the game changes, a finger points at what it tapped or at nothing" {
  set_time_limit(5m)
  (seed, turns_later) = each((8, -1), (8, 1), (9, 0))
  tab = open_market()
  tab.resize(390, 800)
  tab.set_reduced_motion(true)
  for turns in 1..=18 {
    for place in 0..3 {
      save_elsewhere(tab, barrow_day.text(turns: turns))
      shown = saved_diary(tab).replay()
      at = [settled_spots(tab).last(), shown.chute().last(), shown.heap.dimples().first()][place]
      tab.fire_event(canvas(), "pointerleave")  // Otherwise this might be a second tap.
      touch(tab, at else continue)
      tapped = aimed(tab)
      expect tapped != :nothing
      save_elsewhere(tab, OldSave { ..barrow_day, seed }.text(turns: turns + turns_later))
      expect aimed(tab) == :nothing or (seed == barrow_day.seed and aimed(tab) == tapped)
    }
  }
}
