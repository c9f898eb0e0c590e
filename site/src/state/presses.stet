// Keeps the second half of a double click from making a new day's first move, which would end the
// offer of the last day.

// The times are the events' own, in milliseconds, since a busy page hears of a press late.
pub type Press = key | pointer(down_at: F64, up_at: F64)

const pause_ms = 500.0

var last_down_at: F64? = none
var day_begun_at: F64? = none

pub fn note_down(event: PointerEvent) { @last_down_at = event.time_stamp }

// The press that this event ends. A screen reader may click with no pointer going down.
pub fn of_release(event: PointerEvent) -> Press {
  :pointer(@last_down_at.take() else event.time_stamp, event.time_stamp)
}

// Enter and Space click a button too.
pub fn of_click(event: PointerEvent) -> Press {
  if event.click_count == 0 { :key } else { of_release(event) }
}

pub fn note_new_day(press: Press) {
  if press is :pointer(_, up_at) { @day_begun_at = up_at }
}

pub fn is_early(press: Press) -> Bool {
  press is :pointer(down_at, _) and @day_begun_at is some(begun) and down_at <= begun + pause_ms
}
