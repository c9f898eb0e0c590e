// The keyboard's shortcuts.
import browser
import widgets/shortcuts { Command }
import ./aim
import ./day
import ./turntable

pub type Order =
  | choose(slot: Int)
  | polish
  | cancel
  | shine
  | step(direction: Int)
  | visit(direction: Int)
  | turn_left
  | turn_right
  | tilt(radians: F64)
  | peek
  | undo

pub const commands: List<Command<Order>> = [
  Command { id: Order.choose(0), label: "First room", keys: "1" },
  Command { id: Order.choose(1), label: "Second room", keys: "2" },
  Command { id: Order.choose(2), label: "Third room", keys: "3" },
  Command { id: Order.step(1), label: "Next dimple (Enter settles there)", keys: "up" },
  Command { id: Order.step(-1), label: "Previous dimple", keys: "down" },
  Command { id: Order.polish, label: "Polish (the dimples' keys then pick an orange)", keys: "c" },
  Command { id: Order.cancel, label: "Put the cloth away", keys: "escape" },
  Command { id: Order.shine, label: "Shine shoes", keys: "s" },
  Command { id: Order.visit(1), label: "Look in on the next room", keys: "r" },
  Command { id: Order.visit(-1), label: "Look in on the previous room", keys: "shift+r" },
  Command { id: Order.turn_left, label: "Turn left", keys: "left" },
  Command { id: Order.turn_right, label: "Turn right", keys: "right" },
  Command { id: Order.tilt(0.175), label: "Tilt the tray's front down", keys: "shift+down" },
  Command { id: Order.tilt(-0.175), label: "Tilt the tray's front up", keys: "shift+up" },
  Command { id: Order.peek, label: "Peek inside", keys: "p" },
  Command { id: Order.undo, label: "Undo", keys: "mod+z" },
]

var listener = shortcuts.Listener()

// A character that's neither a digit nor a letter from A to Z stands for what a US keyboard has in
// its place.
pub fn order_of(
  edit heard: shortcuts.Listener,
  event: KeyEvent,
  is_alt_graph: Bool = false,
) -> Order? {
  // The name of a key that types nothing, such as Dead or F1, counts as plain too.
  is_plain = event.key.chars.all(it => it is 'a'..='z' | 'A'..='Z' | '0'..='9')
  is_chord = event.ctrl or event.alt or event.meta or is_alt_graph
  key = if is_plain or is_chord { event.key } else { us_key(event.code) else event.key }
  heard.press(KeyEvent { ..event, key }, commands)
}

fn us_key(code: Str) -> Text? {
  name = try (code.strip_prefix("Key") else code.strip_prefix("Digit"))
  name.lower_ascii()
}

// The right Alt key of many layouts doesn't set `alt`.
fn has_alt_graph(event: KeyEvent) -> Bool {
  browser.event_of(event.handle)?.as<KeyboardEvent>()?.get_modifier_state("AltGraph") else false
}

pub fn press(event: KeyEvent) {
  order = order_of(edit @listener, event, is_alt_graph: has_alt_graph(event)) else return
  match order {
    :choose(slot) => aim.choose(slot)
    :step(direction) => {
      aim.step(direction)

      // Enter belongs to whatever has the focus, so it goes to the canvas, where Enter settles.
      Window.focus("heap")
    }
    :polish => {
      aim.toggle_polish()
      Window.focus("heap")
    }
    :cancel => aim.cancel_polish()
    // A key that's held down would spend every cloth.
    :shine => if not event.repeat { aim.shine(:key) }
    :visit(direction) => aim.visit(direction)
    :turn_left => turntable.turn_left()
    :turn_right => turntable.turn_right()
    :tilt(radians) => turntable.tilt(radians)
    :peek => turntable.toggle_peek()
    :undo => day.undo()
  }
}

// A tooltip keeps a press of Escape to itself.
pub fn release(event: KeyEvent) {
  if event.key == "Escape" { aim.cancel_polish() }
}
