// Keyboards of any layout.
import widgets/shortcuts
import ./keys { Order, commands, order_of }

// What the key in each place of a US keyboard does, without Shift and with it.
table order_at(place: Str, shift: Bool) -> Order? {
  "Digit1" | _     => Order.choose(0)
  "Digit2" | _     => Order.choose(1)
  "Digit3" | _     => Order.choose(2)
  "KeyS"   | false => Order.shine
  "KeyC"   | false => Order.polish
  "KeyP"   | false => Order.peek
  "KeyR"   | false => Order.visit(1)
  "KeyR"   | true  => Order.visit(-1)
  _        | _     => none
}

const places: List<Text> = [
  "Digit1", "Digit2", "Digit3", "Digit4", "KeyS", "KeyC", "KeyP", "KeyR", "KeyZ", "Numpad1", "",
]

// Every press that gives this key, from any place, and with any others held.
fn presses_of(key: Str) -> List<KeyEvent> {
  places.flat_map(code => List.filled_by(16, held => KeyEvent {
    key,
    code,
    shift: held & 1 != 0,
    ctrl: held & 2 != 0,
    alt: held & 4 != 0,
    meta: held & 8 != 0,
  }))
}

fn ordered(event: KeyEvent) -> Order? {
  var listener = shortcuts.Listener()
  order_of(edit listener, event)
}

fn as_typed(event: KeyEvent) -> Order? {
  var listener = shortcuts.Listener()
  listener.press(event, commands)
}

fn check_character(typed: Char) {
  for event in presses_of("{typed}") {
    is_itself = typed is 'a'..='z' | 'A'..='Z' | '0'..='9' or event.ctrl or event.alt or event.meta
    expect ordered(event)
      == if is_itself { as_typed(event) } else { order_at(event.code, event.shift) }
  }
}

test "a digit or a letter from A to Z means itself, and any other character means its place" (
  typed: Char,
) {
  check_character(typed)
}

test "that goes for the characters of real keyboards" {
  for typed in "123scprzSCPRZo4&é\"!@#ыЫσςсзкıěšדسหㄴ۱".chars { check_character(typed) }

  // A Hindi keyboard types two characters with one key.
  expect ordered(KeyEvent { key: "\u{094d}र", code: "Digit3", shift: true }) == Order.choose(2)
}

test "a key that types no character isn't taken for its place" {
  for event in presses_of(each("Dead", "Process", "Unidentified", "Escape", "ArrowUp", "F1", "")) {
    expect ordered(event) == as_typed(event)
  }
}
