// A shopper's arm. The orange that they want is at the origin, with a radius of 1.
import browser
import ../townsfolk { Person }
import ./brush { Pen, cream, disc, line, oval, polygon }

const crease = "#4a200e66"

// A finger or a palm, as a thick line.
data Limb { points: List<(F64, F64)>, width: F64 }

const curled_fingers: List<Limb> = [
  Limb { points: [(2.85, 0.86), (3.4, 0.72)], width: 0.34 },
  Limb { points: [(2.6, 0.62), (3.3, 0.55)], width: 0.38 },
  Limb { points: [(2.45, 0.33), (3.2, 0.3)], width: 0.4 },
]

const pointing_hand: List<Limb> = [
  Limb { points: [(1.4, 0.0), (3.2, -0.05)], width: 0.4 },
  Limb { points: [(3.35, 0.33), (3.6, 0.3)], width: 1.2 },
  Limb { points: [(3.6, 0.3), (4.6, 0.3)], width: 0.9 },
  Limb { points: [(2.8, -0.62), (3.2, -0.42), (3.65, -0.05)], width: 0.4 },
]

const holding_hand: List<Limb> = [
  Limb { points: [(0.05, -0.9), (0.75, -0.8), (1.3, -0.3)], width: 0.4 },
  Limb { points: [(-0.35, -0.02), (0.4, -0.08), (1.1, -0.1)], width: 0.36 },
  Limb { points: [(-0.35, 0.45), (0.4, 0.36), (1.1, 0.15)], width: 0.36 },
  Limb { points: [(-0.05, 0.88), (0.6, 0.74), (1.2, 0.35)], width: 0.34 },
  Limb { points: [(1.15, 0.0), (1.35, 0.0)], width: 1.2 },
  Limb { points: [(1.35, 0.0), (2.3, 0.0)], width: 0.9 },
]

// `direction` is the angle on the screen from the orange to the shoulder.
pub fn paint(pen: Pen, person: Person, direction: F64, is_holding: Bool, seconds: F64) {
  pen.rotate(direction)

  // Whichever side the arm comes from, its thumb is on top.
  if direction.cos() < 0.0 { pen.scale(1, -1) }
  if is_holding { hold(pen, person) } else { point(pen, person, seconds) }
}

fn hold(pen: Pen, person: Person) {
  flesh(pen, holding_hand, person.skin)
  pen.translate(-2.3, -0.3)
  sleeve(pen, person.sleeve)
}

fn point(pen: Pen, person: Person, seconds: F64) {
  pen.translate(0.1 * (seconds * 3.0).sin(), 0)
  for finger in curled_fingers { flesh(pen, [finger], person.skin) }
  flesh(pen, pointing_hand, person.skin)
  oval(pen, 1.45, -0.04, 0.15, 0.1, "#ffffff66")
  sleeve(pen, person.sleeve)
}

// Paints these limbs as one shape, with a single outline.
fn flesh(pen: Pen, limbs: [Limb], skin: Str) {
  for limb in limbs { line(pen, limb.points, limb.width + 0.07, crease) }
  for limb in limbs { line(pen, limb.points, limb.width, skin) }
}

fn sleeve(pen: Pen, color: Str) {
  polygon(pen, [(4.3, -0.28), (4.7, -0.3), (4.7, 0.9), (4.3, 0.88)], cream)
  polygon(pen, [(4.6, -0.42), (40.0, -2.2), (40.0, 2.8), (4.6, 1.02)], color)
  polygon(pen, [(4.6, 0.7), (40.0, 1.8), (40.0, 2.8), (4.6, 1.02)], "#00000026")
  for x in [5.0, 5.4] { disc(pen, x, 0.45, 0.11, "#f4c542") }
}
