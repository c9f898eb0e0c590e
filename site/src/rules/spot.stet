// The places in a square pyramid of oranges, and which of them touch.

// Layer 0 lies on the tray. Each layer is one orange narrower than the one below it, and is shifted
// by half an orange each way, so that it sits in that layer's dimples.
pub data Spot { column: Int, row: Int, layer: Int }

pub fn Spot.new(column: Int, row: Int, layer: Int) -> Spot { Spot { column, row, layer } }

// The claim lists the small squares, which spares the prover from reasoning about products.
spec fn square(n: Int) -> Int {
  claim if n.abs() <= 1 {
    result == n.abs()
  } else if n.abs() == 2 {
    result == 4
  } else {
    result > 4
  }

  n * n
}

// The square of the distance between two centers, measured in radii. Layers are √2 radii apart.
pub spec fn distance_squared(a: Spot, b: Spot) -> Int {
  up = a.layer - b.layer
  across = 2 * (a.column - b.column) + up
  along = 2 * (a.row - b.row) + up
  square(across) + square(along) + 2 * square(up)
}

// Two balls touch when their centers are two radii apart.
pub spec fn are_touching(a: Spot, b: Spot) -> Bool { distance_squared(a, b) == 4 }

pub proof fn oranges_never_overlap(a: Spot, b: Spot) { claim a == b or distance_squared(a, b) >= 4 }

fn Spot.shifted(self, columns: Int, rows: Int, layers: Int) -> Spot {
  Spot(@column + columns, @row + rows, @layer + layers)
}

// The four spots that make this one's dimple.
pub fn Spot.below(self) -> List<Spot> {
  [@shifted(0, 0, -1), @shifted(1, 0, -1), @shifted(0, 1, -1), @shifted(1, 1, -1)]
}

pub fn Spot.beside(self) -> List<Spot> {
  [@shifted(-1, 0, 0), @shifted(1, 0, 0), @shifted(0, -1, 0), @shifted(0, 1, 0)]
}

pub fn Spot.above(self) -> List<Spot> {
  [@shifted(0, 0, 1), @shifted(-1, 0, 1), @shifted(0, -1, 1), @shifted(-1, -1, 1)]
}

pub fn Spot.neighbors(self) -> List<Spot> {
  claim result.size == 12
  claim every other: Spot { result.has(other) == are_touching(self, other) }

  @below() + @beside() + @above()
}

// The heap's claims speak of `below`, so this ties it to the geometry.
pub proof fn dimples_are_complete(at: Spot, other: Spot) {
  claim at.below().has(other) == (are_touching(at, other) and other.layer < at.layer)
}

// Whether this is part of the pyramid on a tray that's `side` oranges wide.
pub fn Spot.fits(self, side: Int) -> Bool {
  0 <= @layer < side and 0 <= @column < side - @layer and 0 <= @row < side - @layer
}

// The heap's claims speak of `fits`, so this says what it means: the tray, and all that can be
// piled on it.
pub proof fn pyramid_rests_on_tray(at: Spot, side: u8) {
  claim at.fits(side)
    == if at.layer == 0 {
      0 <= at.column < side and 0 <= at.row < side
    } else {
      every under in at.below() { under.fits(side) }
    }
}

// Whether this is in the tray's outer ring, where a hand can get at it.
pub fn Spot.is_on_rim(self, side: Int) -> Bool {
  claim if @fits(side) {
    result == (@layer == 0 and any other in @beside() { not other.fits(side) })
  }

  @layer == 0 and (min(@column, @row) == 0 or max(@column, @row) == side - 1)
}

// Whether an orange here puts any weight on `base`, however many layers lie between them. A spot
// counts as bearing on itself.
pub fn Spot.bears_on(self, base: Spot) -> Bool {
  rise = @layer - base.layer
  0 <= base.column - @column <= rise and 0 <= base.row - @row <= rise
}

// In a pyramid, weight passes down through dimples, and in no other way.
pub proof fn weight_follows_dimples(at: Spot, base: Spot, side: u8) {
  require at.fits(side) and base.fits(side)
  claim at.bears_on(base) == (at == base or at.below().any(under => under.bears_on(base)))
  claim if at.layer < base.layer { not at.bears_on(base) }
}

// Of the four spots under `at`, this one is the nearest to `base`. If several are equally near,
// it's the one toward the tray's far corner, where the columns and the rows begin.
pub spec fn is_straightest(step: Spot, at: Spot, base: Spot) -> Bool {
  every other in at.below() {
    distance_squared(step, base) < distance_squared(other, base)
      or (distance_squared(step, base) == distance_squared(other, base)
        and step.column <= other.column
        and step.row <= other.row)
  }
}

// The next spot on the straightest way down to `base`.
pub fn Spot.step_toward(self, base: Spot) -> Spot {
  require @bears_on(base) and self != base
  claim @below().has(result) and result.bears_on(base)
  claim is_straightest(result, self, base)

  rise = @layer - base.layer
  columns = if 2 * (base.column - @column) > rise { 1 } else { 0 }
  rows = if 2 * (base.row - @row) > rise { 1 } else { 0 }
  @shifted(columns, rows, -1)
}

// Every spot of a pyramid, from the tray up.
pub fn pyramid(side: Int) -> List<Spot> {
  claim every at: Spot { result.has(at) == at.fits(side) }

  var spots = List<Spot>()
  for layer in 0..side {
    for row in 0..side - layer {
      for column in 0..side - layer {
        invariant lists_all_before(spots, side, layer, row, column)

        spots.push(Spot(column, row, layer))
      }
    }
  }

  spots
}

spec fn lists_all_before(spots: [Spot], side: Int, layer: Int, row: Int, column: Int) -> Bool {
  every at: Spot {
    spots.has(at)
      == (at.fits(side)
        and (at.layer < layer
          or (at.layer == layer and (at.row < row or (at.row == row and at.column < column)))))
  }
}
