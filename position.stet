// Names the speed of a fit by its position in a bank, and interpolates between positions.
//
// The true speed always falls between two of a bank's, and with precise readings even the nearer
// one would be confidently wrong. But a fit changes smoothly with its speed, so the fits in between
// are interpolated. A position names any of them: 0 is the slowest, and each step of 1 is the next
// running fit.

pub const fits_per_halving = 12

// An interpolation uses this many running fits on each side, so a bank has spares at both ends.
pub const reach = 5

pub fn time_constant_at(slowest: F64, position: F64) -> F64 {
  slowest * (-position / F64(fits_per_halving)).exp2()
}

pub fn position_of(slowest: F64, time_constant: F64) -> F64 {
  F64(fits_per_halving) * (slowest / time_constant).log2()
}

pub fn whole(position: F64) -> Int { position.to_int() else panic("a position is small") }

// The weight that each fit around a position has in the polynomial through them. `first` is the
// index of the first of those, in a list that begins with its spares.
pub type Stencil { pub readonly first: Int, pub readonly weights: [F64; 2 * reach] }

pub fn Stencil.at(position: F64) -> Stencil {
  below = whole(position.floor())
  offset = position - F64(below) + F64(reach - 1)
  var weights = [0.0; 2 * reach]
  for node in 0..2 * reach { weights[node] = lagrange_weight(node, offset) }
  Stencil { first: below + 1, weights }
}

fn lagrange_weight(node: Int, offset: F64) -> F64 {
  var numerator = 1.0, denominator = 1.0
  for other in 0..2 * reach {
    if other != node {
      numerator *= offset - F64(other)
      denominator *= F64(node - other)
    }
  }

  numerator / denominator
}
