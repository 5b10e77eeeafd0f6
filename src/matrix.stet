// Symmetric 2 by 2 matrices, for least squares in the plane.
import vectors { Vec2, vec2 }

pub data Symmetric { xx: F64 = 0.0, xy: F64 = 0.0, yy: F64 = 0.0 }

// Below this ratio of its two eigenvalues, a matrix's inverse would be mostly rounding error.
const singular_ratio = 1e-13

// Adds the outer product of `row` with itself.
pub fn Symmetric.add_row(edit self, row: Vec2<F64>) {
  @xx += row.x * row.x
  @xy += row.x * row.y
  @yy += row.y * row.y
}

pub fn Symmetric.times(self, v: Vec2<F64>) -> Vec2<F64> {
  vec2(@xx * v.x + @xy * v.y, @xy * v.x + @yy * v.y)
}

// The matrix has to be a sum of outer products. Returns none if their rows are all parallel.
pub fn Symmetric.inverse(self) -> Symmetric? {
  determinant = @xx * @yy - @xy * @xy
  if not (determinant > singular_ratio * (@xx + @yy).powi(2)) { return none }
  Symmetric { xx: @yy / determinant, xy: -@xy / determinant, yy: @xx / determinant }
}

// Returns the larger one first.
pub fn Symmetric.eigenvalues(self) -> (F64, F64) {
  mean = (@xx + @yy) / 2.0
  spread = vec2((@xx - @yy) / 2.0, @xy).length()
  (mean + spread, mean - spread)
}

// The direction of the larger eigenvalue, in radians clockwise from the y axis.
pub fn Symmetric.major_direction(self) -> F64 { (2.0 * @xy).atan2(@yy - @xx) / 2.0 }

// The same as a unit vector, either way along it. It's quicker than going by the angle.
pub fn Symmetric.major_axis(self) -> Vec2<F64> {
  (larger, _) = @eigenvalues()
  axis = if @xx > @yy { vec2(larger - @yy, @xy) } else { vec2(@xy, larger - @xx) }
  axis.normalize() else vec2(0.0, 1.0)  // A circle has an axis in every direction.
}
