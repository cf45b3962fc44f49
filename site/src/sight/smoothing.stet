// The picture joins the cells' values by a cubic curve, so that no corners show. The shaders draw
// by these numbers, and gaps.stet goes by them to foresee what will be drawn.

// A wall's edge is drawn where the smoothed outline has this distance.
pub const wall_edge: F32 = 0.1

// What the curve gives to four cells in a line, at a place between the second and the third. The
// third has whatever the others leave of `whole`.
pub data Weights { first: F32, second: F32, last: F32 }

pub const whole: F32 = 6

// `t` runs from 0.0 at the second cell's middle to 1.0 at the third's.
pub fn weights(t: F32) -> Weights {
  Weights { first: (1 - t).powi(3), second: 4 - 6 * t * t + 3 * t.powi(3), last: t.powi(3) }
}

expect weights(0) == Weights { first: 1, second: 4, last: 0 }
